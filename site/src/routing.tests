import ./attempts { Amount }
import ./helpers { ann, away, bo, cleo, dev, hand_to, holiday, lee, march, mia, small_org }
import ./model { Desk }
import ./people { DottedLine }

fn asks(requester: Id, amount: Amount, project: Text? = none) -> Request {
  Request { requester, amount, day: march(7), project }
}

fn summary(trail: Trail) -> List<Text> {
  trail.attempts.map(attempt => "{attempt.approver().name} {attempt.ending.name}")
}

test "a request climbs to the first manager whose limit covers it" {
  expect route(small_org(), asks(ann, 1_000)).signer() == mia
  expect summary(route(small_org(), asks(ann, 1_001))) == ["Mia over_limit", "Dev signs"]
  expect route(small_org(), asks(ann, 50_001)).signer() is none
}

test "the person at the top can't sign for themselves" {
  expect route(small_org(), asks(cleo, 1)).attempts.is_empty()
}

test "nobody is asked on a closed day" {
  var org = small_org()
  org.reschedule(each(:holiday(none, holiday(7, 7)), :week(copy org.schedule.week, [:monday])))
  expect route(org, asks(ann, 1)).attempts.is_empty()
  expect route(org, Request { ..asks(ann, 1), day: march(8) }).signer() == mia
}

test "stand-ins who point at each other send the request up to the next manager" {
  var org = small_org()
  for (id, stand_in) in [(mia, lee), (lee, mia)] {
    org.apply(id, :absence(none, away(5, 9)))
    org.apply(id, :handoff(none, hand_to(stand_in, 5, 9)))
  }

  expect summary(route(org, asks(ann, 10))) == ["Mia circle", "Dev signs"]
}

test "a manager who can't sign as a stand-in still signs in their own right" {
  var org = small_org()
  org.apply(mia, :absence(none, away(5, 9)))
  org.apply(mia, :handoff(none, hand_to(dev, 5, 9)))
  expect summary(route(org, asks(ann, 2_000))) == ["Mia over_limit", "Dev signs"]
}

test "a project's request goes to its lead first, who isn't asked again as a manager" {
  var org = small_org()
  org.apply(ann, :dotted_line(none, DottedLine { project: "Kite", lead: lee }))
  org.apply(ann, :dotted_line(none, DottedLine { project: "Reef", lead: dev }))
  expect route(org, asks(ann, 10)).signer() == mia
  expect route(org, asks(ann, 10, project: "Kite")).signer() == lee
  expect summary(route(org, asks(ann, 3_001, project: "Kite")))
    == ["Lee over_limit", "Mia over_limit", "Dev signs"]
  expect approvers(org, asks(ann, 10, project: "Reef")) == [dev, mia, cleo]
}

test "the signer is the one that a plain model finds" (desks: [Desk; 5]) {
  org = model.org_of(desks)
  for question in model.all_questions() {
    expect route(org, question.request()).signer() == model.signer_on(desks, question, question.day)
  }
}

test "a lead who reports to the requester is passed over, and so is the lead's stand-in" {
  var org = small_org()
  org.apply(mia, :dotted_line(none, DottedLine { project: "Kite", lead: lee }))
  request = asks(mia, 10, project: "Kite")
  expect summary(route(org, request)) == ["Lee requesters_report", "Dev signs"]
  org.apply(lee, :absence(none, away(5, 9)))
  org.apply(lee, :handoff(none, hand_to(cleo, 5, 9)))
  expect summary(route(org, request)) == ["Lee requesters_report", "Dev signs"]
}

fn desks_on(trail: Trail) -> List<Text> {
  trail.attempts.map(attempt => {
    stops = attempt.stops.map(stop => "{stop.person.name} {stop.limit}")
    "{stops.join(", ")}: {attempt.ending.name}"
  })
}

test "a request that reaches no report goes as if its requester had none" (desks: [Desk; 5]) {
  org = model.org_of(desks)
  for question in model.all_questions() {
    trail = route(org, question.request())
    reached = trail.attempts.flat_map(attempt => attempt.stops.map(stop => stop.person.id))
    if reached.any(seat => model.is_under(desks, seat, question.requester)) { continue }

    var staff = copy org.people
    for edit person in staff {
      if person.manager == question.requester { person.manager = none }
    }

    expect desks_on(trail) == desks_on(route(Org.of(staff), question.request()))
  }
}
