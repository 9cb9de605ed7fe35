import ./attempts { Amount }
import ./helpers { ann, away, bo, cleo, dev, hand_to, lee, march, mia, small_org }
import ./people { Dollars, DottedLine, Limit }

fn asks(requester: Id, amount: Amount, project: Text? = none) -> Request {
  Request { requester, amount, day: march(7), project }
}

fn summary(trail: Trail) -> List<Text> {
  trail.attempts.map(attempt => "{attempt.approver().name} {attempt.ending.name}")
}

test "a request climbs to the first manager whose limit covers it" {
  expect route(small_org(), asks(ann, 1_000)).signer() == mia
  expect summary(route(small_org(), asks(ann, 1_001))) == ["Mia over_limit", "Dev signs"]
  expect route(small_org(), asks(ann, 50_001)).signer() is none
}

test "the person at the top can't sign for themselves" {
  expect route(small_org(), asks(cleo, 1)).attempts.is_empty()
}

test "stand-ins who point at each other send the request up to the next manager" {
  var org = small_org()
  for (id, stand_in) in [(mia, lee), (lee, mia)] {
    org.apply(id, :absence(none, away(5, 9)))
    org.apply(id, :handoff(none, hand_to(stand_in, 5, 9)))
  }

  expect summary(route(org, asks(ann, 10))) == ["Mia circle", "Dev signs"]
}

test "a manager who can't sign as a stand-in still signs in their own right" {
  var org = small_org()
  org.apply(mia, :absence(none, away(5, 9)))
  org.apply(mia, :handoff(none, hand_to(dev, 5, 9)))
  expect summary(route(org, asks(ann, 2_000))) == ["Mia over_limit", "Dev signs"]
}

test "a project's request goes to its lead first, who isn't asked again as a manager" {
  var org = small_org()
  org.apply(ann, :dotted_line(none, DottedLine { project: "Kite", lead: lee }))
  org.apply(ann, :dotted_line(none, DottedLine { project: "Reef", lead: dev }))
  expect route(org, asks(ann, 10)).signer() == mia
  expect route(org, asks(ann, 10, project: "Kite")).signer() == lee
  expect summary(route(org, asks(ann, 3_001, project: "Kite")))
    == ["Lee over_limit", "Mia over_limit", "Dev signs"]
  expect approvers(org, asks(ann, 10, project: "Reef")) == [dev, mia, cleo]
}

// The model has few people, days and sums, so that ties and circles are common.
type Seat = Int where 0 <= it <= 4
type Day = Int where 1 <= it <= 3
type Cents = Int where 0 <= it <= 3
data Cover { stand_in: Seat, from: Day, to: Day, cap: Cents? }
data Desk { boss: Seat, limit: Cents, is_away: Bool, cover: Cover }

fn person_at(seat: Int, desk: Desk) -> Person {
  Cover { stand_in, from, to, cap } = desk.cover
  var person = Person { id: seat, name: "P{seat}", limit: Dollars.units(desk.limit) }
  if seat > 0 { person.manager = desk.boss % seat }
  if desk.is_away { person.absences.push(away(1, 3)) }
  if stand_in != seat {
    person.handoffs.push(
      hand_to(
        stand_in,
        min(from, to),
        max(from, to),
        cap: cap.map(cents => Limit(Dollars.units(cents))),
      )
    )
  }

  person
}

// This notices no circles and carries no limit along. It just gives up after ten desks.
fn model_signer(desks: [Desk], requester: Int, cents: Int, day: Int) -> Int? {
  var approver = requester
  while approver > 0 {
    approver = desks[approver].boss % approver
    var seat = approver
    for _ in 0..10 {
      Desk { limit, is_away, cover, .. } = desks[seat]
      if seat == requester or cents > limit { break }
      if not is_away { return seat }
      if day < min(cover.from, cover.to) or day > max(cover.from, cover.to) { break }
      if cents > (cover.cap else cents) { break }
      seat = cover.stand_in
    }
  }

  none
}

test "the signer is the one that a plain model finds" (desks: [Desk; 5]) {
  org = Org.of(List.filled_by(5, seat => person_at(seat, desks[seat])))
  for requester in 0..5 {
    for cents in 1..=3 {
      for day in 1..=3 {
        request = Request { requester, amount: Dollars.units(cents), day: march(day) }
        expect route(org, request).signer() == model_signer(desks, requester, cents, day)
      }
    }
  }
}
