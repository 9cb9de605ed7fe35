import ./helpers { ann, away, bo, cleo, dev, hand_to, holiday, lee, mia, small_org }
import ./model { Desk }

fn under(manager: Id?, name: Str = "New") -> Details {
  Details { name, title: "", manager, limit: 0 }
}

fn details_of(id: Id) -> Details { Details.of(small_org().person(id)) }

fn project(name: Str, lead: Id) -> Change { :dotted_line(none, DottedLine { project: name, lead }) }

fn refusal(id: Id, changes: [Change]) -> Problem? {
  var org = small_org()
  for change in changes {
    org.apply(id, change) catch problem { return problem }
  }

  none
}

test "managers are listed from the nearest to the top" {
  expect small_org().managers_of(ann) == [mia, dev, cleo]
  expect small_org().managers_of(cleo).is_empty()
}

test "reporting lines can't go in a circle" {
  expect refusal(dev, [:revise(details_of(dev), under(each(dev, mia, ann)))]) == :own_manager
  expect refusal(ann, [:revise(details_of(ann), under(bo))]) is none
  expect refusal(ann, [:revise(details_of(ann), under(none))]) is none
}

test "absences and handoffs may touch, but not overlap" {
  expect refusal(mia, [:absence(none, away(1, 5)), :absence(none, away(5, 9))]) == :absences_overlap
  expect refusal(mia, [:absence(none, away(1, 5)), :absence(none, away(6, 9))]) is none
  first = Change.handoff(none, hand_to(bo, 1, 5))
  expect refusal(mia, [first, :handoff(none, hand_to(lee, 5, 9))]) == :handoffs_overlap
  expect refusal(mia, [first, :handoff(none, hand_to(lee, 6, 9))]) is none
  expect refusal(mia, [first, :handoff(hand_to(bo, 1, 5), hand_to(lee, 2, 9))]) is none
}

test "a record that makes no sense is refused" {
  expect refusal(mia, [:handoff(none, hand_to(mia, 1, 5))]) == :own_stand_in
  expect refusal(mia, [:handoff(none, hand_to(99, 1, 5))]) == :unknown_person
  expect refusal(mia, [:revise(details_of(mia), under(99))]) == :unknown_person
  expect refusal(mia, [project("Kite", 99)]) == :unknown_person
  expect refusal(99, [:remove(small_org().person(mia))]) == :unknown_person
  expect refusal(mia, [:hire(under(dev))]) == :same_id
  expect refusal(7, [:hire(under(dev, name: " "))]) == :no_name
  expect refusal(ann, [project("Kite", ann)]) == :own_lead
  expect refusal(ann, [project(" ", lee)]) == :no_project
  expect refusal(ann, [project("Kite", lee), project("kite", bo)]) == :same_project
}

test "a change to something that's no longer there is refused" {
  change: Change = each(
    :revise(Details { ..details_of(mia), limit: 5 }, under(dev)),
    :handoff(hand_to(bo, 1, 5), hand_to(bo, 6, 9)),
    :absence(away(1, 5), none),
    :dotted_line(DottedLine { project: "Kite", lead: lee }, none),
  )
  expect refusal(mia, [change]) == :out_of_date
}

test "new details leave a person's time away, handoffs and dotted lines alone" {
  var org = small_org()
  org.apply(mia, :absence(none, away(1, 5)))
  org.apply(mia, :handoff(none, hand_to(bo, 1, 5, cap: 200)))
  org.apply(mia, project("Kite", lee))
  org.apply(mia, :revise(details_of(mia), Details {
    name: "Maya",
    title: "Buyer",
    manager: cleo,
    limit: 70,
  }))

  expect org.person(mia) == Person {
    id: mia,
    name: "Maya",
    title: "Buyer",
    manager: cleo,
    limit: 70,
    absences: [away(1, 5)],
    handoffs: [hand_to(bo, 1, 5, cap: 200)],
    dotted_lines: [DottedLine { project: "Kite", lead: lee }],
  }
}

test "when someone leaves, their reports move up and nothing points at them" {
  var org = small_org()
  org.apply(dev, :handoff(none, hand_to(mia, 1, 5)))
  org.apply(dev, :handoff(none, hand_to(lee, 6, 9)))
  org.apply(ann, project("Kite", mia))
  org.apply(mia, :remove(org.person(mia)))
  expect org.reports_of(dev).map(person => person.id) == [ann, bo, lee]
  expect org.person(dev).handoffs == [hand_to(lee, 6, 9)]
  expect org.person(ann).dotted_lines.is_empty()
}

test "the last person can't leave" {
  var org = small_org()
  for id in [cleo, dev, mia, ann, bo] { org.apply(id, :remove(org.person(id))) }
  expect org.apply(lee, :remove(org.person(lee))) fails Problem.nobody
}

fn schedule_refusal(changes: [ScheduleChange]) -> Problem? {
  var org = small_org()
  for change in changes {
    org.reschedule(change) catch problem { return problem }
  }

  none
}

test "a week needs a working day, and a holiday needs a name" {
  expect schedule_refusal([:week(Schedule {}.week, [])]) == :no_working_day
  expect schedule_refusal([:week(Schedule {}.week, [:sunday])]) is none
  nameless = holiday(1, 1, name: each("", " ", "\u{a0}"))
  expect schedule_refusal([:holiday(none, nameless)]) == :nameless_holiday
}

test "holidays may touch, but not overlap" {
  first = ScheduleChange.holiday(none, holiday(3, 5))
  clashing = each(holiday(5, 9), holiday(1, 3), holiday(1, 9), holiday(3, 5))
  expect schedule_refusal([first, :holiday(none, clashing)]) == :holidays_overlap
  expect schedule_refusal([first, :holiday(none, holiday(6, 9))]) is none
  expect schedule_refusal([first, :holiday(holiday(3, 5), clashing)]) is none
}

test "a change to a week or a holiday that's no longer there is refused" {
  change: ScheduleChange = each(:week([:monday], [:friday]), :holiday(holiday(1, 5), none))
  expect schedule_refusal([change]) == :out_of_date
}

test "a change to a person keeps the schedule" {
  var org = small_org()
  org.reschedule(:holiday(none, holiday(3, 5)))
  org.apply(mia, :remove(org.person(mia)))
  expect org.schedule.holidays == [holiday(3, 5)]
}

test "everyone below a person is found, even if they're listed before their managers" (
  desks: [Desk; 5],
) {
  org = Org.of(model.org_of(desks).people.reversed())
  for senior in 0..5 {
    expect org.all_below(senior).keys().sorted()
      == [0, 1, 2, 3, 4].filter(seat => model.is_under(desks, seat, senior))
  }
}
