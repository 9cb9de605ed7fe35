import ./helpers { away, days, hand_to, march }

test "an absence and a handoff each include their first and last days" {
  person = Person {
    id: 1,
    name: "Ann",
    limit: 0,
    absences: [away(5, 9)],
    handoffs: [hand_to(2, 6, 7), hand_to(3, 8, 8)],
  }

  week = march(4).through(march(10))
  expect week.map(day => person.is_away(day)) == [false, true, true, true, true, true, false]
  expect week.map(day => person.handoff_on(day)?.stand_in else 0) == [0, 0, 2, 2, 3, 0, 0]
}

test "spans overlap if they share even one day" {
  expect days(1, 5).overlaps(days(5, 9)) and days(3, 4).overlaps(days(1, 9))
  expect not days(1, 5).overlaps(days(6, 9))
}
