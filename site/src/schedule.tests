import ./helpers { away, days, holiday, march }
import ./model { FarDay, Rota }

test "a day is closed if its weekday isn't worked, or if it's any day of a holiday" {
  schedule = Schedule { week: monday_to_friday, holidays: [holiday(2, 4), holiday(7, 8)] }
  closed = march(1).through(march(14)).filter(day => schedule.is_closed(day))
  expect closed.map(day => day.day) == [2, 3, 4, 6, 7, 8, 13, 14]
}

test "a chart that gives no schedule is never closed" (day: Date) {
  expect not Schedule {}.is_closed(day)
}

test "a span has a working day just when a walk through it finds one" (rota: Rota, first: FarDay) {
  for last in first..=model.horizon {
    span = days(first, last)
    expect model.schedule_of(rota).works_during(span)
      == span.first.through(span.last).any(date => not rota.is_closed(date.day))
  }
}

test "someone is away on a working day just when a walk through the span finds that" (
  rota: Rota,
  first: FarDay,
  absent: FarDay,
) {
  days_off = Weekday.all.filter(it => rota.own[0][Int(it)] == 4)
  person = Person { id: 1, name: "Ann", limit: 0, days_off, absences: [away(absent, absent + 1)] }
  var is_found = false
  for day in first..=model.horizon {
    is_away = absent <= day <= absent + 1 or rota.own[0][(day - 1) % 7] == 4
    if is_away and not rota.is_closed(day) { is_found = true }
    expect model.schedule_of(rota).finds_away(person, days(first, day)) == is_found
  }
}
