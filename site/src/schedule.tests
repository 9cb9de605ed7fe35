import ./helpers { days, holiday, march }
import ./model { FarDay, Rota }

test "a day is closed if its weekday isn't worked, or if it's any day of a holiday" {
  schedule = Schedule { week: monday_to_friday, holidays: [holiday(2, 4), holiday(7, 8)] }
  closed = march(1).through(march(14)).filter(day => schedule.is_closed(day))
  expect closed.map(day => day.day) == [2, 3, 4, 6, 7, 8, 13, 14]
}

test "a chart that gives no schedule is never closed" (day: Date) {
  expect not Schedule {}.is_closed(day)
}

test "a span has a working day just when a walk through it finds one" (rota: Rota, first: FarDay) {
  for last in first..=model.horizon {
    span = days(first, last)
    expect model.schedule_of(rota).works_during(span)
      == span.first.through(span.last).any(date => not rota.is_closed(date.day))
  }
}
