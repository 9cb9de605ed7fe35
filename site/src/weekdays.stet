// The days of the week.
import time { Date }

pub table Weekday | label: Str {
  monday          | "Monday"
  tuesday         | "Tuesday"
  wednesday       | "Wednesday"
  thursday        | "Thursday"
  friday          | "Friday"
  saturday        | "Saturday"
  sunday          | "Sunday"
}

pub fn weekday_of(day: Date) -> Weekday {
  claim Int(result) + 1 == day.weekday()

  Weekday.all[day.weekday() - 1]
}
