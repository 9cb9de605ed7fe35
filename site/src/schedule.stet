// When the company works: its week, and its holidays.
import time { Date }
import ./people { Person, Span }
import ./turns { days_to_try }
import ./weekdays { Weekday, weekday_of }

pub data Holiday { name: Text, days: Span }

// A chart that was saved before there were schedules gets these defaults, and so is never closed.
pub data Schedule {
  week: List<Weekday> = [:monday, :tuesday, :wednesday, :thursday, :friday, :saturday, :sunday],
  holidays: List<Holiday> = [],
}

pub const monday_to_friday: List<Weekday> = [:monday, :tuesday, :wednesday, :thursday, :friday]

pub fn Schedule.holiday_on(self, day: Date) -> Holiday? {
  @holidays.first_where(holiday => holiday.days.has(day))
}

pub fn Schedule.is_closed(self, day: Date) -> Bool {
  claim result
    == ((every worked in @week { Int(worked) + 1 != day.weekday() })
      or any holiday in @holidays { holiday.days.first <= day <= holiday.days.last })

  not @week.has(weekday_of(day)) or @holiday_on(day) is not none
}

pub fn Schedule.works_during(self, span: Span) -> Bool {
  claim result == any day: Date { span.has(day) and not @is_closed(day) }

  days = days_to_try(span.first, @holidays.map(holiday => holiday.days))
  days.any(day => day <= span.last and not @is_closed(day))
}

// Whether someone is away on any working day in the span, which is when a handoff is used.
pub fn Schedule.finds_away(self, person: Person, span: Span) -> Bool {
  claim result == any day: Date {
    span.has(day) and not @is_closed(day) and person.is_away(day)
  }

  spans = @holidays.map(holiday => holiday.days) + person.absences.map(absence => absence.days)
  days = days_to_try(span.first, spans)
  days.any(day => day <= span.last and not @is_closed(day) and person.is_away(day))
}
