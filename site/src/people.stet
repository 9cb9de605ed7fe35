// One person's record: their limit, when they're away, and who stands in for them.
import time { Date }
import ./schedule { Schedule }
import ./weekdays { Weekday, weekday_of }

pub type Id = Int
pub type Dollars = Decimal(2)
pub type Limit = Dollars where it >= 0, "A limit can't be less than zero."

// A run of days, which includes both its ends.
pub data Span { first: Date, last: Date } where first <= last

pub fn Span.has(self, day: Date) -> Bool { @first <= day and day <= @last }

pub fn Span.overlaps(self, other: Span) -> Bool {
  claim result == any day: Date { @has(day) and other.has(day) }

  @has(other.first) or other.has(@first)
}

// What's left of these days once the other's are taken out, as up to two runs.
fn Span.without(self, other: Span) -> List<Span> {
  claim every run in result {
    @has(run.first) and @has(run.last) and not run.overlaps(other)
  }

  if not @overlaps(other) { return [self] }

  var left = List<Span>()
  if other.first.plus_days(-1) is some(last) and @first <= last {
    left.push(Span { first: @first, last })
  }

  if other.last.plus_days(1) is some(first) and first <= @last {
    left.push(Span { first, last: @last })
  }

  left
}

pub table Reason | label: Str | phrase: Str {
  vacation       | "Vacation" | "on vacation"
  travel         | "Travel"   | "traveling"
  training       | "Training" | "in training"
  leave          | "Leave"    | "on leave"
}

pub data Absence { days: Span, reason: Reason }

// While its owner is away on these days, requests go to the stand-in. A cap lowers what they may
// sign.
pub data Handoff { stand_in: Id, days: Span, cap: Limit? = none }

pub data DottedLine { project: Text, lead: Id }

pub data Person {
  key id: Id,
  name: Text,
  title: Text = "",
  manager: Id? = none,
  limit: Limit,
  days_off: List<Weekday> = [],
  absences: List<Absence> = [],
  handoffs: List<Handoff> = [],
  dotted_lines: List<DottedLine> = [],
}

pub fn Person.absence_on(self, day: Date) -> Absence? {
  @absences.first_where(absence => absence.days.has(day))
}

pub fn Person.is_away(self, day: Date) -> Bool {
  claim result
    == ((any absence in @absences { absence.days.first <= day <= absence.days.last })
      or any off in @days_off { Int(off) + 1 == day.weekday() })

  @absence_on(day) is not none or @has_day_off(day)
}

// Where an absence covers a day off, it counts as the absence.
pub fn Person.has_day_off(self, day: Date) -> Bool {
  @days_off.any(off => off == weekday_of(day)) and @absence_on(day) is none
}

pub fn Person.has_absence_during(self, days: Span) -> Bool {
  @absences.any(absence => absence.days.overlaps(days))
}

pub fn Person.handoff_on(self, day: Date) -> Handoff? {
  // A handoff applies on all of its stated dates, and on no others.
  claim match result {
    some(handoff) => @handoffs.has(handoff) and handoff.days.first <= day <= handoff.days.last
    none => every handoff in @handoffs { day < handoff.days.first or handoff.days.last < day }
  }

  @handoffs.first_where(handoff => handoff.days.has(day))
}

// The earliest whole run of days without a handoff, in one absence, that ends on or after `day`
// and isn't all closed days.
pub fn Person.next_uncovered(self, day: Date, schedule: Schedule) -> Span? {
  // A handoff for these days would be used, and wouldn't be refused for sharing a day.
  claim if result is some(run) {
    day <= run.last
      and (any worked: Date { run.has(worked) and not schedule.is_closed(worked) })
      and (any absence in @absences { absence.days.has(run.first) and absence.days.has(run.last) })
      and every handoff in @handoffs { not run.overlaps(handoff.days) }
  }

  var runs = @absences.map(absence => absence.days)
  for at, handoff in @handoffs {
    invariant every run in runs {
      (any absence in @absences { absence.days.has(run.first) and absence.days.has(run.last) })
        and every earlier in @handoffs[..at] { not run.overlaps(earlier.days) }
    }

    runs = runs.flat_map(run => run.without(handoff.days))
  }

  runs.filter(run => day <= run.last and schedule.works_during(run)).min_by(run => run.first)
}

pub fn Person.lead_of(self, project: Str) -> Id? {
  claim match result {
    some(lead) => any line in @dotted_lines { line.project == project and line.lead == lead }
    none => every line in @dotted_lines { line.project != project }
  }

  @dotted_lines.first_where(line => line.project == project)?.lead
}
