import time { Date }
import ./people { Absence, Handoff, Id, Limit, Person, Span }

pub fn march(day: Int) -> Date { Date.of(2027, 3, day) else panic("March has 31 days") }

pub fn days(first: Int, last: Int) -> Span { Span { first: march(first), last: march(last) } }

pub fn away(first: Int, last: Int) -> Absence {
  Absence { days: days(first, last), reason: :vacation }
}

pub fn hand_to(stand_in: Id, first: Int, last: Int, cap: Limit? = none) -> Handoff {
  Handoff { stand_in, days: days(first, last), cap }
}
