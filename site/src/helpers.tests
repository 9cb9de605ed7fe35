import time { Date }
import ./org { Org }
import ./people { Absence, Handoff, Id, Limit, Person, Span }
import ./schedule { Holiday }

pub fn march(day: Int) -> Date { Date.of(2027, 3, day) else panic("March has 31 days") }

pub fn days(first: Int, last: Int) -> Span { Span { first: march(first), last: march(last) } }

pub fn away(first: Int, last: Int) -> Absence {
  Absence { days: days(first, last), reason: :vacation }
}

pub fn hand_to(stand_in: Id, first: Int, last: Int, cap: Limit? = none) -> Handoff {
  Handoff { stand_in, days: days(first, last), cap }
}

pub fn holiday(first: Int, last: Int, name: Str = "Fair") -> Holiday {
  Holiday { name, days: days(first, last) }
}

// These are both ids and positions in the sample.
pub const helena = 0
pub const ingrid = 1
pub const priya = 3
pub const wen = 4
pub const tomas = 5
pub const sam = 6
pub const noor = 9
pub const grace = 11

// Cleo is at the top, then Dev, then Mia. Ann, Bo and Lee report to Mia.
pub const cleo = 1
pub const dev = 2
pub const mia = 3
pub const ann = 4
pub const bo = 5
pub const lee = 6

pub fn small_org() -> Org {
  Org.of([
    Person { id: cleo, name: "Cleo", limit: 50_000 },
    Person { id: dev, name: "Dev", manager: cleo, limit: 10_000 },
    Person { id: mia, name: "Mia", manager: dev, limit: 1_000 },
    Person { id: ann, name: "Ann", manager: mia, limit: 900 },
    Person { id: bo, name: "Bo", manager: mia, limit: 500 },
    Person { id: lee, name: "Lee", manager: mia, limit: 3_000 },
  ])
}
