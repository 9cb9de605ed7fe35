// Who could sign the same request on other days.
import time { Date }
import ./attempts { Request }
import ./org { Org }
import ./people { Id, Person, Span }
import ./routing { route }

pub const days_shown = 28

// The calendar's pages count from this week's Monday. This is the one that `day` is on.
pub fn page_with(day: Date, today: Date) -> List<Date> {
  offset = time.days_between(today.monday(), day).floor_mod(days_shown)
  List.filled_by(days_shown, at => at - offset).filter_map(away => day.plus_days(away))
}

pub fn signer_on(org: Org, request: Request, day: Date) -> Id? {
  route(org, Request { ..request, day }).signer()
}

pub fn stuck_days(org: Org, request: Request, days: [Date]) -> List<Date> {
  days.filter(day => signer_on(org, request, day) is none)
}

pub data Run<T> { days: Span, value: T }

// Groups the days, which are in order, wherever neighbors have the same value.
pub fn runs<T: Equal + Copy + Owned>(days: [Date], value_on: fn(Date) -> T) -> List<Run<T>> {
  var found = List<Run<T>>()
  for day in days {
    value = value_on(day)
    if found.last() is some(latest) and latest.value == value {
      found[found.size - 1].days.last = day
    } else {
      found.push(Run { days: Span { first: day, last: day }, value })
    }
  }

  found
}

// The first later day that has a signer. After the very next one, the answer can only change where
// an absence or a handoff starts or stops, so those days are enough to search, however far off.
pub fn next_chance(org: Org, request: Request) -> Date? {
  var changes = Set.of([try request.day.plus_days(1)])
  for person in org.people {
    for span in person.absences.map(it => it.days) + person.handoffs.map(it => it.days) {
      _ = changes.add(span.first)
      if span.last.plus_days(1) is some(after) { _ = changes.add(after) }
    }
  }

  changes.keys()
    .sorted()
    .first_where(day => day > request.day and signer_on(org, request, day) is not none)
}

// Everyone whom the request would find away, on any of these days.
pub fn absentees(org: Org, request: Request, days: [Date]) -> List<Person> {
  var found = Map<Id, Person>()
  for day in days {
    for attempt in route(org, Request { ..request, day }).attempts {
      for stop in attempt.stops {
        if stop.person.is_away(day) { found[stop.person.id] = stop.person }
      }
    }
  }

  found.values()
}
