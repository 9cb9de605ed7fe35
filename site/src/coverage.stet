// Who could sign the same request on other days.
import time { Date }
import ./attempts { Attempt, Request, can_be_signed, is_faithful }
import ./org { Org }
import ./people { Id, Person, Span }
import ./routing { approvers, route }
import ./turns { are_alike, day_after, days_to_try }

part proofs/coverage

pub const days_shown = 28

// The calendar's pages count from this week's Monday. This is the one that `day` is on.
pub fn page_with(day: Date, today: Date) -> List<Date> {
  offset = time.days_between(today.monday(), day).floor_mod(days_shown)
  List.filled_by(days_shown, at => at - offset).filter_map(away => day.plus_days(away))
}

pub fn signer_on(org: Org, request: Request, day: Date) -> Id? {
  // The calendar names whom the slip would, if nothing but the request's date were changed.
  claim result == route(org, moved_to(request, day)).signer()
  claim (result is not none) == can_be_signed(org, moved_to(request, day), approvers(org, request))

  route(org, Request { ..request, day }).signer()
}

spec fn moved_to(request: Request, day: Date) -> Request { Request { ..request, day } }

// The working days that have no signer.
pub fn stuck_days(org: Org, request: Request, days: [Date]) -> List<Date> {
  spec line = approvers(org, request)
  claim every day in result { days.has(day) }
  claim every day in days {
    result.has(day)
      == (not org.schedule.is_closed(day) and not can_be_signed(org, moved_to(request, day), line))
  }

  days.filter(day => not org.schedule.is_closed(day) and signer_on(org, request, day) is none)
}

pub data Run<T> { days: Span, value: T }

// Groups the days, which are in order, wherever neighbors have the same value.
pub fn runs<T: Equal + Copy + Owned>(days: [Date], value_on: fn(Date) -> T) -> List<Run<T>> {
  var found = List<Run<T>>()
  for day in days {
    value = value_on(day)
    if found.last() is some(latest) and latest.value == value {
      found[found.size - 1].days.last = day
    } else {
      found.push(Run { days: Span { first: day, last: day }, value })
    }
  }

  found
}

// The first later day that has a signer, however far off.
pub fn next_chance(org: Org, request: Request) -> Date? {
  require org.has(request.requester)

  spec line = approvers(org, request)

  // The day that's offered works.
  claim if result is some(day) {
    day > request.day and can_be_signed(org, moved_to(request, day), line)
  }

  // The wait is never longer than it has to be, and it's only hopeless if no later day works.
  claim every day: Date {
    if day > request.day and can_be_signed(org, moved_to(request, day), line) {
      result is some(offered) and offered <= day
    }
  }

  proof day_after(request.day)
  tomorrow = try request.day.plus_days(1)
  spans = spans_in(org)
  days = days_to_try(tomorrow, spans)
  prove every day: Date {
    every twin in days {
      if are_alike(spans, twin, day) and can_be_signed(org, moved_to(request, day), line) {
        can_be_signed(org, moved_to(request, twin), line)
      }
    }
  } by {
    works_on_twin(org, request, line, spans, twin, day)
  }

  days.first_where(day => signer_on(org, request, day) is not none)
}

// The dates of every holiday, absence and handoff.
fn spans_in(org: Org) -> List<Span> {
  claim has_every_span(org, result)

  org.schedule.holidays.map(it => it.days) + org.people.flat_map(spans_of)
}

fn spans_of(person: Person) -> List<Span> {
  person.absences.map(it => it.days) + person.handoffs.map(it => it.days)
}

// Everyone whom the request would find away, on any of these days.
pub fn absentees(org: Org, request: Request, days: [Date]) -> List<Person> {
  var found = Map<Id, Person>()
  for day in days {
    for attempt in route(org, Request { ..request, day }).attempts {
      for stop in attempt.stops {
        if stop.person.is_away(day) { found[stop.person.id] = stop.person }
      }
    }
  }

  found.values()
}
