// How a search through all later days gets by with trying a few.
import time { Date }
import ./people { Span }
import ./weekdays { weekday_of }

part proofs/turns

pub const end_of_time = Date { year: 9999, month: 12, day: 31 }

// A turn is a day when one of the spans begins or has just ended. Between two turns only the
// weekday changes, so the week that follows each turn, or `start`, shows all that can happen.
pub fn days_to_try(start: Date, spans: [Span]) -> List<Date> {
  claim every day in result { start <= day }
  claim every at, later in result {
    every earlier in result[..at] { earlier <= later }
  }

  // Each day that's left out is just like an earlier one that isn't.
  claim every day: Date {
    if start <= day {
      any twin in result { twin <= day and are_alike(spans, twin, day) }
    }
  }

  turns = turns_from(start, spans)
  weeks = turns.flat_map(week_from)
  days = Set.of(weeks).keys().sorted()
  prove every day in days { weeks.has(day) }
  prove every day in weeks { days.has(day) }
  prove every turn in turns {
    every day in week_from(turn) { days.has(day) }
  }

  prove every day: Date {
    if start <= day {
      any twin in days { twin <= day and are_alike(spans, twin, day) }
    }
  } by {
    has_a_twin(start, spans, turns, days, day)
  }

  days
}

fn turns_from(start: Date, spans: [Span]) -> List<Date> {
  claim result.has(start) and every turn in result { start <= turn }
  claim every span in spans { has_turns_of(span, start, result) }

  edges = spans.map(span => span.first) + spans.filter_map(span => span.last.plus_days(1))
  later = edges.filter(edge => start < edge)
  turns = [start] + Set.of(later).keys()
  prove every edge in later { turns.has(edge) }
  turns
}

fn week_from(first: Date) -> List<Date> {
  claim every day: Date {
    result.has(day) == (0 <= day.day_number() - first.day_number() <= 6)
  }

  claim every day in result { first <= day }

  first.through(first.plus_days(6) else end_of_time)
}

pub spec fn are_alike(spans: [Span], one: Date, other: Date) -> Bool {
  weekday_of(one) == weekday_of(other) and every span in spans { span.has(one) == span.has(other) }
}
