// How a search through all later days gets by with trying a few.
import time { Date }
import ./people { Span }
import ./weekdays { weekday_of }

// A turn is a day when one of the spans begins or has just ended. Between two turns only the
// weekday changes, so the week that follows each turn, or `start`, shows all that can happen.
pub fn days_to_try(start: Date, spans: [Span]) -> List<Date> {
  claim every day in result { start <= day }
  claim every at, later in result {
    every earlier in result[..at] { earlier <= later }
  }

  // Each day that's left out is just like an earlier one that isn't.
  claim every day: Date {
    if start <= day {
      any twin in result { twin <= day and are_alike(spans, twin, day) }
    }
  }

  edges = spans.map(span => span.first) + spans.filter_map(span => span.last.plus_days(1))
  turns = [start] + Set.of(edges.filter(edge => start < edge)).keys()
  Set.of(turns.flat_map(week_from)).keys().sorted()
}

fn week_from(day: Date) -> List<Date> {
  [0, 1, 2, 3, 4, 5, 6].filter_map(count => day.plus_days(count))
}

pub spec fn are_alike(spans: [Span], one: Date, other: Date) -> Bool {
  weekday_of(one) == weekday_of(other) and every span in spans { span.has(one) == span.has(other) }
}
