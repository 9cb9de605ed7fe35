import messages
import ./helpers { march }

with Intl = messages.English {}

test "cents and years are written only where they matter" {
  expect dollars(1_200) == "$1,200" and dollars(1_200.5) == "$1,200.50"
  next_year = Date { year: 2028, month: 1, day: 2 }
  expect short_date(next_year, march(1)) == "Jan 2, 2028"
}

test "a handoff of over a year isn't written like one of a few days" {
  span = Span { first: march(5), last: Date { year: 2028, month: 3, day: 9 } }
  expect dates(span, march(1)) == "Mar 5, 2027 – Mar 9, 2028"
}

type Year = Int where 2026 <= it <= 2028
type Month = Int where 1 <= it <= 12
data Sometime { year: Year, month: Month }

fn Sometime.date(self) -> Date { Date { year: @year, month: @month, day: 1 } }

fn year_in(written: Str) -> Int? { (try written.cut(',').1).trim().to_int() }

test "a span reads back with the right years" (one: Sometime, other: Sometime, now: Sometime) {
  span = Span { first: min(one.date(), other.date()), last: max(one.date(), other.date()) }
  text = dates(span, now.date())
  (start, end) = text.cut_text(" – ")
  (first, last) = (year_in(start), year_in(end else start))

  // A reader takes a missing year from the other end, and otherwise assumes the present one.
  expect (first else last else now.year) == span.first.year
  expect (last else first else now.year) == span.last.year
}
