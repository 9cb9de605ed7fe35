// How sums and dates are written.
import locale
import time { Date }
import ./people { Dollars, Span }
import ./weekdays { Weekday }

pub fn dollars(sum: Dollars) -> Text {
  locale.money(sum, "USD", decimals: if sum.units % 100 == 0 { 0 } else { 2 })
}

// The year is left out if it's the one that the reader is looking at.
pub fn short_date(day: Date, seen_from: Date) -> Text {
  locale.date(day, if day.year == seen_from.year { :month_and_day } else { :medium })
}

pub fn dates(span: Span, seen_from: Date) -> Text {
  // If only one end had its year, the other would seem to share it.
  if span.first.year != span.last.year {
    return "{locale.date(span.first, :medium)} – {locale.date(span.last, :medium)}"
  }

  first = short_date(span.first, seen_from)
  if span.first == span.last { first } else { "{first} – {short_date(span.last, seen_from)}" }
}

// Gives "Mondays and Fridays", in the week's order.
pub fn each_week(chosen: [Weekday]) -> Text {
  locale.list(Weekday.all.filter(it => chosen.has(it)).map(it => "{it.label}s"))
}

pub fn initials(name: Str) -> Text {
  var letters = ""
  for word in name.words() {
    for letter in word.chars {
      letters.push_char(letter)
      break
    }
  }

  letters
}

expect initials("Émile  van Dijk") == "ÉvD"
