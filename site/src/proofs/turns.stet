// Why the days that `days_to_try` leaves out can't matter.
part of turns

spec fn has_turns_of(span: Span, start: Date, turns: [Date]) -> Bool {
  (span.first <= start or turns.has(span.first))
    and (if span.last.plus_days(1) is some(after) {
      after <= start or turns.has(after)
    } else {
      true
    })
}

// A day's twin is the same weekday in the week that follows the latest turn up to it.
proof fn has_a_twin(start: Date, spans: [Span], turns: [Date], days: [Date], day: Date) {
  require start <= day and turns.has(start)
  require every span in spans { has_turns_of(span, start, turns) }
  require every turn in turns {
    every it in week_from(turn) { days.has(it) }
  }

  claim any twin in days { twin <= day and are_alike(spans, twin, day) }

  if turns.filter(it => it <= day).max() is some(turn) {
    twin = same_weekday_from(turn, day)
    prove week_from(turn).has(twin)
    prove every span in spans { span.has(twin) == span.has(day) } by { day_after(span.last) }
  }
}

spec fn same_weekday_from(first: Date, day: Date) -> Date {
  require first <= day

  claim first <= result <= day and 0 <= result.day_number() - first.day_number() <= 6
  claim result.weekday() == day.weekday()

  first.plus_days((day.day_number() - first.day_number()) % 7) else day
}

pub proof fn day_after(day: Date) {
  claim every later: Date {
    (day < later) == (day.plus_days(1) is some(next) and next <= later)
  } by {
    time.epoch_day_round_trip(later)
  }
}
