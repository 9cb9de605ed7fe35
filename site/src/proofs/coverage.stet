// Why `next_chance` misses nothing, though it tries only a few days.
part of coverage

spec fn has_every_turn(org: Org, days: [Date]) -> Bool {
  every person in org.people {
    (every absence in person.absences { has_turns_of(absence.days, days) })
      and (every handoff in person.handoffs { has_turns_of(handoff.days, days) })
  }
}

spec fn has_turns_of(span: Span, days: [Date]) -> Bool {
  days.has(span.first)
    and (if span.last.plus_days(1) is some(after) { days.has(after) } else { true })
}

// The same people are away on both days, and the same handoffs apply.
spec fn are_alike(org: Org, one: Date, other: Date) -> Bool {
  every person in org.people {
    person.is_away(one) == person.is_away(other)
      and person.handoff_on(one) == person.handoff_on(other)
  }
}

// If a day has a signer, then so has the latest turning day up to it.
proof fn works_from_a_turn(
  org: Org,
  request: Request,
  line: [Id],
  days: [Date],
  start: Date,
  day: Date,
) {
  require can_be_signed(org, moved_to(request, day), line)
  require days.has(start) and start <= day and has_every_turn(org, days)
  require every at, later in days {
    every earlier in days[..at] { earlier <= later }
  }

  claim any turn in days {
    start <= turn <= day and can_be_signed(org, moved_to(request, turn), line)
  }

  if days.last_where(it => it <= day) is some(turn) {
    // No turning day lies between the two, so an attempt that suits one suits the other.
    alike_until_a_turn(org, days, turn, day)
    prove every attempt: Attempt {
      if is_faithful(org, moved_to(request, day), attempt) {
        is_faithful(org, moved_to(request, turn), attempt)
      }
    } by {
      alike_days_agree(org, request, day, turn, attempt)
    }
  }
}

proof fn alike_until_a_turn(org: Org, days: [Date], turn: Date, day: Date) {
  require has_every_turn(org, days) and turn <= day
  require every other in days { other <= turn or day < other }

  claim are_alike(org, day, turn)

  prove every span: Span {
    if has_turns_of(span, days) { span.has(turn) == span.has(day) }
  } by {
    day_after(span.last)
  }
}

proof fn alike_days_agree(org: Org, request: Request, one: Date, other: Date, attempt: Attempt) {
  require are_alike(org, one, other) and is_faithful(org, moved_to(request, one), attempt)

  claim is_faithful(org, moved_to(request, other), attempt)

  prove every stop in attempt.stops { org.people.has(stop.person) }
}

proof fn day_after(day: Date) {
  claim every later: Date {
    (day < later) == (day.plus_days(1) is some(next) and next <= later)
  } by {
    time.epoch_day_round_trip(later)
  }
}
