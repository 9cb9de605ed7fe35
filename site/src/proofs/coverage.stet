// Why `next_chance` misses nothing, though it tries only a few days.
part of coverage

// The same people are away on both days, and the same handoffs apply.
spec fn have_same_cover(org: Org, one: Date, other: Date) -> Bool {
  every person in org.people {
    person.is_away(one) == person.is_away(other)
      and person.handoff_on(one) == person.handoff_on(other)
  }
}

// If a day has a signer, then so has any day that's like it.
proof fn works_on_twin(
  org: Org,
  request: Request,
  line: [Id],
  spans: [Span],
  twin: Date,
  day: Date,
) {
  require has_every_span(org, spans)

  claim if are_alike(spans, twin, day) and can_be_signed(org, moved_to(request, day), line) {
    can_be_signed(org, moved_to(request, twin), line)
  }

  if are_alike(spans, twin, day) {
    prove org.schedule.is_closed(twin) == org.schedule.is_closed(day)
    prove have_same_cover(org, day, twin)
    prove every attempt: Attempt {
      if is_faithful(org, moved_to(request, day), attempt) {
        is_faithful(org, moved_to(request, twin), attempt)
      }
    } by {
      alike_days_agree(org, request, day, twin, attempt)
    }
  }
}

spec fn has_every_span(org: Org, spans: [Span]) -> Bool {
  (every holiday in org.schedule.holidays { spans.has(holiday.days) })
    and every person in org.people {
      (every absence in person.absences { spans.has(absence.days) })
        and (every handoff in person.handoffs { spans.has(handoff.days) })
    }
}

proof fn alike_days_agree(org: Org, request: Request, one: Date, other: Date, attempt: Attempt) {
  require have_same_cover(org, one, other) and is_faithful(org, moved_to(request, one), attempt)

  claim is_faithful(org, moved_to(request, other), attempt)

  prove every stop in attempt.stops { org.people.has(stop.person) }
}
