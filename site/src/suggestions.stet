// The handoff that would get a stuck request signed.
import time { Date }
import ./attempts { Attempt, Request, Stop, is_chain, is_faithful, is_handed_on }
import ./org { Org, is_carried_out }
import ./people { Handoff, Id, Person, Span }
import ./problems { above, is_sound, is_sound_record, names_only }
import ./routing { approvers, project_lead, route }

part proofs/suggestions

pub data Suggestion { owner: Person, handoff: Handoff }

// `listed` is everyone in the chart, in the order that settles a tie. That the result can be saved,
// and gets the request signed, is the claim of `saving_gets_it_signed`.
pub fn suggest(org: Org, request: Request, listed: [Person]) -> Suggestion? {
  require org.has(request.requester)

  spec found = route(org, request)

  // A signed or closed request has none. Any other has one if there's a desk to cover, and someone
  // to cover it.
  claim (result is not none)
    == (found.signer() is none
      and (any attempt in found.attempts { is_gap(request, attempt) })
      and any person in listed { may_stand_in(org, request, person) })
  claim if org.schedule.is_closed(request.day) { result is none }

  // It's for the first such desk in the trail.
  claim if result is some(Suggestion { owner, .. }) {
    any at, attempt in found.attempts {
      is_gap(request, attempt)
        and attempt.last().person == owner
        and every earlier in found.attempts[..at] { not is_gap(request, earlier) }
    }
  }

  claim if result is some(Suggestion { owner, handoff }) {
    is_best(org, request, listed, handoff.stand_in)
      and handoff.cap is none
      and handoff.days.has(request.day)
      and every other in owner.handoffs { not handoff.days.overlaps(other.days) }
  }

  trail = route(org, request)
  if trail.signer() is not none { return none }
  attempt = try trail.attempts.first_where(it => lacks_only_a_stand_in(request, it))
  owner = attempt.last().person
  stand_in = try best_stand_in(org, request, listed)
  days = days_to_cover(org, owner, request.day)
  Suggestion { owner, handoff: Handoff { stand_in, days } }
}

// A handoff raises no limit, so it can't help at a desk whose limit is below the amount.
fn lacks_only_a_stand_in(request: Request, attempt: Attempt) -> Bool {
  attempt.ending == :uncovered and request.amount <= attempt.last().limit
}

fn best_stand_in(org: Org, request: Request, listed: [Person]) -> Id? {
  claim match result {
    some(id) => is_best(org, request, listed, id)
    none => every person in listed { not may_stand_in(org, request, person) }
  }

  Request { requester, amount, day, .. } = request
  reports = org.all_below(requester)
  var best: Int? = none
  for at, person in listed {
    invariant match best {
      some(place) => is_best_at(org, request, listed[..at], place)
      none => every other in listed[..at] { not may_stand_in(org, request, other) }
    }

    if person.id == requester or reports.has(person.id) { continue }
    if person.limit < amount or person.is_away(day) { continue }
    if best is some(place) and listed[place].limit <= person.limit { continue }
    best = at
  }

  listed[try best].id
}

fn days_to_cover(org: Org, owner: Person, day: Date) -> Span {
  match owner.next_uncovered(day, org.schedule) {
    some(run) if run.has(day) => run
    else => Span { first: day, last: day }
  }
}

// The rest of this file is only used in proofs.
spec fn is_gap(request: Request, attempt: Attempt) -> Bool {
  attempt.ending == :uncovered and every stop in attempt.stops { request.amount <= stop.limit }
}

spec fn may_stand_in(org: Org, request: Request, person: Person) -> Bool {
  not person.is_away(request.day)
    and request.amount <= person.limit
    and person.id != request.requester
    and not org.is_below(person.id, request.requester)
}

spec fn is_best(org: Org, request: Request, listed: [Person], id: Id) -> Bool {
  any at, person in listed { person.id == id and is_best_at(org, request, listed, at) }
}

// Nobody else who would do has a lower limit, or has the same one and is listed earlier.
spec fn is_best_at(org: Org, request: Request, listed: [Person], at: Int) -> Bool {
  best = listed.get(at) else return false
  may_stand_in(org, request, best) and every place, other in listed {
    if may_stand_in(org, request, other) {
      best.limit < other.limit or (best.limit == other.limit and at <= place)
    }
  }
}
