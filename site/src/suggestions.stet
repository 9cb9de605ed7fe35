// The handoff that would get a stuck request signed.
import time { Date }
import ./attempts { Attempt, Request }
import ./org { Org }
import ./people { Handoff, Id, Person, Span }
import ./routing { route }

pub data Suggestion { owner: Person, handoff: Handoff }

// `listed` is everyone in the chart, in the order that settles a tie.
pub fn suggest(org: Org, request: Request, listed: [Person]) -> Suggestion? {
  require org.has(request.requester)

  trail = route(org, request)
  if trail.signer() is not none { return none }
  attempt = try trail.attempts.first_where(it => lacks_only_a_stand_in(request, it))
  owner = attempt.last().person
  stand_in = try best_stand_in(org, request, listed)
  days = days_to_cover(org, owner, request.day)
  Suggestion { owner, handoff: Handoff { stand_in, days } }
}

// A handoff raises no limit, so it can't help at a desk whose limit is below the amount.
fn lacks_only_a_stand_in(request: Request, attempt: Attempt) -> Bool {
  attempt.ending == :uncovered and request.amount <= attempt.last().limit
}

fn best_stand_in(org: Org, request: Request, listed: [Person]) -> Id? {
  Request { requester, amount, day, .. } = request
  reports = org.all_below(requester)
  allowed = listed.filter(it => it.id != requester and not reports.has(it.id))
  allowed.filter(it => amount <= it.limit and not it.is_away(day)).min_by(it => it.limit)?.id
}

fn days_to_cover(org: Org, owner: Person, day: Date) -> Span {
  match owner.next_uncovered(day, org.schedule) {
    some(run) if run.has(day) => run
    else => Span { first: day, last: day }
  }
}
