// Takes a request from one approver to the next, until someone can sign it.
import ./attempts { Attempt, Request, Stop, ask, can_be_signed, is_faithful, no_other_way }
import ./org { Org }
import ./people { Id, Limit, Person }

pub data Trail { attempts: List<Attempt> }

pub fn Trail.signing(self) -> read Attempt? {
  claim match result {
    some(attempt) => @attempts.last() == attempt and attempt.ending == :signs
    none => @attempts.last()?.ending != :signs
  }

  last = try @attempts.last()
  if last.ending == :signs { last } else { none }
}

pub fn Trail.signer(self) -> Id? {
  claim result == @signing()?.stops.last()?.person.id

  (try @signing()).last().person.id
}

pub fn project_lead(org: Org, request: Request) -> Id? {
  claim if org.find(request.requester) is some(Person { dotted_lines, .. }) {
    match result {
      some(lead) => any line in dotted_lines {
        line.project == request.project and line.lead == lead
      }
      none => every line in dotted_lines { line.project != request.project }
    }
  }

  claim if result is some(lead) { org.has(lead) and lead != request.requester }

  project = try request.project
  org.person(request.requester).lead_of(project)
}

// The project's lead comes first, and then the requester's managers. Nobody is asked twice.
pub fn approvers(org: Org, request: Request) -> List<Id> {
  spec above = org.managers_of(request.requester)
  claim if project_lead(org, request) is some(first) {
    result.first() == first and result[1..] == above.filter(manager => manager != first)
  } else {
    result == above
  }

  claim result.all_distinct(id => id) and not result.has(request.requester)
  claim every id in result { org.has(id) }
  claim every manager in above { result.has(manager) }
  claim every id in result { above.has(id) or project_lead(org, request) == id }

  managers = org.managers_of(request.requester)
  lead = project_lead(org, request) else return managers
  others = managers.filter(manager => manager != lead)
  prove others.all_distinct(id => id) and not others.has(lead)
  [lead] + others
}

// The most that any approver could sign, leaving out a lead who's passed over.
pub fn highest_limit(org: Org, request: Request) -> Limit? {
  spec line = approvers(org, request)
  claim if result is some(limit) {
    any id in line {
      not org.is_below(id, request.requester) and org.person(id).limit == limit
    }
  }

  claim every id in line {
    org.is_below(id, request.requester) or (result is some(limit) and org.person(id).limit <= limit)
  }

  allowed = approvers(org, request).filter(id => not org.is_below(id, request.requester))
  allowed.map(id => org.person(id).limit).max()
}

pub fn route(org: Org, request: Request) -> Trail {
  require org.has(request.requester)

  // Anyone in the chart gets an answer.
  claim terminates
  claim never panics

  spec line = approvers(org, request)
  spec tried = result.attempts
  spec is_closed = org.schedule.is_closed(request.day)

  // Nobody is asked on a closed day.
  claim if is_closed { tried.is_empty() }

  // The approvers are asked in order, and each one's stand-ins are followed by the rules.
  claim tried.size <= line.size
  claim every at, attempt in tried {
    attempt.approver().id == line[at] and is_faithful(org, request, attempt)
  }

  // The first signature ends the trail, and otherwise every approver is asked on a working day.
  claim every at in 0..tried.size - 1 { tried[at].ending != :signs }
  claim if result.signer() is none and not is_closed { tried.size == line.size }

  // Stand-ins who point at each other send the request on to the next approver.
  claim every at, attempt in tried {
    if attempt.ending == :circle and at + 1 < line.size { at + 1 < tried.size }
  }

  // Nobody approves their own request, even as a stand-in.
  claim result.signer() != request.requester

  // Nobody who reports to the requester, at any depth, signs or has anyone sign on their behalf.
  claim if result.signing() is some(attempt) {
    every stop in attempt.stops { not org.managers_of(stop.person.id).has(request.requester) }
  }

  // Nobody signs while they're away, or for more than anyone whose authority they hold could have.
  claim if result.signing() is some(attempt) {
    not attempt.last().person.is_away(request.day)
      and every stop in attempt.stops { request.amount <= stop.person.limit }
  }

  // Nobody signs on a holiday, or on a weekday that the company doesn't work.
  claim if result.signer() is not none {
    (any worked in org.schedule.week { Int(worked) + 1 == request.day.weekday() })
      and every holiday in org.schedule.holidays {
        request.day < holiday.days.first or holiday.days.last < request.day
      }
  }

  // Nobody signs on their own day off.
  claim if result.signing() is some(attempt) {
    every off in attempt.last().person.days_off { Int(off) + 1 != request.day.weekday() }
  }

  // A signer's authority starts with an approver, and reaches them only by handoffs that allow it.
  claim if result.signing() is some(Attempt { stops, .. }) {
    line.has(stops[0].person.id)
      and every at in 1..stops.size { may_pass(request, stops[at - 1].person, stops[at].person.id) }
  } by {
    // Limits only fall along a chain, so what's signed is within each stop's.
    if result.signing() is some(signed) {
      prove is_faithful(org, request, signed)
        and every stop in signed.stops { request.amount <= stop.limit }
    }
  }

  // On a working day, a request is never left waiting while one of its approvers is in and could
  // sign it.
  claim if result.signer() is none and not is_closed {
    every id in line {
      id == request.requester
        or org.is_below(id, request.requester)
        or org.person(id).is_away(request.day)
        or org.person(id).limit < request.amount
    }
  }

  // Nor is it left waiting while any of their stand-ins could sign it.
  claim (result.signer() is not none) == can_be_signed(org, request, line) by {
    no_other_way(org, request, tried)
  }

  if org.schedule.is_closed(request.day) { return Trail { attempts: [] } }
  prove org.has(request.requester)
  to_ask = approvers(org, request)
  seniors = to_ask[if project_lead(org, request) is none { 0 } else { 1 }..]
  var attempts = List<Attempt>()
  for approver in to_ask {
    prove org.has(approver)
    attempt = ask(org, request, approver, seniors: seniors)
    attempts.push(attempt)
    if attempt.ending == :signs { break }
  }

  Trail { attempts }
}

// This reads the record's own dates and caps, so that it shares no helper with the search.
spec fn may_pass(request: Request, from: Person, to: Id) -> Bool {
  ((any absence in from.absences { absence.days.first <= request.day <= absence.days.last })
      or any off in from.days_off { Int(off) + 1 == request.day.weekday() })
    and any handoff in from.handoffs {
      handoff.stand_in == to
        and handoff.days.first <= request.day <= handoff.days.last
        and request.amount <= (handoff.cap else request.amount)
    }
}
