// Takes a request from one approver to the next, until someone can sign it.
import ./attempts { Attempt, Request, Stop, ask, is_faithful }
import ./org { Org }
import ./people { Id }

pub data Trail { attempts: List<Attempt> }

pub fn Trail.signing(self) -> read Attempt? {
  last = try @attempts.last()
  if last.ending == :signs { last } else { none }
}

pub fn Trail.signer(self) -> Id? { (try @signing()).last().person.id }

pub fn project_lead(org: Org, request: Request) -> Id? {
  org.person(request.requester).lead_of(try request.project)
}

// The project's lead comes first, and then the requester's managers. Nobody is asked twice.
pub fn approvers(org: Org, request: Request) -> List<Id> {
  spec above = org.managers_of(request.requester)
  claim if project_lead(org, request) is some(first) {
    result.first() == first
  } else {
    result == above
  }

  claim every manager in above { result.has(manager) }
  claim every id in result { above.has(id) or project_lead(org, request) == id }

  managers = org.managers_of(request.requester)
  lead = project_lead(org, request) else return managers
  [lead] + managers.filter(manager => manager != lead)
}

pub fn route(org: Org, request: Request) -> Trail {
  route_along(org, request, approvers(org, request))
}

fn route_along(org: Org, request: Request, line: [Id]) -> Trail {
  spec tried = result.attempts

  // The approvers are asked in order, and each one's stand-ins are followed by the rules.
  claim tried.size <= line.size
  claim every at, attempt in tried {
    attempt.approver().id == line[at] and is_faithful(org, request, attempt)
  }

  // The first signature ends the trail, and otherwise every approver is asked.
  claim every at in 0..tried.size - 1 { tried[at].ending != :signs }
  claim if result.signer() is none { tried.size == line.size }

  // Stand-ins who point at each other send the request on to the next approver.
  claim every at, attempt in tried {
    if attempt.ending == :circle and at + 1 < line.size { at + 1 < tried.size }
  }

  // Nobody approves their own request, even as a stand-in.
  claim result.signer() != request.requester

  // Nobody signs while they're away, or for more than anyone whose authority they hold could have.
  claim if result.signing() is some(attempt) {
    not attempt.last().person.is_away(request.day)
      and every stop in attempt.stops { request.amount <= stop.person.limit }
  }

  // A request is never left waiting while one of its approvers is in and could sign it.
  claim if result.signer() is none {
    every id in line {
      id == request.requester
        or org.person(id).is_away(request.day)
        or org.person(id).limit < request.amount
    }
  }

  var attempts = List<Attempt>()
  for approver in line {
    attempt = ask(org, request, approver)
    attempts.push(attempt)
    if attempt.ending == :signs { break }
  }

  Trail { attempts }
}
