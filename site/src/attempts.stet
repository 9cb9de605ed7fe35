// One try at getting a signature: ask an approver, and then whoever stands in for them.
import time { Date }
import ./org { Org }
import ./people { Dollars, Handoff, Id, Limit, Person }

part proofs/attempts

pub type Amount = Dollars where it > 0, "Enter an amount above zero."

pub data Request { requester: Id, amount: Amount, day: Date, project: Text? = none }

// A desk that the request reaches. `limit` is the most that its owner may sign for this approver.
pub data Stop { person: Person, limit: Limit }

pub type Ending =
  | signs
  | over_limit
  | own_request
  | requesters_report  // The last person is below the requester, at any depth.
  | uncovered          // The last person is away, and has no stand-in that day.
  | circle             // The last person's stand-in has had the request already.

// The first stop is the approver's, and each of the others stands in for the one before.
pub data Attempt { stops: List<Stop>, ending: Ending } where not stops.is_empty()

pub fn Attempt.approver(self) -> read Person { @stops[0].person }

pub fn Attempt.last(self) -> read Stop { @stops[@stops.size - 1] }

// `seniors` are known to be above the requester, which saves a climb from each of their desks.
pub fn ask(org: Org, request: Request, approver: Id, seniors: [Id] = []) -> Attempt {
  require org.has(approver)
  proved require every senior in seniors { not org.is_below(senior, request.requester) }

  claim result.approver().id == approver
  claim is_faithful(org, request, result)
  claim terminates
  claim never panics

  owner = org.person(approver)
  var stops = List<Stop>(), stop = Stop { person: owner, limit: owner.limit }
  loop {
    decreases org.people.count(person => not stops.any(earlier => earlier.person.id == person.id))
    invariant org.people.has(stop.person)
    invariant every earlier in stops { earlier.person.id != stop.person.id }

    // The stops so far follow the rules, and `stop` is the one that comes next.
    invariant is_chain(org, request, stops)
      and org.find(stop.person.id) == stop.person
      and (every earlier in stops { stop.limit <= earlier.limit })
      and match stops.last() {
        some(previous) => is_handed_on(org, request, previous, stop)
        none => stop.limit == stop.person.limit
      }

    stops.push(stop)

    // Every way out of the loop needs this.
    prove is_chain(org, request, stops)
    if stop.person.id == request.requester { return Attempt { stops, ending: :own_request } }
    if not seniors.has(stop.person.id) and org.is_below(stop.person.id, request.requester) {
      return Attempt { stops, ending: :requesters_report }
    }

    if not stop.person.is_away(request.day) {
      return Attempt {
        stops,
        ending: if request.amount <= stop.limit { :signs } else { :over_limit },
      }
    }

    handoff = stop.person.handoff_on(request.day) else return Attempt { stops, ending: :uncovered }
    if stops.any(earlier => earlier.person.id == handoff.stand_in) {
      return Attempt { stops, ending: :circle }
    }

    stand_in = org.person(handoff.stand_in)
    stop = Stop { person: stand_in, limit: handed_on(stop.limit, handoff, stand_in) }
  }
}

// A stand-in gets the lowest of the limit so far, the handoff's cap and their own limit.
pub fn handed_on(limit: Limit, handoff: Handoff, stand_in: Person) -> Limit {
  // The cards and forms show this too, so it has to hold outside a search as well.
  claim result <= limit and result <= stand_in.limit and result <= (handoff.cap else result)
  claim result == limit or result == stand_in.limit or result == handoff.cap

  min(min(limit, stand_in.limit), handoff.cap else limit)
}

// The rest of this file says what a right attempt is. It's only used in proofs.
pub spec fn is_faithful(org: Org, request: Request, attempt: Attempt) -> Bool {
  is_chain(org, request, attempt.stops) and ends_rightly(org, request, attempt)
}

pub spec fn is_chain(org: Org, request: Request, stops: [Stop]) -> Bool {
  (every stop in stops { org.find(stop.person.id) == stop.person })
    and (if stops.size > 0 { stops[0].limit == stops[0].person.limit } else { true })
    and (every at in 1..stops.size { is_handed_on(org, request, stops[at - 1], stops[at]) })
    and (every later in 0..stops.size {
      every earlier in 0..later {
        stops[earlier].person.id != stops[later].person.id
          and stops[later].limit <= stops[earlier].limit
      }
    })
}

pub spec fn is_handed_on(org: Org, request: Request, from: Stop, to: Stop) -> Bool {
  handoff = from.person.handoff_on(request.day) else return false

  from.person.is_away(request.day)
    and from.person.id != request.requester
    and not org.is_below(from.person.id, request.requester)
    and handoff.stand_in == to.person.id
    and to.limit <= from.limit
    and to.limit <= to.person.limit
    and (if handoff.cap is some(cap) { to.limit <= cap } else { true })
    and (to.limit == from.limit or to.limit == to.person.limit or to.limit == handoff.cap)
}

pub spec fn ends_rightly(org: Org, request: Request, attempt: Attempt) -> Bool {
  Stop { person, limit } = attempt.last()
  is_report = org.is_below(person.id, request.requester)
  is_other = person.id != request.requester and not is_report
  is_away = person.is_away(request.day)
  stand_in = person.handoff_on(request.day)?.stand_in

  match attempt.ending {
    :own_request => person.id == request.requester
    :requesters_report => is_report
    :signs => is_other and not is_away and request.amount <= limit
    :over_limit => is_other and not is_away and request.amount > limit
    :uncovered => is_other and is_away and stand_in is none
    :circle => is_other and is_away and any stop in attempt.stops { stop.person.id == stand_in }
  }
}

// It's a working day, and some chain of stand-ins that follows the rules leads from one of these
// approvers to a signature.
pub spec fn can_be_signed(org: Org, request: Request, line: [Id]) -> Bool {
  not org.schedule.is_closed(request.day) and any attempt: Attempt {
    attempt.ending == :signs
      and line.has(attempt.approver().id)
      and is_faithful(org, request, attempt)
  }
}
