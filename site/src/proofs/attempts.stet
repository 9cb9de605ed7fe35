// The rules leave no choice, so if one attempt at an approver finds a signature, they all do.
part of attempts

pub proof fn no_other_way(org: Org, request: Request, tried: [Attempt]) {
  require every attempt in tried { is_faithful(org, request, attempt) }

  claim every attempt in tried {
    every other: Attempt {
      if is_faithful(org, request, other)
          and other.approver().id == attempt.approver().id
          and other.ending == :signs {
        attempt.ending == :signs
      }
    }
  } by {
    same_ending(org, request, other, attempt)
  }
}

proof fn same_ending(org: Org, request: Request, one: Attempt, other: Attempt) {
  require is_faithful(org, request, one) and is_faithful(org, request, other)
  require one.approver().id == other.approver().id and one.ending == :signs

  claim other.ending == :signs

  at = min(one.stops.size, other.stops.size) - 1
  prove every depth in 0..=at { one.stops[depth] == other.stops[depth] } by {
    same_stop(org, request, one.stops, other.stops, depth)
  }

  prove if at + 1 < one.stops.size { is_handed_on(org, request, one.stops[at], one.stops[at + 1]) }
  prove if at + 1 < other.stops.size {
    is_handed_on(org, request, other.stops[at], other.stops[at + 1])
  }
}

proof fn same_stop(org: Org, request: Request, one: [Stop], other: [Stop], at: Int) {
  require 0 <= at < min(one.size, other.size) and one[0].person.id == other[0].person.id
  require is_chain(org, request, one) and is_chain(org, request, other)

  claim one[at] == other[at]

  if at > 0 { same_stop(org, request, one, other, at - 1) }
}
