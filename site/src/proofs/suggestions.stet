// Why a suggested handoff can be saved, and is then what gets the request signed.
part of suggestions

// This does what the slip's button and the form's Save do. It's only here to be proved.
pub fn saving_gets_it_signed(org: Org, request: Request, listed: [Person]) -> Bool {
  require org.has(request.requester)
  proved require is_permutation(listed, org.people)

  claim succeeds and result

  Suggestion { owner, handoff } = suggest(org, request, listed) else return true
  prove org.people.has(owner) and org.has(handoff.stand_in)
  prove may_stand_in(org, request, org.person(handoff.stand_in))
  prove owner.is_away(request.day) and owner.handoff_on(request.day) is none
  wanted = with_handoff(org.people, owner.id, handoff)
  proof stays_sound(org.people, owner, handoff, wanted)

  proof adds_it(org.people, owner, handoff, wanted)
  var after = copy org
  after.apply(owner.id, :handoff(none, handoff))
  proof adds_only_cover(org, after, request.day, owner, handoff)
  (was, now) = (route(org, request), route(after, request))
  proof stand_in_signs(org, after, request, owner.id, handoff)
  was.signer() is none and now.signer() == handoff.stand_in
}

fn with_handoff(people: [Person], owner: Id, handoff: Handoff) -> List<Person> {
  claim is_added(people, owner, handoff, result)

  people.map(it => if it.id == owner {
    Person { ..it, handoffs: it.handoffs + [handoff] }
  } else {
    it
  })
}

spec fn is_added(before: [Person], owner: Id, handoff: Handoff, after: [Person]) -> Bool {
  after.size == before.size and every at, was in before {
    now = after[at]
    if was.id == owner {
      now == Person { ..was, handoffs: now.handoffs } and now.handoffs == was.handoffs + [handoff]
    } else {
      now == was
    }
  }
}

proof fn adds_it(before: [Person], owner: Person, handoff: Handoff, after: [Person]) {
  require before.has(owner)

  claim is_carried_out(before, owner.id, :handoff(none, handoff), after)
    == is_added(before, owner.id, handoff, after)

  nothing: Handoff? = none
  prove every was in before { was.handoffs.filter(item => nothing != item) == was.handoffs }
}

proof fn stays_sound(before: [Person], owner: Person, handoff: Handoff, after: [Person]) {
  require is_sound(before) and before.has(owner) and is_added(before, owner.id, handoff, after)
  require handoff.stand_in != owner.id and any person in before { person.id == handoff.stand_in }
  require every other in owner.handoffs { not handoff.days.overlaps(other.days) }

  claim is_sound(after)

  prove every at, now in after { names_only(after, now) } by {
    prove names_only(before, before[at])
  }

  prove every at, now in after { above(after, now.id, after.size) is none } by {
    same_above(before, after, before[at].id, after.size)
  }
}

proof fn same_above(before: [Person], after: [Person], id: Id, levels: Int) {
  require after.size == before.size
  require every at, was in before { after[at].id == was.id and after[at].manager == was.manager }

  claim above(after, id, levels) == above(before, id, levels)

  if levels > 0 and before.first_where(it => it.id == id)?.manager is some(manager) {
    same_above(before, after, manager, levels - 1)
  }
}

// All that a search on this day can tell apart in the two charts is the owner's new handoff.
spec fn differ_by(before: Org, after: Org, day: Date, owner: Id, handoff: Handoff) -> Bool {
  every id: Id {
    is_alike(before.find(id), after.find(id), day, owner, handoff)
  }
}

spec fn is_alike(before: Person?, after: Person?, day: Date, owner: Id, handoff: Handoff) -> Bool {
  was = before else return after is none
  now = after else return false

  now.manager == was.manager
    and now.limit == was.limit
    and now.dotted_lines == was.dotted_lines
    and now.is_away(day) == was.is_away(day)
    and if was.id == owner {
      was.handoff_on(day) is none and now.handoff_on(day) == handoff
    } else {
      now.handoff_on(day) == was.handoff_on(day)
    }
}

proof fn adds_only_cover(before: Org, after: Org, day: Date, owner: Person, handoff: Handoff) {
  require is_added(before.people, owner.id, handoff, after.people) and before.people.has(owner)
  require owner.handoff_on(day) is none and handoff.days.has(day)

  claim differ_by(before, after, day, owner.id, handoff)

  prove every id: Id {
    is_alike(before.find(id), after.find(id), day, owner.id, handoff)
  }
}

spec fn have_same_managers(before: Org, after: Org) -> Bool {
  every id: Id {
    after.has(id) == before.has(id) and after.find(id)?.manager == before.find(id)?.manager
  }
}

proof fn same_managers(before: Org, after: Org, id: Id) {
  require have_same_managers(before, after) and before.has(id)

  claim after.managers_of(id) == before.managers_of(id)

  (was, now) = (before.managers_of(id), after.managers_of(id))
  prove every at in 0..=max(was.size, now.size) { now.get(at) == was.get(at) } by {
    same_manager(before, after, id, at)
  }
}

proof fn same_manager(before: Org, after: Org, id: Id, at: Int) {
  require have_same_managers(before, after) and before.has(id) and at >= 0

  claim after.managers_of(id).get(at) == before.managers_of(id).get(at)

  if at > 0 { same_manager(before, after, id, at - 1) }
}

proof fn stand_in_signs(before: Org, after: Org, request: Request, owner: Id, handoff: Handoff) {
  require before.has(request.requester) and after.schedule == before.schedule
  require is_covered(before, after, request, owner, handoff)
  require route(before, request).signer() is none
  require any attempt in route(before, request).attempts {
    is_gap(request, attempt) and attempt.last().person.id == owner
  }

  claim route(after, request).signer() == handoff.stand_in

  // A handoff moves no reporting line, so the same people are asked and passed over.
  same_managers(before, after, request.requester)
  prove every id: Id {
    after.is_below(id, request.requester) == before.is_below(id, request.requester)
  } by {
    if before.has(id) { same_managers(before, after, id) }
  }

  prove project_lead(after, request) == project_lead(before, request)
  prove approvers(after, request) == approvers(before, request)
  (was, now) = (route(before, request).attempts, route(after, request).attempts)
  prove every at in 0..now.size { follows(request, owner, handoff, was[at], now[at]) } by {
    same_until_cover(before, after, request, owner, handoff, was[at], now[at])
  }
}

spec fn is_covered(before: Org, after: Org, request: Request, owner: Id, handoff: Handoff) -> Bool {
  differ_by(before, after, request.day, owner, handoff)
    and handoff.cap is none
    and before.find(handoff.stand_in) is some(stand_in)
    and may_stand_in(before, request, stand_in)
}

// An attempt that failed now succeeds if it ended at the gap, and only through the stand-in.
spec fn follows(request: Request, owner: Id, handoff: Handoff, was: Attempt, now: Attempt) -> Bool {
  (if is_gap(request, was) and was.last().person.id == owner { now.ending == :signs })
    and (if now.ending == :signs { now.last().person.id == handoff.stand_in })
}

proof fn same_until_cover(
  before: Org,
  after: Org,
  request: Request,
  owner: Id,
  handoff: Handoff,
  was: Attempt,
  now: Attempt,
) {
  require is_covered(before, after, request, owner, handoff)
  require every id: Id {
    after.is_below(id, request.requester) == before.is_below(id, request.requester)
  }

  require is_faithful(before, request, was) and is_faithful(after, request, now)
  require was.approver().id == now.approver().id and was.ending != :signs

  claim follows(request, owner, handoff, was, now)

  at = min(was.stops.size, now.stops.size) - 1
  prove every depth in 0..=at { is_same_desk(was.stops[depth], now.stops[depth]) } by {
    same_desk(before, after, request, owner, handoff, was.stops, now.stops, depth)
  }

  prove is_alike(was.stops[at].person, now.stops[at].person, request.day, owner, handoff)
  prove if at + 1 < was.stops.size {
    is_handed_on(before, request, was.stops[at], was.stops[at + 1])
  }

  prove if at + 1 < now.stops.size {
    is_handed_on(after, request, now.stops[at], now.stops[at + 1])
  }

  prove every stop in now.stops {
    if stop.person.id == handoff.stand_in {
      not stop.person.is_away(request.day) and request.amount <= stop.person.limit
    }
  }

  prove every depth in 0..now.stops.size - 1 { now.stops[depth].person.is_away(request.day) }
}

spec fn is_same_desk(was: Stop, now: Stop) -> Bool {
  now.person.id == was.person.id and now.limit == was.limit
}

proof fn same_desk(
  before: Org,
  after: Org,
  request: Request,
  owner: Id,
  handoff: Handoff,
  was: [Stop],
  now: [Stop],
  at: Int,
) {
  require differ_by(before, after, request.day, owner, handoff)
  require 0 <= at < min(was.size, now.size) and was[0].person.id == now[0].person.id
  require is_chain(before, request, was) and is_chain(after, request, now)

  claim is_same_desk(was[at], now[at])

  if at > 0 {
    same_desk(before, after, request, owner, handoff, was, now, at - 1)
    prove is_alike(was[at - 1].person, now[at - 1].person, request.day, owner, handoff)
  }
}
