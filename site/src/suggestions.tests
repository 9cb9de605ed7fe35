import ./attempts { Amount }
import ./helpers { ann, away, bo, cleo, dev, hand_to, lee, march, mia, small_org }
import ./model { Desk, Question, Rota }

// Ann's managers are all away from the 1st to the 5th.
fn deserted() -> Org {
  var org = small_org()
  for id in [mia, dev, cleo] { org.apply(id, :absence(none, away(1, 5))) }
  org
}

// Whose handoff is suggested, and what it is.
fn suggested(org: Org, requester: Id, amount: Amount) -> (Id, Handoff)? {
  found = try suggest(org, Request { requester, amount, day: march(3) }, org.people)
  (found.owner.id, found.handoff)
}

fn offer(stand_in: Id, owner: Id, first: Int = 1, last: Int = 5) -> (Id, Handoff) {
  (owner, hand_to(stand_in, first, last))
}

test "the lowest limit that covers the amount is suggested, unless it's the requester's" {
  expect suggested(deserted(), ann, 500) == offer(bo, mia)
  expect suggested(deserted(), ann, 500.01) == offer(lee, mia)
  expect suggested(deserted(), ann, 3_000.01) is none
}

test "the requester's reports aren't suggested, at any depth" {
  var staff = deserted().people
  staff.push(Person { id: 7, name: "Eve", manager: cleo, limit: 20_000 })
  expect suggested(Org.of(staff), dev, 100) == offer(7, cleo)
  expect suggested(deserted(), dev, 100) is none
}

test "someone with too little to hand on is passed over, be it by a limit or by a cap" {
  var org = deserted()
  expect suggested(org, ann, 1_000) == offer(lee, mia)
  expect suggested(org, ann, 1_000.01) == offer(lee, dev)
  org.apply(mia, :handoff(none, hand_to(cleo, 1, 5, cap: 200)))
  expect suggested(org, ann, 200) == offer(bo, cleo)
  expect suggested(org, ann, 200.01) == offer(bo, dev)
}

test "nobody is given a second stand-in, and nor is the requester given one" {
  var org = deserted()
  org.apply(ann, :absence(none, away(1, 5)))
  org.apply(mia, :handoff(none, hand_to(dev, 1, 5)))
  org.apply(dev, :handoff(none, hand_to(each(mia, ann), 1, 5)))
  expect suggested(org, ann, 100) == offer(bo, cleo)
}

test "a tie goes to whoever is listed first" {
  org = Org.of(deserted().people + [Person { id: 7, name: "Eve", limit: 500 }])
  request = Request { requester: ann, amount: 100, day: march(3) }
  expect suggest(org, request, org.people)?.handoff.stand_in == bo
  expect suggest(org, request, org.people.reversed())?.handoff.stand_in == 7
}

test "the dates stop at other handoffs, and a day off isn't given a later absence's" {
  var org = deserted()
  org.apply(mia, :handoff(none, hand_to(lee, 1, 1)))
  org.apply(mia, :handoff(none, hand_to(lee, 5, 9)))
  expect suggested(org, ann, 100) == offer(bo, mia, first: 2, last: 4)

  var staff = deserted().people
  staff[2] = Person { ..staff[2], days_off: [:wednesday], absences: [away(4, 5)] }
  expect suggested(Org.of(staff), ann, 100) == offer(bo, mia, first: 3, last: 3)
}

test "the suggestion is the one that trying every handoff finds, and saving it gets a signature" (
  desks: [Desk; 5],
  rota: Rota,
) {
  org = model.org_of(desks, rota: rota)
  for question in model.all_questions() {
    found = suggest(org, question.request(), org.people)
    expect found.map(it => (it.owner.id, it.handoff.stand_in))
      == model.suggestion(desks, question, rota)

    Suggestion { owner, handoff } = found else continue
    var after = copy org
    after.apply(owner.id, :handoff(none, handoff))
    expect route(after, question.request()).signer() == handoff.stand_in
  }
}
