import ./helpers { ann, away, bo, cleo, dev, hand_to, lee, march, mia, small_org }

// Each person in `covers` is away for all of March, and has that handoff.
fn org_with(covers: [(Id, Handoff)]) -> Org {
  var org = small_org()
  for (id, handoff) in covers {
    org.apply(id, :absence(none, away(1, 31)))
    org.apply(id, :handoff(none, handoff))
  }

  org
}

fn ann_asks_mia(org: Org, amount: Amount = 100, day: Int = 7) -> Text {
  summary(ask(org, Request { requester: ann, amount, day: march(day) }, mia))
}

fn summary(attempt: Attempt) -> Text {
  stops = attempt.stops.map(stop => "{stop.person.name} {stop.limit.units / 100}")
  "{stops.join(", ")}: {attempt.ending.name}"
}

test "someone who is in signs up to their limit, to the cent" {
  expect ann_asks_mia(small_org(), amount: 1_000) == "Mia 1000: signs"
  expect ann_asks_mia(small_org(), amount: 1_000.01) == "Mia 1000: over_limit"
}

test "a handoff applies only between its dates" {
  org = org_with([(mia, hand_to(bo, 5, 9))])
  expect ann_asks_mia(org, day: each(5, 9)) == "Mia 1000, Bo 500: signs"
  expect ann_asks_mia(org, day: each(4, 10)) == "Mia 1000: uncovered"
}

test "a handoff isn't used while its owner is in" {
  var org = small_org()
  org.apply(mia, :handoff(none, hand_to(bo, 5, 9)))
  expect ann_asks_mia(org) == "Mia 1000: signs"
}

test "a handoff raises neither the approver's limit nor the stand-in's" {
  expect ann_asks_mia(org_with([(mia, hand_to(lee, 5, 9))]), amount: 1_001)
    == "Mia 1000, Lee 1000: over_limit"
  expect ann_asks_mia(org_with([(mia, hand_to(bo, 5, 9, cap: 9_000))]), amount: 501)
    == "Mia 1000, Bo 500: over_limit"
}

test "a cap binds the stand-in's own stand-in too" {
  org = org_with([(mia, hand_to(lee, 5, 9, cap: 200)), (lee, hand_to(cleo, 5, 9))])
  expect ann_asks_mia(org, amount: 201) == "Mia 1000, Lee 200, Cleo 200: over_limit"
}

test "a requester neither signs as a stand-in, nor passes the request to a stand-in of their own" {
  to_ann = (mia, hand_to(ann, 5, 9))
  expect ann_asks_mia(org_with([to_ann])) == "Mia 1000, Ann 900: own_request"
  expect ann_asks_mia(org_with([to_ann, (ann, hand_to(lee, 5, 9))]))
    == "Mia 1000, Ann 900: own_request"
}

test "a circle is noticed, whether or not the approver is part of it" {
  to_lee = (mia, hand_to(lee, 5, 9))
  expect ann_asks_mia(org_with([to_lee, (lee, hand_to(mia, 5, 9))])) == "Mia 1000, Lee 1000: circle"
  org = org_with([to_lee, (lee, hand_to(bo, 5, 9)), (bo, hand_to(each(mia, lee), 5, 9))])
  expect ann_asks_mia(org) == "Mia 1000, Lee 1000, Bo 500: circle"
}

test "a report's desk ends the line, at any depth, in or away, and whatever their limit" {
  to_bo = (cleo, hand_to(bo, 5, 9))
  org = each(
    org_with([to_bo]),
    org_with([to_bo, (bo, hand_to(dev, 5, 9))]),
    org_with([to_bo, (bo, hand_to(cleo, 5, 9))]),
    org_with([to_bo, (bo, hand_to(lee, 20, 21))]),
  )
  request = Request { requester: each(mia, dev), amount: each(500, 501), day: march(7) }
  expect summary(ask(org, request, cleo)) == "Cleo 50000, Bo 500: requesters_report"
}
