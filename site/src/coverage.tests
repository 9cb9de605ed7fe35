import ./attempts { Amount }
import ./helpers { ann, away, bo, cleo, dev, hand_to, march, mia, small_org }
import ./sample

test "a page has four whole weeks, before today as well as after" {
  wednesday = march(3)
  expect page_with(march(each(1, 28)), wednesday) == march(1).through(march(28))
  expect page_with(march(29), wednesday).first() == march(29)
  expect page_with(march(7), march(10)).last() == march(7)
}

test "every day is on its page, even at the ends of time" (day: Date) {
  expect page_with(day, march(3)).has(day)
}

test "the next chance is the one that trying every day finds" {
  org = sample.company(march(3))
  amount: Amount = each(100, 2_400, 28_000, 60_000, 200_000)
  for person in org.people {
    for start in 1..=25 {
      request = Request { requester: person.id, amount, day: march(start) }
      later = march(start + 1).through(march(31))
      expect next_chance(org, request)
        == later.first_where(day => signer_on(org, request, day) is not none)
    }
  }
}

test "the next chance may be the start of a handoff, in the middle of an absence" {
  var org = small_org()
  for id in [mia, dev, cleo] { org.apply(id, :absence(none, away(1, 20))) }
  org.apply(mia, :handoff(none, hand_to(bo, 10, 12, cap: 200)))
  request = Request { requester: ann, amount: 200, day: march(2) }
  expect next_chance(org, request) == march(10)
  expect next_chance(org, Request { ..request, amount: 200.01 }) == march(21)
  expect next_chance(org, Request { ..request, day: march(12) }) == march(21)
}
