import ./attempts { Amount }
import ./helpers { ann, away, bo, cleo, dev, hand_to, holiday, march, mia, small_org }
import ./model { Desk, Rota }
import ./sample

test "a page has four whole weeks, before today as well as after" {
  wednesday = march(3)
  expect page_with(march(each(1, 28)), wednesday) == march(1).through(march(28))
  expect page_with(march(29), wednesday).first() == march(29)
  expect page_with(march(7), march(10)).last() == march(7)
}

test "every day is on its page, even at the ends of time" (day: Date) {
  expect page_with(day, march(3)).has(day)
}

test "the next chance is the one that trying every day finds" {
  org = sample.company(march(3))
  amount: Amount = each(100, 2_400, 28_000, 60_000, 200_000)
  for person in org.people {
    for start in 1..=25 {
      request = Request { requester: person.id, amount, day: march(start) }
      later = march(start + 1).through(march(31))
      expect next_chance(org, request)
        == later.first_where(day => signer_on(org, request, day) is not none)
    }
  }
}

test "the next chance may be the start of a handoff, in the middle of an absence" {
  var org = small_org()
  for id in [mia, dev, cleo] { org.apply(id, :absence(none, away(1, 20))) }
  org.apply(mia, :handoff(none, hand_to(bo, 10, 12, cap: 200)))
  request = Request { requester: ann, amount: 200, day: march(2) }
  expect next_chance(org, request) == march(10)
  expect next_chance(org, Request { ..request, amount: 200.01 }) == march(21)
  expect next_chance(org, Request { ..request, day: march(12) }) == march(21)
}

test "the next chance is the one that a plain model finds" (desks: [Desk; 5]) {
  org = model.org_of(desks)
  for question in model.all_questions() {
    // Nobody is away after the third, so the fourth is as good as any later day.
    expected = [2, 3, 4].first_where(
      day => day > question.day and model.signer_on(desks, question, day) is not none
    )
    expect next_chance(org, question.request()) == expected.map(march)
  }
}

test "signers, stuck days and the next chance follow the model, whenever people work" (
  desks: [Desk; 5],
  rota: Rota,
) {
  org = model.org_of(desks, rota: rota)
  dates = march(1).through(march(model.horizon))
  for question in model.all_questions() {
    request = question.request()
    signers = dates.map(date => model.signer_on(desks, question, date.day, rota: rota))
    expect signer_on(org, request, request.day) == signers[question.day - 1]
    expect stuck_days(org, request, dates)
      == dates.filter(date => signers[date.day - 1] is none and not rota.is_closed(date.day))
    expect next_chance(org, request)
      == dates.first_where(date => date > request.day and signers[date.day - 1] is not none)
  }
}

test "the next chance is found after a holiday of centuries, and never after an endless one" {
  request = Request { requester: ann, amount: 200, day: march(2) }
  (last, expected) = each(
    ("9000-01-03", Date.parse("9000-01-08")),
    ("9999-12-28", Date.parse("9999-12-29")),
    ("9999-12-29", none),
  )
  var org = small_org(), long = holiday(2, 2)
  long.days.last = Date.parse(last) else panic("it's a date")
  org.reschedule(:week(copy org.schedule.week, [:wednesday]))
  org.reschedule(:holiday(none, long))
  expect next_chance(org, request) == expected
}

type Values = List<Bool> where it.size <= 28

test "runs give back each day's value in order, and neighbors differ" (values: Values) {
  days = List.filled_by(values.size, at => march(at + 1))
  found = runs(days, day => values[day.day - 1])
  expect found.flat_map(run => run.days.first.through(run.days.last).map(day => (day, run.value)))
    == days.map(day => (day, values[day.day - 1]))
  for at in 1..found.size { expect found[at - 1].value != found[at].value }
}
