import ./helpers { hand_to, ingrid, lee, march, mia, small_org, wen }
import ./model { Day, Desk, Seat }
import ./org { Details }
import ./sample

fn sample_chart(id: Id, day: Int) -> Chart {
  org = sample.company(march(1))
  chart_around(org, org.person(id), march(day))
}

fn places(chart: Chart) -> List<Text> {
  chart.cards.map(card => "{card.person.name} {card.x},{card.y}")
}

fn ties(chart: Chart, line: Line) -> List<Text> {
  chart.links
    .filter(link => link.line == line)
    .map(link => "{chart.cards[link.from].person.name} > {chart.cards[link.to].person.name}")
}

fn expect_no_overlap(chart: Chart) {
  for at, card in chart.cards {
    expect chart.cards[..at].all(
      other => (card.x - other.x).abs() > card_width or (card.y - other.y).abs() > card_height
    )
  }
}

test "managers are above, reports below, leads to the left and stand-ins beside their owners" {
  expect places(sample_chart(sample.requester, 1)) == [
    "Sam Okafor 0,0", "Priya Raman 0,-100", "Marcus Bell 0,-200", "Helena Voss 0,-300",
    "Jonas Berg -112,100", "Amara Diallo 112,100", "Noor Haddad -224,0",
    "Tomás Reyes 224,-100", "Wen Zhao 448,-100", "Wen Zhao 224,-200", "Ingrid Solberg 224,-300",
  ]
}

test "only the handoffs of the day are drawn as handoffs" {
  chart = sample_chart(sample.requester, 10)
  expect ties(chart, :handoff) == ["Priya Raman > Wen Zhao"]
  expect ties(chart, :circle) == ["Wen Zhao > Priya Raman"]
  expect ties(chart, :reserve) == ["Marcus Bell > Wen Zhao", "Helena Voss > Ingrid Solberg"]
  expect ties(chart, :dotted) == ["Sam Okafor > Noor Haddad"]
}

test "no two cards overlap, around anyone on any day" {
  for id in 0..12 {
    for day in 1..=22 { expect_no_overlap(sample_chart(id, day)) }
  }
}

test "a large team wraps into rows" {
  var org = small_org()
  for id in 7..13 {
    org.apply(id, :hire(Details { name: "New", title: "", manager: mia, limit: 0 }))
  }

  chart = chart_around(org, org.person(mia), march(1))
  expect_no_overlap(chart)
  expect chart.cards.count(card => card.part == :report) == 9
  expect places(chart).last() == "New 0,300"
}

test "a stand-in's own chart shows whom they're covering for that day" {
  expect ties(sample_chart(wen, 1), :handoff) == ["Tomás Reyes > Wen Zhao"]
  expect ties(sample_chart(wen, 4), :handoff).is_empty()
}

test "a next stand-in has the borrowed limit, and goes once the handoff has ended" {
  var org = small_org()
  org.apply(mia, :handoff(none, hand_to(lee, 5, 9)))
  limits = [4, 9, 10].map(
    day => chart_around(org, org.person(mia), march(day)).cards
      .filter(card => card.part is :reserve(_))
      .map(card => card.limit.units / 100)
  )
  expect limits == [[1_000], [1_000], []]

  // Mia is in, so Lee isn't covering for her.
  expect ties(chart_around(org, org.person(lee), march(7)), :handoff).is_empty()
}

test "a stand-in's own chart shows the cap on what they're covering" {
  covered = sample_chart(ingrid, 20).cards.filter(card => card.part is :covered(_))
  expect covered.map(card => "{card.person.name} {card.limit}") == ["Helena Voss 30000.00"]
}

test "each card that has a handoff's dates has the most that it allows" (
  desks: [Desk; 5],
  center: Seat,
  day: Day,
) {
  org = model.org_of(desks)
  chart = chart_around(org, org.person(center), march(day))
  for link in chart.links.filter(it => it.line is :handoff | :reserve) {
    (from, to) = (chart.cards[link.from], chart.cards[link.to])
    owner = desks[from.person.id]
    var cents: Int =
      min(min(owner.limit, desks[to.person.id].limit), owner.cover.cap else owner.limit)
    if from.part is :stand_in(_) { cents = min(cents, from.limit.units) }
    dated = if from.part is :covered(_) { from } else { to }
    expect dated.limit.units == cents
  }
}
