// Arranges a chart around one person. Managers go above, reports below, project leads to the left,
// and stand-ins beside whoever they stand in for. Someone who has two parts to play gets two cards,
// which keeps the lines from crossing.
import time { Date }
import ./attempts { Request, ask, handed_on }
import ./org { Org }
import ./people { Id, Limit, Person, Span }

pub const card_width = 184
pub const card_height = 68
pub const column_width = 224
pub const row_height = 100

// This is even, so that the line to a second row of reports runs between two cards of the first.
const reports_in_a_row = 4

pub type Part =
  | center
  | manager
  | report
  | lead(project: Text)
  | member(project: Text)
  | covered(Span)  // The person in the center is standing in for them.
  | stand_in(Span)
  | reserve(Span)  // They're someone's next stand-in, but aren't acting on this day.

// x and y are of the card's middle. `approver` and `depth` mean what they do in a trail's steps.
pub data Card {
  person: Person,
  part: Part,
  x: Int,
  y: Int,
  limit: Limit,
  approver: Id,
  depth: Int = 0,
}

pub type Line = reporting | dotted | handoff | reserve | circle

// A link runs between two positions in `cards`, in the direction that a request would go.
pub data Link { from: Size, to: Size, line: Line }

// The first card is the center.
pub data Chart { cards: List<Card>, links: List<Link> = [] }

pub fn chart_around(org: Org, center: Person, day: Date) -> Chart {
  var chart = Chart { cards: [own_card(center, :center, 0, 0)] }
  chart.add_managers(org, center)
  chart.add_below(org, center)
  chart.add_beside(org, center, day)
  for at in 0..chart.cards.size {
    match chart.cards[at].part {
      :center | :manager => chart.add_stand_ins(org, at, day, column_width)
      :lead(_) => chart.add_stand_ins(org, at, day, -column_width)
      else => {}
    }
  }

  chart
}

fn own_card(person: Person, part: Part, x: Int, y: Int) -> Card {
  Card { person, part, x, y, limit: person.limit, approver: person.id }
}

fn Chart.place(edit self, take card: Card) -> Size {
  @cards.push(card)
  @cards.size - 1
}

fn Chart.add_managers(edit self, org: Org, center: Person) {
  var below: Size = 0
  for id in org.managers_of(center.id) {
    above = @place(own_card(org.person(id), :manager, 0, @cards[below].y - row_height))
    @links.push(Link { from: below, to: above, line: :reporting })
    below = above
  }
}

fn Chart.add_below(edit self, org: Org, center: Person) {
  var below = org.reports_of(center.id).map(person => (person, Part.report))
  for person in org.people {
    for line in person.dotted_lines {
      if line.lead == center.id { below.push((person, :member(line.project))) }
    }
  }

  for at, (person, part) in below {
    (row, column) = (at / reports_in_a_row, at % reports_in_a_row)
    row_size = min(reports_in_a_row, below.size - row * reports_in_a_row)
    x = (2 * column - (row_size - 1)) * column_width / 2
    from = @place(own_card(person, part, x, (row + 1) * row_height))
    @links.push(Link { from, to: 0, line: if part == :report { :reporting } else { :dotted } })
  }
}

fn Chart.add_beside(edit self, org: Org, center: Person, day: Date) {
  var y = 0
  for line in center.dotted_lines {
    to = @place(own_card(org.person(line.lead), :lead(line.project), -column_width, y))
    @links.push(Link { from: 0, to, line: :dotted })
    y -= row_height
  }

  if center.is_away(day) { return }
  for person in org.people {
    handoff = person.handoff_on(day) else continue
    if handoff.stand_in != center.id or not person.is_away(day) { continue }
    card = own_card(person, :covered(handoff.days), -column_width, y)
    from = @place(Card { ..card, limit: handed_on(person.limit, handoff, center) })
    @links.push(Link { from, to: 0, line: :handoff })
    y -= row_height
  }
}

fn Chart.add_stand_ins(edit self, org: Org, at: Size, day: Date, stride: Int) {
  owner = copy @cards[at]

  // A stranger's request follows the stand-ins to their end, since none of them is its requester,
  // or is below its requester.
  attempt = ask(org, Request { requester: stranger_to(org), amount: 1, day }, owner.person.id)
  var placed: List<Size> = [at]
  for depth in 1..attempt.stops.size {
    handoff = attempt.stops[depth - 1].person.handoff_on(day) else panic("it was handed on")
    stop = attempt.stops[depth]
    x = owner.x + depth * stride
    placed.push(@place(Card {
      ..owner,
      person: stop.person,
      part: :stand_in(handoff.days),
      limit: stop.limit,
      x,
      depth,
    }))

    @links.push(Link { from: placed[depth - 1], to: placed[depth], line: :handoff })
  }

  if attempt.ending == :circle {
    back = attempt.last().person.handoff_on(day)?.stand_in
    depth = attempt.stops.find_where(stop => stop.person.id == back) else panic("it's a circle")
    @links.push(Link { from: placed[placed.size - 1], to: placed[depth], line: :circle })
  }

  if placed.size == 1 and owner.part is not :lead(_) { @add_reserve(org, at, day, stride) }
}

// An id that nobody in the chart has. It isn't for someone new, who gets `company.new_id()`.
fn stranger_to(org: Org) -> Id {
  claim org.find(result) is none

  var id = 1
  while org.find(id) is not none { id += 1 }
  id
}

fn Chart.add_reserve(edit self, org: Org, at: Size, day: Date, stride: Int) {
  owner = copy @cards[at]
  handoff =
    owner.person.handoffs.filter(it => it.days.last >= day).min_by(it => it.days.first) else return
  person = org.person(handoff.stand_in)
  limit = handed_on(owner.limit, handoff, person)
  to = @place(Card {
    ..owner,
    person,
    part: :reserve(handoff.days),
    limit,
    x: owner.x + stride,
    depth: 1,
  })

  @links.push(Link { from: at, to, line: :reserve })
}
