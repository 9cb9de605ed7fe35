// The geometry of a chart's frame and lines, and which of them a request runs along.
import ./layout { Card, Chart, Link, card_height, card_width, column_width }
import ./people { Id }
import ./steps { Step }

const margin = 22

// A small chart gets this much room anyway, so that the cards keep their size from person to
// person.
const least_width = 920
const least_height = 512

// Lines turn this far from a card, and an arrowhead needs this much room.
const bend = 16
const arrow = 6

pub data Frame { left: Int, top: Int, width: Int, height: Int }

pub fn frame_of(chart: Chart) -> Frame {
  (left, width) = extent(chart.cards.map(card => card.x), card_width, least_width)
  (top, height) =
    extent(chart.cards.map(card => card.y), card_height, least_height * width / least_width)
  Frame { left, top, width, height }
}

// Along one axis, where cards with these middles start and how far they reach, with a margin.
pub fn extent(middles: [Int], card_size: Int, least: Int) -> (Int, Int) {
  (some(low), some(high)) = (middles.min(), middles.max()) else panic("a chart has a center")
  size = max(least, high - low + card_size + 2 * margin)
  ((low + high - size) / 2, size)
}

pub fn path_of(chart: Chart, link: Link) -> Text {
  (from, to) = (chart.cards[link.from], chart.cards[link.to])
  if link.line == :circle {
    return if (from.x - to.x).abs() == column_width {
      straight_back(from, to)
    } else {
      back_underneath(from, to)
    }
  }

  if link.line == :reporting or from.part is :member(_) {
    upward(from, to)
  } else {
    sideways(from, to, link.line != :dotted)
  }
}

fn upward(from: Card, to: Card) -> Text {
  "M{from.x} {from.y - card_height / 2} v{-bend} H{to.x} V{to.y + card_height / 2}"
}

fn sideways(from: Card, to: Card, has_arrow: Bool) -> Text {
  side = if to.x > from.x { 1 } else { -1 }
  end = to.x - side * (card_width / 2 + if has_arrow { arrow } else { 0 })
  "M{from.x + side * card_width / 2} {from.y} H{(from.x + to.x) / 2} V{to.y} H{end}"
}

// Between neighbors, the way back fits under the way there, and crosses nothing.
fn straight_back(from: Card, to: Card) -> Text {
  sideways(Card { ..from, y: from.y + bend }, Card { ..to, y: to.y + bend }, true)
}

fn back_underneath(from: Card, to: Card) -> Text {
  inset = if to.x > from.x { card_width / 4 } else { -card_width / 4 }
  (start, end, edge) = (from.x + inset, to.x - inset, from.y + card_height / 2)
  low = edge + 2 * bend
  "M{start} {edge} C{start} {low} {end} {low} {end} {edge + arrow}"
}

// The step of the trail that happens at this card.
pub fn step_at(card: Card, steps: [Step]) -> Step? {
  if card.part is :reserve(_) { return none }
  steps.first_where(step => step.approver == card.approver and step.depth == card.depth)
}

// `line` is the requester, and then their managers. `project` is what the request is charged to.
pub data Journey { steps: List<Step>, line: List<Id>, project: Text? }

pub fn Journey.runs_along(self, chart: Chart, link: Link) -> Bool {
  (from, to) = (chart.cards[link.from], chart.cards[link.to])

  // A project's lead may be a manager too, but the request reaches them by the dotted line.
  is_to_lead = @project is not none and step_at(to, @steps)?.number == 1

  match link.line {
    :reporting => @line.has(from.person.id) and step_at(to, @steps) is not none and not is_to_lead
    :dotted => not @steps.is_empty()
      and @line.first() == from.person.id
      and @project is some(name)
      and (to.part == :lead(name) or from.part == :member(name))
    :handoff => @steps.any(step => step.approver == from.approver and step.depth == from.depth + 1)
    :circle => step_at(from, @steps)?.outcome == :circle
    :reserve => false
  }
}
