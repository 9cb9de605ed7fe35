// The whole chart would be too small to read on a phone, so there it opens close up. This works out
// what to show. Sizes are in the layout's units, apart from the canvas's, which are in pixels.
import extra/zoomable/zoom { Zoom }
import ./drawing { Frame, extent, step_at }
import ./layout { Card, Chart, card_height, card_width, row_height }
import ./people { Id }
import ./steps { Step }

// The zoom buttons cover this many pixels at the canvas's foot.
const buttons_height = 44

// A request usually goes first to the manager, who's a row above the center, and then to their
// stand-in, who's a column to the right. This point is about halfway between those two.
const usual_x = 110
const usual_y = -row_height

// At six units to five pixels, a card is 153 pixels wide, and its name can still be read.
fn usual_width(canvas: Canvas) -> Int { canvas.width * 6 / 5 }

// The room that a phone has for the chart.
pub data Canvas { width: Pixels, height: Pixels }
pub type Pixels = Int where it > buttons_height

// The point to put in the middle of the canvas, and how much of the frame's width to show.
data Aim { x: Int, y: Int, width: Int }

// The signer's card, and with it the center if that's someone whom the reader has asked to see.
pub fn cards_to_show(chart: Chart, steps: [Step], requester: Id) -> List<Card> {
  signer = chart.cards.first_where(card => step_at(card, steps)?.outcome == :signs) else return []
  if chart.cards[0].person.id == requester { [signer] } else { [signer, chart.cards[0]] }
}

pub fn zoom_to(wanted: [Card], whole: Frame, canvas: Canvas) -> Zoom {
  aim = aim_at(wanted, canvas)
  Zoom(
    scale: F64(canvas.width) / F64(aim.width) / fit(whole, canvas),
    x: F64(aim.x - whole.left) / F64(whole.width),
    y: F64(aim.y - whole.top) / F64(whole.height),
  )
}

// How many pixels each of the layout's units has when the whole frame is in the canvas.
pub fn fit(whole: Frame, canvas: Canvas) -> F64 {
  min(F64(canvas.width) / F64(whole.width), F64(canvas.height) / F64(whole.height))
}

// This leaves the usual aim, and draws back, only as far as it has to for the cards to be in sight.
fn aim_at(wanted: [Card], canvas: Canvas) -> Aim {
  usual = Aim { x: usual_x, y: usual_y, width: usual_width(canvas) }
  if wanted.is_empty() { return usual }

  (left, across) = extent(wanted.map(card => card.x), card_width, 0)
  (top, down) = extent(wanted.map(card => card.y), card_height, 0)
  clear = canvas.height - buttons_height
  width = max(usual.width, max(across, (down * canvas.width).ceil_div(clear)))

  // These reach from the aim up to the canvas's top, and down to its buttons.
  above = canvas.height * width / (2 * canvas.width)
  below = clear * width / canvas.width - above
  Aim {
    x: usual.x.clamp(left + across - width.ceil_div(2), left + width / 2),
    y: usual.y.clamp(top + down - below, top + above),
    width,
  }
}
