import test_tabs { BrowserTab, css, open_tab, wait }
import ./helpers { away, hand_to }
import ./org { Org }
import ./page_helpers { ask_as, center_on, open_at, store_request }
import ./people { Person }
import ./sample { Story }

with test_tabs

fn taken(tab: BrowserTab, line: Str) -> Int { tab.count(css(".lines .taken.{line}")) }

test "the cards that the request reaches are numbered, and show the limit that applies" {
  tab = open_tab("/")
  expect tab.texts(css(".reached b")) == ["Priya Raman", "Tomás Reyes", "Wen Zhao"]
  expect tab.texts(css(".reached .step-number")) == ["1", "2", "3"]
  expect tab.texts(css(".reached .limit")) == ["$5,000", "$3,000", "$3,000"]
  expect tab.texts(css(".reached .part")) == ["Manager", "Feb 27 – Mar 5", "Feb 28 – Mar 3"]
  expect tab.texts(css(".person.away b")) == ["Priya Raman", "Tomás Reyes"]
  expect tab.texts(css(".signer b")) == ["Wen Zhao"]
}

test "only the lines that the request runs along are inked" {
  tab = open_tab("/")
  lines = ["reporting", "dotted", "handoff", "circle"]
  expect lines.map(line => taken(tab, line)) == [1, 0, 2, 0]
  expect tab.attribute(css(".lines .taken.reporting"), "d") == "M0 -34 v-16 H0 V-66"
  tab.click("Stand-ins in a circle")
  expect lines.map(line => taken(tab, line)) == [2, 0, 1, 1]
  expect tab.attribute(css(".lines .taken.handoff"), "d") == "M92 -100 H112 V-100 H126"
  expect tab.attribute(css(".lines .circle"), "d") == "M132 -84 H112 V-84 H98"
  tab.click("A dotted line")
  expect lines.map(line => taken(tab, line)) == [0, 1, 0, 0]
}

test "browsing moves the center, and leaves the request alone" {
  tab = open_tab("/")
  tab.click(css(".person b", text: "Noor Haddad"))
  expect tab.is_visible("Around Noor Haddad on Mar 1")
  expect tab.count(css(".part", text: "On Lighthouse")) == 2
  expect tab.is_visible("for Sam Okafor")
  tab.type("Find someone", "controller")
  tab.press("enter")
  expect tab.texts(css(".person[aria-current=true] b")) == ["Grace Kim"]
  tab.click(css(".trail .who", text: "Priya Raman"))
  expect tab.is_visible("Around Priya Raman on Mar 1")
  tab.click("Back to Sam Okafor")
  expect tab.is_visible("Around Sam Okafor on Mar 1")
}

test "a line meets the two cards that it joins" {
  tab = open_tab("/")
  line = tab.bounding_box(css(".lines .taken.reporting"))
  sam = tab.bounding_box(css(".person[aria-current=true]"))
  priya = tab.bounding_boxes(css(".reached"))[0]
  expect (line.x + line.width / 2.0 - sam.x - sam.width / 2.0).abs() < 1.0
  expect (line.y + line.height - sam.y).abs() < 3.0
  expect (line.y - priya.y - priya.height).abs() < 3.0
}

fn is_in_sight(tab: BrowserTab, card: Str) -> Bool {
  wait(1s)
  (inner, outer) = (tab.bounding_box(css(card)), tab.bounding_box(css(".canvas")))
  outer.x <= inner.x
    and inner.x + inner.width <= outer.x + outer.width
    and outer.y <= inner.y
    and inner.y + inner.height <= outer.y + outer.height
}

test "on a phone, the signer's card is in sight and large enough to read" {
  set_time_limit(120s)
  tab = open_at((each(320, 390, 639), 740))
  expect is_in_sight(tab, ".signer") and tab.bounding_box(css(".signer")).width > 140.0
  for story in Story.all.filter(it => it != :gap) {
    tab.click(story.label)
    expect is_in_sight(tab, ".signer")
  }

  // Helena is at the top, and Ingrid stands in for her.
  tab.type("Amount", "28000")
  tab.type("Date", "2027-03-22")
  expect is_in_sight(tab, ".signer")
}

test "on a phone, someone who's put in the center stays in sight with the signer" {
  set_time_limit(120s)
  tab = open_at((390, 740))
  center_on(tab, each("Priya", "Jonas"))
  expect is_in_sight(tab, ".signer") and is_in_sight(tab, ".person[aria-current=true]")
}

// This leaves the chart just below the masthead, as a link to it does.
fn scroll_to_chart(tab: BrowserTab) {
  tab.scroll_by(css(".masthead"), 0.0, tab.bounding_box(css("#chart")).y - 64.0)
  wait(1s)
}

fn expect_signer_on_screen(tab: BrowserTab, size: (Int, Int)) {
  expect is_in_sight(tab, ".signer") and is_in_sight(tab, ".signer .badge.success")
  (card, masthead) = (tab.bounding_box(css(".signer")), tab.bounding_box(css(".masthead")))
  expect masthead.y + masthead.height <= tab.bounding_box(css(".signer .badge.success")).y
  expect card.y + card.height <= F64(size.1) and card.width > 140.0
}

test "whichever way a phone is held or turned, Jonas's chart opens on Sam" {
  set_time_limit(120s)
  (first, second) =
    each(((844, 390), (390, 844)), ((390, 844), (844, 390)), ((740, 360), (360, 740)))
  tab = open_at(first)
  ask_as(tab, "Jonas", 1)
  scroll_to_chart(tab)
  expect tab.texts(css(".signer b")) == ["Sam Okafor"]
  expect_signer_on_screen(tab, first)
  for size in [second, first] {
    tab.resize(size.0, size.1)
    expect_signer_on_screen(tab, size)
  }
}

// The requester has `levels` managers, and the one at `signer` has the limit to sign. If that one
// has stand-ins, the last of them signs.
table Shape     | levels: Int | signer: Int | stand_ins: Int | reports: Int | name: Str {
  signer_below  | 12          | 1           | 0              | 0            | "Al"
  signer_above  | 12          | 12          | 0              | 0            | "Al"
  signer_beside | 2           | 1           | 20             | 0            | "Al"
  many_reports  | 1           | 1           | 0              | 150          | "Al"
  long_name     | 3           | 2           | 1              | 2            | "Maximiliana Wolfeschlegelsteinhausen-Bergerdorff de la Cruz"
}

fn org_shaped(shape: Shape) -> Org {
  var staff = List.filled_by(shape.levels + 1, id => Person {
    id,
    name: "{shape.name} {id}",
    manager: if id < shape.levels { id + 1 } else { none },
    limit: if id == shape.signer { 9_000 } else { 0 },
  })

  var holder = shape.signer
  for _ in 0..shape.stand_ins {
    staff[holder].absences.push(away(1, 1))
    staff[holder].handoffs.push(hand_to(staff.size, 1, 1))
    holder = staff.size
    staff.push(Person { id: holder, name: "Stand-in", limit: 9_000 })
  }

  for _ in 0..shape.reports {
    staff.push(Person { id: staff.size, name: "Report", manager: 0, limit: 0 })
  }

  Org.of(staff)
}

test "on any phone, either way up, any shape of chart opens with the signer on the screen" {
  set_time_limit(120s)
  shape = each(Shape.all)
  (short, long) = each((320, 568), (360, 740), (430, 932))
  tab = open_at((short, long))
  store_request(tab, org_shaped(shape), 0)
  for size in [(short, long), (long, short)] {
    tab.resize(size.0, size.1)
    tab.reload()
    scroll_to_chart(tab)
    expect_signer_on_screen(tab, size)
  }
}

test "a desktop shows the whole chart at its full width, even in a short window" {
  (width, height) = each((1024, 768), (1366, 625), (1366, 400))
  tab = open_at((width, height))
  ask_as(tab, "Jonas", 1)
  wait(1s)
  expect tab.bounding_box(css(".stage")) == tab.bounding_box(css(".canvas"))
}
