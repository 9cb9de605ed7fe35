import test_tabs { BrowserTab, css, open_tab }

with test_tabs

fn taken(tab: BrowserTab, line: Str) -> Int { tab.count(css(".lines .taken.{line}")) }

test "the cards that the request reaches are numbered, and show the limit that applies" {
  tab = open_tab("/")
  expect tab.texts(css(".reached b")) == ["Priya Raman", "Tomás Reyes", "Wen Zhao"]
  expect tab.texts(css(".reached .step-number")) == ["1", "2", "3"]
  expect tab.texts(css(".reached .limit")) == ["$5,000", "$3,000", "$3,000"]
  expect tab.texts(css(".reached .part")) == ["Manager", "Feb 27 – Mar 5", "Feb 28 – Mar 3"]
  expect tab.texts(css(".person.away b")) == ["Priya Raman", "Tomás Reyes"]
  expect tab.texts(css(".signer b")) == ["Wen Zhao"]
}

test "only the lines that the request runs along are inked" {
  tab = open_tab("/")
  lines = ["reporting", "dotted", "handoff", "circle"]
  expect lines.map(line => taken(tab, line)) == [1, 0, 2, 0]
  expect tab.attribute(css(".lines .taken.reporting"), "d") == "M0 -34 v-16 H0 V-66"
  tab.click("Stand-ins in a circle")
  expect lines.map(line => taken(tab, line)) == [2, 0, 1, 1]
  expect tab.attribute(css(".lines .taken.handoff"), "d") == "M92 -100 H112 V-100 H126"
  expect tab.attribute(css(".lines .circle"), "d") == "M132 -84 H112 V-84 H98"
  tab.click("A dotted line")
  expect lines.map(line => taken(tab, line)) == [0, 1, 0, 0]
}

test "browsing moves the center, and leaves the request alone" {
  tab = open_tab("/")
  tab.click(css(".person b", text: "Noor Haddad"))
  expect tab.is_visible("Around Noor Haddad on Mar 1")
  expect tab.count(css(".part", text: "On Lighthouse")) == 2
  expect tab.is_visible("for Sam Okafor")
  tab.type("Find someone", "controller")
  tab.press("enter")
  expect tab.texts(css(".person[aria-current=true] b")) == ["Grace Kim"]
  tab.click(css(".trail .who", text: "Priya Raman"))
  expect tab.is_visible("Around Priya Raman on Mar 1")
  tab.click("Back to Sam Okafor")
  expect tab.is_visible("Around Sam Okafor on Mar 1")
}

test "a line meets the two cards that it joins" {
  tab = open_tab("/")
  line = tab.bounding_box(css(".lines .taken.reporting"))
  sam = tab.bounding_box(css(".person[aria-current=true]"))
  priya = tab.bounding_boxes(css(".reached"))[0]
  expect (line.x + line.width / 2.0 - sam.x - sam.width / 2.0).abs() < 1.0
  expect (line.y + line.height - sam.y).abs() < 3.0
  expect (line.y - priya.y - priya.height).abs() < 3.0
}
