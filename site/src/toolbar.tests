import test_tabs { css, open_tab, wait }
import time
import ./page_helpers { choose, open_chart, signature }

with test_tabs

test "a chart is built from nothing, downloaded, and opened in another browser" {
  tab = open_tab("/")
  choose(tab, "Start your own chart")
  expect tab.texts(css(".person b")) == ["You"] and signature(tab) == "Nobody can sign"
  expect tab.has_text(css(".chart .alert"), "add a manager")
  tab.click("Add a manager")
  tab.type("Name", "Rosa")
  tab.type("Spending limit", "2400")
  tab.click("Save")
  expect signature(tab) == "Rosa"
  choose(tab, "Download this chart")

  other = open_tab("/", browser: "other")
  open_chart(other, tab.downloads()[0].body)
  expect signature(other) == "Rosa"

  // A new chart works Monday to Friday, and has no holidays.
  expect other.count(css(".day.closed")) == 8
  other.type("Date", "2027-03-06")
  expect signature(other) == "Saturday"
}

test "the whole sample reads back from its file" {
  example = sample.company(time.date(Clock.now()))
  expect chart_file.parse(chart_file.write(example)) == example
}

test "a bad file is refused with a reason, and changes nothing" {
  (text, why) = each(
    (`{"people":[]}`, "at least one person"),
    (`{"people":[{"id":1,"name":"A","limit":-1}]}`, "limit"),
    (
      `{"people":[{"id":1,"name":"A","limit":1,"boss":2}]}`,
      "line 1: the name at column 41 isn't allowed here",
    ),
    (`{"people":[{"id":1,"name":"A","limit":1,"manager":1}]}`, "report to themselves"),
  )
  tab = open_tab("/")
  open_chart(tab, text.bytes)
  expect tab.has_text(css(".toast"), why) and signature(tab) == "Wen Zhao"
}

test "someone's own chart is replaced only if they agree, and Undo brings it back" {
  tab = open_tab("/")
  choose(tab, "Start your own chart")
  choose(tab, "Bring back the sample")
  tab.click("Cancel")
  expect tab.is_visible("for You") and not tab.is_visible("Try a case")
  choose(tab, "Bring back the sample")
  tab.click("Replace")
  expect tab.is_visible("for Sam Okafor") and tab.is_visible("Try a case")
  tab.click("Undo")
  expect tab.is_visible("for You")
}

test "a page that's left open overnight knows the new day" {
  tab = open_tab("/")
  wait(16h)
  tab.click("Today")
  expect tab.value("Date") == "2027-03-02"
}
