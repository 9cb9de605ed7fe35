import test_tabs { css, open_tab, wait }
import time
import ./helpers { march }
import ./page_helpers { add_report, chart_in, choose, open_chart, people_in, signature }

with test_tabs

test "a chart is built from nothing, downloaded, and opened in another browser" {
  tab = open_tab("/")
  choose(tab, "Start your own chart")
  expect tab.texts(css(".person b")) == ["You"] and signature(tab) == "Nobody can sign"
  expect tab.has_text(css(".chart .alert"), "add a manager")
  tab.click("Add a manager")
  tab.type("Name", "Rosa")
  tab.type("Spending limit", "2400")
  tab.click("Save")
  expect signature(tab) == "Rosa"
  choose(tab, "Download this chart")

  other = open_tab("/", browser: "other")
  open_chart(other, tab.downloads()[0].body)
  expect signature(other) == "Rosa"

  // A new chart works Monday to Friday, and has no holidays.
  expect other.count(css(".day.closed")) == 8
  other.type("Date", "2027-03-06")
  expect signature(other) == "Saturday"
}

test "the whole sample reads back from its file" {
  example = sample.company(time.date(Clock.now()))
  expect chart_file.parse(chart_file.write(example)) == example
}

test "a bad file is refused with a reason, and changes nothing" {
  (text, why) = each(
    (`{"people":[]}`, "at least one person"),
    (`{"people":[{"id":1,"name":"A","limit":-1}]}`, "limit"),
    (
      `{"people":[{"id":1,"name":"A","limit":1,"boss":2}]}`,
      "line 1: the name at column 41 isn't allowed here",
    ),
    (`{"people":[{"id":1,"name":"A","limit":1,"manager":1}]}`, "report to themselves"),
  )
  tab = open_tab("/")
  open_chart(tab, text.bytes)
  expect tab.has_text(css(".toast"), why) and signature(tab) == "Wen Zhao"
}

test "a file's first person with a manager is asking, or else its first person" {
  ann_and_bo = `{"id":1,"name":"Ann","limit":5000},{"id":2,"name":"Bo","limit":0}`
  cy = `{"id":3,"name":"Cy","limit":0,"manager":1}`
  tab = open_tab("/")
  open_chart(tab, "\{\"people\":[{ann_and_bo},{cy}]}".bytes)
  expect tab.is_visible("for Cy") and signature(tab) == "Ann"

  open_chart(tab, "\{\"people\":[{ann_and_bo}]}".bytes)
  tab.click("Replace")
  expect tab.is_visible("for Ann")
  expect tab.is_visible("There’s no manager to ask, and nobody approves their own request.")
}

test "a file that isn't text is refused, and an empty object opens as the sample" {
  tab = open_tab("/")
  open_chart(tab, [255, 254, 0, 200])
  expect tab.has_text(css(".toast"), "It isn’t text.") and signature(tab) == "Wen Zhao"

  add_report(tab, "Ola")
  edited = people_in(tab)
  open_chart(tab, `{}`.bytes)
  tab.click("Replace")
  expect chart_in(tab) == sample.company(march(1)) and tab.is_visible("Try a case")
  expect tab.is_visible("for Ingrid Solberg") and signature(tab) == "Helena Voss"
  tab.click("Undo")
  expect edited.size == 13 and people_in(tab) == edited
}

test "someone's own chart is replaced only if they agree, and Undo brings it back" {
  tab = open_tab("/")
  choose(tab, "Start your own chart")
  choose(tab, "Bring back the sample")
  tab.click("Cancel")
  expect tab.is_visible("for You") and not tab.is_visible("Try a case")
  choose(tab, "Bring back the sample")
  tab.click("Replace")
  expect tab.is_visible("for Sam Okafor") and tab.is_visible("Try a case")
  tab.click("Undo")
  expect tab.is_visible("for You")
}

test "a page that's left open overnight knows the new day" {
  tab = open_tab("/")
  wait(16h)
  tab.click("Today")
  expect tab.value("Date") == "2027-03-02"
}
