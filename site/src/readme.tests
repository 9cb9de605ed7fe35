// README.md's examples run as they're shown.
import test_tabs { open_blank_tab, open_tab, wait }
import ./page_helpers { open_chart, signature, slip, suggestion }

with test_tabs

const readme: Str = embed "../../README.md"

test "the three steps find the same signers on any day of the week" {
  tab = open_blank_tab()
  wait(24h * each(0..7))
  tab.visit("/")
  tab.click("The deputy is away too")
  expect tab.is_visible("for Sam Okafor") and tab.value("Date") == "2027-03-01"
  expect slip(tab) == "Can sign | Wen Zhao | On behalf of Priya Raman, up to $3,000"
  tab.type("Amount", "4000")
  expect signature(tab) == "Marcus Bell"

  tab.click("Nobody’s in")
  expect suggestion(tab) == "Tomás Reyes could sign it for Priya Raman"
  tab.click("Set up this handoff")
  tab.click("Save")
  expect signature(tab) == "Tomás Reyes"
  tab.click("Undo")
  expect signature(tab) == "Nobody can sign"
}

test "the chart file opens as it's printed" {
  from_file = readme.cut_text("```json\n").1 else panic("README.md shows a chart")
  tab = open_tab("/")
  open_chart(tab, from_file.cut_text("```").0.bytes)
  tab.type("Who’s asking", "Cy Diaz")
  tab.press("enter")
  tab.type("Date", "2027-07-06")
  expect slip(tab) == "Can sign | Dee Park | On behalf of Bo Chen, up to $3,000"
}
