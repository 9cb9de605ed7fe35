// A part-timer's days off, as the whole page shows them.
import test_tabs { BrowserTab, css, open_tab }
import ./page_helpers { ask_as, center_on, go_to, row_of, signature, slip, trail, type_days }

with test_tabs

// Grace leads the project, and has Fridays off.
fn charged_to_annual_report() -> BrowserTab {
  tab = open_tab("/")
  ask_as(tab, "Tomás", 5)
  tab.type("Charged to", "Annual report")
  tab
}

test "the trail, the card, the lanes and Everyone show a day off" {
  tab = charged_to_annual_report()
  expect trail(tab) == "Grace (Day off), Priya (Away), Tomás (Own request), Marcus (Can sign)"
  expect tab.texts(css(".reason"))[0] == "Has Fridays off, with no stand-in that day."

  // Priya has a second card, since Tomás is standing in for her.
  expect tab.texts(css(".person.away b")) == ["Priya Raman", "Grace Kim", "Priya Raman"]
  expect tab.texts(css(".person.away .badge")) == ["Away", "Day off", "Away"]

  // The fourth Friday is a holiday, so it's not in Grace's lane.
  tab.click("Who’s away")
  expect tab.texts(css(".lane b")).has("Grace Kim")
  fridays = [5, 12, 19, 26]
  expect fridays.map(day => tab.count(css(".bar-uncovered[aria-label='Nobody, Mar {day}']")))
    == [1, 1, 1, 0]
  tab.click("Everyone")
  expect row_of(tab, "Grace Kim")[0] == "Day off"
}

test "a handoff covers the days off within its dates, and no other days" {
  tab = charged_to_annual_report()
  center_on(tab, "Grace")
  tab.click("Add a handoff")
  tab.type("Who stands in", "Ingrid Solberg, Finance director")
  type_days(tab, 1, 12)
  tab.click("Save")

  for day in [5, 12] {
    go_to(tab, day)
    expect slip(tab) == "Can sign | Ingrid Solberg | On behalf of Grace Kim, up to $15,000"
    expect tab.is_visible("Has Fridays off, and hands off to Ingrid Solberg for Mar 1 – Mar 12.")
  }

  go_to(tab, 4)
  expect signature(tab) == "Grace Kim"
  go_to(tab, 19)
  expect slip(tab)
    == "Stuck | Nobody can sign | It has to wait 3 days. | Grace Kim can sign then. | Go to Mar 22"
}

test "an absence is given in place of a day off that it covers" {
  tab = charged_to_annual_report()
  center_on(tab, "Grace")
  tab.click("Add time away")
  tab.click("Save")
  expect trail(tab).starts_with("Grace (Away), ")
  expect tab.texts(css(".reason"))[0] == "Is on vacation Mar 5, with no stand-in that day."
  expect tab.texts(css(".person[aria-current=true] .badge")) == ["Away"]
  tab.click("Everyone")
  expect row_of(tab, "Grace Kim")[0] == "Vacation"
}
