// A part-timer's days off, as the whole page shows them.
import test_tabs { BrowserTab, css, open_tab }
import ./helpers { grace, march }
import ./page_helpers {
  ask_as, center_on, go_to, open_form, people_in, row_of, signature, slip, trail, type_days,
}
import ./sample
import ./weekdays { Weekday }

with test_tabs

// Grace leads the project, and has Fridays off.
fn charged_to_annual_report() -> BrowserTab {
  tab = open_tab("/")
  ask_as(tab, "Tomás", 5)
  tab.type("Charged to", "Annual report")
  tab
}

test "the trail, the card, the lanes and Everyone show a day off" {
  tab = charged_to_annual_report()
  expect trail(tab) == "Grace (Day off), Priya (Away), Tomás (Own request), Marcus (Can sign)"
  expect tab.texts(css(".reason"))[0] == "Has Fridays off, with no stand-in that day."

  // Priya has a second card, since Tomás is standing in for her.
  expect tab.texts(css(".person.away b")) == ["Priya Raman", "Grace Kim", "Priya Raman"]
  expect tab.texts(css(".person.away .badge")) == ["Away", "Day off", "Away"]

  // The fourth Friday is a holiday, so it's not in Grace's lane.
  tab.click("Who’s away")
  expect tab.texts(css(".lane b")).has("Grace Kim")
  fridays = [5, 12, 19, 26]
  expect fridays.map(day => tab.count(css(".bar-uncovered[aria-label='Nobody, Mar {day}']")))
    == [1, 1, 1, 0]
  tab.click("Everyone")
  expect row_of(tab, "Grace Kim").that_day == "Day off"
}

test "a handoff covers the days off within its dates, and no other days" {
  tab = charged_to_annual_report()
  center_on(tab, "Grace")
  tab.click("Add a handoff")
  tab.type("Who stands in", "Ingrid Solberg, Finance director")
  type_days(tab, 1, 12)
  tab.click("Save")

  for day in [5, 12] {
    go_to(tab, day)
    expect slip(tab) == "Can sign | Ingrid Solberg | On behalf of Grace Kim, up to $15,000"
    expect tab.is_visible("Has Fridays off, and hands off to Ingrid Solberg for Mar 1 – Mar 12.")
  }

  go_to(tab, 4)
  expect signature(tab) == "Grace Kim"
  go_to(tab, 19)
  expect slip(tab)
    == "Stuck | Nobody can sign | It has to wait 3 days. | Grace Kim can sign then. | Go to Mar 22"
}

test "an absence is given in place of a day off that it covers" {
  tab = charged_to_annual_report()
  center_on(tab, "Grace")
  tab.click("Add time away")
  tab.click("Save")
  expect trail(tab).starts_with("Grace (Away), ")
  expect tab.texts(css(".reason"))[0] == "Is on vacation Mar 5, with no stand-in that day."
  expect tab.texts(css(".person[aria-current=true] .badge")) == ["Away"]
  tab.click("Everyone")
  expect row_of(tab, "Grace Kim").that_day == "Vacation"
}

fn toggle_days_off(tab: BrowserTab, name: Str, toggled: [Weekday]) {
  center_on(tab, name)
  tab.click("Edit")
  for weekday in toggled { tab.click(weekday.label) }
  tab.click("Save")
}

test "a stand-in is away on their day off" {
  tab = open_tab("/")
  toggle_days_off(tab, "Wen", [:monday])
  expect tab.is_visible("Has Mondays off")
  expect trail(tab) == "Priya (Away), Tomás (Away), Wen (Day off), Marcus (Can sign)"
  tab.click("Undo")
  expect signature(tab) == "Wen Zhao" and not tab.is_visible("Has Mondays off")
}

test "a request waits for a part-timer's next working day, if there is one" {
  tab = open_tab("/")
  toggle_days_off(tab, "Helena", [:thursday, :monday, :tuesday, :wednesday])
  expect tab.is_visible("Has Mondays, Tuesdays, Wednesdays, and Thursdays off")
  tab.type("Amount", "40000")
  go_to(tab, 18)
  expect trail(tab).ends_with("Helena (Away)")
  expect slip(tab).ends_with("It has to wait 15 days. | Helena Voss can sign then. | Go to Apr 2")

  toggle_days_off(tab, "Helena", [:friday])
  expect slip(tab)
    == "Stuck | Nobody can sign | Waiting won’t help. Everyone who could sign is away on every later working day."
}

test "a person's form keeps their days off, changes them, or gives them to someone new" {
  tab = open_form("Grace", "Edit")
  tab.type("Title", "Auditor")
  tab.click("Save")
  var expected = sample.company(march(1)).people
  expected[grace].title = "Auditor"
  expect people_in(tab) == expected and expected[grace].days_off == [:friday]

  toggle_days_off(tab, "Grace", [:friday, :sunday])
  expected[grace].days_off = [:sunday]
  expect people_in(tab) == expected

  tab.click("Add a report")
  tab.type("Name", "Ola")
  tab.click("Tuesday")
  tab.click("Save")
  expect people_in(tab)[12].days_off == [:tuesday]
}

test "a form that was left open can't take away a day off that another tab has given" {
  (left, right) = (open_form("Wen", "Edit"), open_tab("/"))
  toggle_days_off(right, "Wen", [:monday])
  left.click("Save")
  expect left.has_text(css("dialog [role=alert]"), "This has changed since you opened it.")
  expect right.is_visible("Has Mondays off")
}
