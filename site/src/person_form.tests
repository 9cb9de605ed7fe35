import test_tabs { BrowserTab, css, open_tab }
import ./page_helpers { add_report, open_chart, open_form, open_on, people_in }
import ./helpers { ann, small_org }

with test_tabs

const tomas_note = "Tomás Reyes, Deputy manager, under Priya Raman, is already in the chart."

fn notes(tab: BrowserTab) -> List<Text> { tab.texts(css(".namesake")) }

test "a name that's taken brings a note, but is saved, and the chart opens again" {
  tab = open_form("Wen", "Add a report")
  tab.type("Name", " tomas reyes")
  expect notes(tab) == [tomas_note]
  tab.click("Save")
  tab.reload()
  staff = people_in(tab)
  expect staff.size == 13 and staff[12].name == "tomas reyes"

  other = open_tab("/", browser: "phone")
  open_chart(other, tab.downloads()[0].body)
  expect people_in(other) == staff
}

test "each form has the note just while the whole name matches, however it's spelled" {
  tab = open_form("Helena", each("Edit", "Add a manager", "Add a report"))
  expect notes(tab).is_empty()
  for name in ["TOMÁS REYES ", "Toma\u{301}s Rèyes", "\u{a0}Tomás Reyes"] {
    tab.type("Name", name)
    expect notes(tab) == [tomas_note]
  }

  tab.type("Name", "Tomás")
  expect notes(tab).is_empty()
}

test "someone isn't their own namesake, but each of the others is listed" {
  tab = open_form("Sam", "Edit")
  expect notes(tab).is_empty()
  tab.click("Cancel")
  add_report(tab, "Sam Okafor")
  add_report(tab, "Sam Okafor")
  tab.click("Edit")
  expect notes(tab) == [
    "Sam Okafor, Senior designer, under Priya Raman, is already in the chart.",
    "Sam Okafor, under Sam Okafor, is already in the chart.",
  ]
}

test "the note leaves out a title or a manager that's missing" {
  tab = open_form("Sam", "Edit")
  tab.type("Name", "Helena Voss")
  expect notes(tab) == ["Helena Voss, Chief executive, is already in the chart."]

  untitled = open_on(small_org(), ann)
  untitled.click("Edit")
  untitled.type("Name", "Cleo")
  expect notes(untitled) == ["Cleo is already in the chart."]
}
