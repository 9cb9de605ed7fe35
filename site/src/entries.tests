import test_tabs { BrowserTab, css, open_tab }
import ./page_helpers {
  capped_handoff, center_on, complaint, go_to, open_form, signature, type_days,
}

with test_tabs

test "time away and its stand-in are added, and undone, as one step" {
  tab = open_form("Wen", "Add time away")
  tab.type("Stand-in for these days", "Grace Kim, Controller")
  tab.click("Save")
  expect signature(tab) == "Grace Kim" and tab.is_visible("On behalf of Priya Raman, up to $3,000")
  tab.click("Undo")
  expect signature(tab) == "Wen Zhao" and tab.is_disabled("Undo")
}

test "a new handoff closes the days of a gap that it covers" {
  tab = open_form("Helena", "Add a handoff")
  tab.type("Who stands in", "Grace Kim, Controller")
  type_days(tab, 18, 18)
  tab.type("Cap", "90000")
  expect tab.texts(css(".effect")) == ["Grace Kim could sign up to $15,000."]
  tab.click("Save")
  expect tab.is_visible("Nobody can sign Mar 17 and Mar 19")
}

test "a new handoff suggests the next days away that have no stand-in" {
  (name, day, first, last) = each(
    ("Priya", "2027-03-01", "2027-03-17", "2027-03-20"),
    ("Marcus", "2027-03-01", "2027-03-17", "2027-03-19"),
    ("Wen", "2027-03-01", "", ""),
    ("Sam", "2027-03-01", "", ""),
    ("Marcus", "2027-03-18", "2027-03-17", "2027-03-19"),
    ("Marcus", "2027-03-20", "", ""),
  )
  tab = open_tab("/")
  tab.type("Date", day)
  center_on(tab, name)
  tab.click("Add a handoff")
  expect tab.value("First day") == first and tab.value("Last day") == last

  tab.type("Who stands in", "Grace Kim, Controller")
  tab.click("Save")
  expect tab.count(css("dialog")) == (if first == "" { 1 } else { 0 })
}

test "a stand-in with a higher limit is shown only the limit that they borrow" {
  tab = open_form("Priya", "Edit Wen Zhao, Mar 9 – Mar 13, up to $5,000")
  expect tab.texts(css(".effect"))[0].starts_with("Wen Zhao could sign up to $5,000.")
}

test "a form says what's wrong, and keeps what was typed" {
  tab = open_form("Priya", "Add a handoff")
  tab.click("Save")
  expect tab.is_visible("Choose who stands in.")
  tab.type("Who stands in", "Noor Haddad, Staff engineer")
  type_days(tab, 1, 13)
  expect tab.has_text(css(".effect"), "time away of their own")
  tab.click("Save")
  expect tab.is_visible("Two handoffs from one person can’t share a day.")
  type_days(tab, 25, 24)
  tab.click("Save")
  expect tab.is_visible("Enter both dates, with the last day on or after the first.")
  type_days(tab, 24, 25)
  expect tab.has_text(css(".effect"), "wouldn’t be used")
  tab.click("Save")
  expect tab.is_visible("Mar 24 – Mar 25, up to $4,000")
}

test "a dotted line needs a lead and a project of its own, and a complaint goes at the next edit" {
  tab = open_form("Sam", "Add a dotted line")
  tab.type("Project", "lighthouse")
  tab.click("Save")
  expect complaint(tab) == "Choose who leads the project."
  tab.type("Who leads it", "Grace Kim, Controller")
  expect complaint(tab) == ""
  tab.click("Save")
  expect complaint(tab) == "A person can have only one dotted line for each project."
}

test "a cap that can't be read isn't saved as no cap" {
  tab = open_form("Helena", capped_handoff)
  tab.type("Cap", each("20k", "-1"))
  tab.click("Save")
  expect tab.count(css("dialog")) == 1
  tab.type("Cap", "20000")
  tab.click("Save")
  expect tab.texts(css(".profile li small"))
    == ["Mar 17 – Mar 23", "Mar 20 – Mar 23, up to $20,000"]
}

test "moving or deleting time away brings someone back" {
  tab = open_form("Tomás", "Edit Training, Feb 28 – Mar 3")
  type_days(tab, 2, 3)
  tab.click("Save")
  expect signature(tab) == "Tomás Reyes"
  center_on(tab, "Priya")
  tab.click("Delete Vacation, Feb 27 – Mar 13")
  expect signature(tab) == "Priya Raman"
}

test "a double click deletes only one entry" {
  tab = open_tab("/")
  center_on(tab, "Priya")

  // Measuring moves the test to Chromium, where the next row slides under the pointer.
  _ = tab.bounding_box(css(".profile"))
  tab.double_click("Delete Vacation, Feb 27 – Mar 13")
  expect tab.is_visible("Delete Travel, Mar 17 – Mar 20")
}

test "a request can be charged to a new project, until its dotted line is deleted" {
  tab = open_form("Sam", "Add a dotted line")
  tab.type("Project", "Audit")
  tab.type("Who leads it", "Grace Kim, Controller")
  tab.click("Save")
  tab.type("Charged to", "Audit")
  expect signature(tab) == "Grace Kim"
  tab.click("Delete Audit, Led by Grace Kim")
  expect signature(tab) == "Wen Zhao" and tab.value("Charged to") == ""
}

fn is_called_unused(tab: BrowserTab) -> Bool { tab.has_text(css(".effect"), "wouldn’t be used") }

test "a handoff is called unused just when each of its days is closed or finds its owner in" {
  tab = open_form("Grace", "Add a handoff")
  expect tab.value("First day") == ""
  tab.type("Who stands in", "Ingrid Solberg, Finance director")

  // Her Friday the 26th is a holiday.
  for (first, last, is_unused) in [(1, 12, false), (1, 4, true), (5, 5, false), (20, 31, true)] {
    type_days(tab, first, last)
    expect is_called_unused(tab) == is_unused
  }

  tab.type("Last day", "9999-12-31")
  expect not is_called_unused(tab)
}

test "a run of closed days isn't suggested, though a handoff for it can be saved" {
  tab = open_form("Priya", "Add a handoff")
  tab.type("Who stands in", "Wen Zhao, Hardware manager")
  type_days(tab, 17, 19)
  tab.click("Save")
  go_to(tab, 18)
  tab.click("Add a handoff")
  expect tab.value("First day") == "" and tab.value("Last day") == ""

  tab.type("Who stands in", "Wen Zhao, Hardware manager")
  type_days(tab, 20, 20)
  expect is_called_unused(tab)
  tab.click("Save")
  expect tab.is_visible("Mar 20, up to $5,000")
}

test "the form warns of a stand-in's day off" {
  tab = open_form("Marcus", "Add a handoff")
  tab.type("Who stands in", "Grace Kim, Controller")
  expect tab.texts(css(".effect")) == [
    "Grace Kim could sign up to $15,000. But they have a day off of their own within these days.",
  ]
}
