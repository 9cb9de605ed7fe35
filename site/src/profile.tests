import test_tabs { BrowserTab, css, open_tab }
import ./helpers { dev, small_org }
import ./org { Org }
import ./page_helpers {
  add_report, ask_as, center_on, open_form, open_on, people_in, revise, signature, type_days,
}

with test_tabs

fn dismiss(tab: BrowserTab, name: Str) {
  center_on(tab, name)
  tab.click("Remove")
  tab.click("Remove them")
}

test "an edit changes the answer, can be undone and redone, and outlasts a reload" {
  tab = open_tab("/")
  revise(tab, "Tomás", "Spending limit", "2000")
  expect signature(tab) == "Marcus Bell" and tab.is_visible("May approve up to $2,000")
  tab.click("Undo")
  expect signature(tab) == "Wen Zhao" and tab.is_disabled("Undo")
  tab.click("Redo")
  tab.reload()
  expect signature(tab) == "Marcus Bell"
}

test "a new person needs a name, and can then make a request" {
  tab = open_tab("/")
  tab.click("Add a report")
  tab.click("Save")
  expect tab.is_visible("Everyone needs a name.")
  tab.type("Name", " Ola Nord ")
  tab.click("Save")
  tab.click("Ask as this person")
  expect tab.is_visible("for Ola Nord") and signature(tab) == "Sam Okafor"
  tab.reload()
  expect tab.is_visible("for Ola Nord")
}

test "someone can move to another manager, but not to one below them" {
  tab = open_tab("/")
  tab.click("Edit")
  offered = tab.texts(css("dialog option")).join(" ")
  expect offered.contains("Grace") and not offered.contains("Jonas") and not offered.contains("Sam")
  tab.type("Manager", "Grace Kim, Controller")
  tab.click("Save")
  expect signature(tab) == "Grace Kim"
}

test "a new manager isn't offered a manager from among their own people" {
  expect open_form("Helena", "Add a manager").texts(css("dialog option")) == ["Nobody"]
}

test "each form offers just the managers who make no circle" {
  // Dev is at the top of everyone but Cleo.
  var staff = small_org().people
  staff[1].manager = none
  tab = open_on(Org.of(staff), dev)
  (button, offered) = each(
    ("Edit", "Nobody Cleo"),
    ("Add a manager", "Nobody Cleo"),
    ("Add a report", "Nobody Ann Bo Cleo Dev Lee Mia"),
  )
  tab.click(button)
  expect tab.texts(css("dialog option")).join(" ") == offered
}

test "a canceled form leaves nothing behind" {
  tab = open_tab("/")
  tab.click("Edit")
  tab.type("Name", "Samuel")
  tab.press("escape")
  tab.click("Edit")
  expect tab.value("Name") == "Sam Okafor"
  tab.click("Save")
  expect tab.is_disabled("Undo") and tab.is_visible("Try a case")
}

test "removing a manager moves her reports up" {
  tab = open_tab("/")
  center_on(tab, "Priya")
  tab.click("Remove")
  expect tab.has_text(css("dialog"), "Their 2 reports will move to Marcus Bell.")
  tab.click("Remove them")
  expect tab.texts(css(".trail .who")) == ["Marcus Bell"]
}

test "removing the person at the top leaves her reports with no manager" {
  tab = open_form("Helena", "Remove")
  expect tab.has_text(css("dialog"), "Their 2 reports will have no manager.")
  tab.click("Remove them")
  expect tab.is_visible("for Sam Okafor") and signature(tab) == "Wen Zhao"
  tab.type("Amount", "30000")
  expect tab.is_visible("Waiting won’t help. The highest limit among the approvers is $25,000.")
}

test "a removed requester's request is the first person's, until Undo brings her back" {
  tab = open_tab("/")
  ask_as(tab, "Priya", 1)
  dismiss(tab, "Priya")
  expect tab.is_visible("for Helena Voss") and tab.texts(css(".stamp")) == ["Stuck"]
  expect tab.is_visible("Around Marcus Bell on Mar 1")
  tab.click("Undo")
  expect tab.is_visible("for Priya Raman") and signature(tab) == "Marcus Bell"
}

test "nobody is removed if the question is canceled" {
  tab = open_tab("/")
  tab.click("Remove")
  tab.click("Cancel")
  expect tab.is_visible("for Sam Okafor") and tab.is_disabled("Undo")
}

test "someone new doesn't inherit the request of a requester who left" {
  tab = open_tab("/")
  dismiss(tab, "Sam")
  tab.click("Add a report")
  tab.type("Name", "Ola")
  tab.click("Save")
  expect tab.is_visible("Around Ola on Mar 1") and tab.is_visible("for Helena Voss")
}

test "someone new doesn't inherit the request of a requester whose hiring was undone" {
  tab = open_tab("/")
  add_report(tab, "Ola")
  tab.click("Ask as this person")
  tab.click("Undo")
  add_report(tab, "Kai")
  expect tab.texts(css(".for")) == ["for Helena Voss"]
}

test "a handoff that was meant for someone who left doesn't go to someone new" {
  (left, right) = (open_form("Sam", "Add a handoff"), open_tab("/"))
  left.type("Who stands in", "Grace Kim, Controller")
  type_days(left, 1, 1)
  dismiss(right, "Grace")
  add_report(right, "Ola")
  before = people_in(right)
  left.click("Save")
  expect people_in(right) == before
  expect left.is_visible("That names someone who isn’t in the chart.")
}

test "two tabs keep each other's edits, even with a form open" {
  (left, right) = (open_tab("/"), open_tab("/"))
  left.click("Add a report")
  left.type("Name", "Ola")
  right.click("Add a report")
  right.type("Name", "Kai")
  right.click("Save")
  left.click("Save")
  right.click("Back to Sam Okafor")
  names = right.texts(css(".person b"))
  expect names.has("Ola") and names.has("Kai") and right.is_disabled("Undo")
}

test "a form closes if another tab removes its person" {
  (left, right) = (open_tab("/"), open_tab("/"))
  left.click("Edit")
  dismiss(right, "Sam")
  expect left.count(css("dialog")) == 0 and left.is_visible("for Helena Voss")
}

test "a form that was left open can't replace a manager whom another tab has added" {
  (left, right) = (open_form("Helena", "Add a manager"), open_form("Helena", "Add a manager"))
  right.type("Name", "Ola")
  right.click("Save")
  before = people_in(right)
  left.type("Name", "Kai")
  left.click("Save")
  expect people_in(right) == before
}

test "a removal is refused if the reports would no longer go where its question said" {
  (left, right) = (open_form("Priya", "Remove"), open_form("Priya", "Edit"))
  right.type("Manager", "Grace Kim, Controller")
  right.click("Save")
  before = people_in(right)
  expect left.has_text(css("dialog"), "will move to Marcus Bell")
  left.click("Remove them")
  expect people_in(right) == before and left.has_text(css(".toast"), "nobody was removed")
}
