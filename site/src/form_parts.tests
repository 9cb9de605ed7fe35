// These read the chart back after a form is saved, to see what changed and what didn't.
import test_tabs
import ./helpers { days, grace, helena, ingrid, march, priya, sam, tomas }
import ./page_helpers { capped_handoff, open_form, people_in, type_days }
import ./people { Absence, DottedLine, Handoff }
import ./sample

with test_tabs

fn sample_people() -> List<Person> { sample.company(march(1)).people }

test "changing one field of a handoff keeps the others, including its cap" {
  tab = open_form("Helena", capped_handoff)
  was = Handoff { stand_in: ingrid, days: days(20, 23), cap: 30_000 }
  (field, typed, now) = each(
    ("First day", "2027-03-18", Handoff { ..was, days: days(18, 23) }),
    ("Last day", "2027-03-20", Handoff { ..was, days: days(20, 20) }),
    ("Who stands in", "Grace Kim, Controller", Handoff { ..was, stand_in: grace }),
    ("Cap", "0", Handoff { ..was, cap: 0 }),
    ("Cap", "", Handoff { ..was, cap: none }),
  )
  tab.type(field, typed)
  tab.click("Save")

  var expected = sample_people()
  expected[helena].handoffs = [now]
  expect people_in(tab) == expected
}

test "a handoff keeps its own dates, though its owner is away for longer" {
  tab = open_form("Priya", "Edit Wen Zhao, Mar 9 – Mar 13, up to $5,000")
  tab.type("Cap", "100")
  tab.click("Save")

  var expected = sample_people()
  expected[priya].handoffs[2].cap = 100
  expect people_in(tab) == expected
}

test "changing one field of an absence keeps the others, and the handoffs" {
  tab = open_form("Helena", "Edit Travel, Mar 17 – Mar 23")
  (field, typed, now) = each(
    ("First day", "2027-03-18", Absence { days: days(18, 23), reason: :travel }),
    ("Last day", "2027-03-25", Absence { days: days(17, 25), reason: :travel }),
    ("Reason", "Leave", Absence { days: days(17, 23), reason: :leave }),
  )
  tab.type(field, typed)
  tab.click("Save")

  var expected = sample_people()
  expected[helena].absences = [now]
  expect people_in(tab) == expected
}

test "changing one field of a dotted line keeps the other" {
  tab = open_form("Tomás", "Edit Annual report, Led by Grace Kim")
  (field, typed, now) = each(
    ("Project", " Audit ", DottedLine { project: "Audit", lead: grace }),
    (
      "Who leads it",
      "Sam Okafor, Senior designer",
      DottedLine { project: "Annual report", lead: sam },
    ),
  )
  tab.type(field, typed)
  tab.click("Save")

  var expected = sample_people()
  expected[tomas].dotted_lines = [now]
  expect people_in(tab) == expected
}

test "changing one of a person's details keeps the rest of their record" {
  tab = open_form("Tomás", "Edit")
  was = sample_people()[tomas]
  (field, typed, now) = each(
    ("Name", "Tom", Person { ..was, name: "Tom" }),
    ("Title", "Buyer", Person { ..was, title: "Buyer" }),
    ("Manager", "Nobody", Person { ..was, manager: none }),
    ("Spending limit", "12.34", Person { ..was, limit: 12.34 }),
  )
  tab.type(field, typed)
  tab.click("Save")

  var expected = sample_people()
  expected[tomas] = now
  expect people_in(tab) == expected
}

test "a stand-in who's chosen with new time away gets just those days" {
  tab = open_form("Grace", "Add time away")
  type_days(tab, 8, 10)
  tab.type("Stand-in for these days", "Sam Okafor, Senior designer")
  tab.click("Save")

  var expected = sample_people()
  expected[grace].absences = [Absence { days: days(8, 10), reason: :vacation }]
  expected[grace].handoffs = [Handoff { stand_in: sam, days: days(8, 10) }]
  expect people_in(tab) == expected
}

test "time away isn't saved if the handoff that comes with it is refused" {
  tab = open_form("Helena", "Delete Travel, Mar 17 – Mar 23")
  before = people_in(tab)
  tab.click("Add time away")
  type_days(tab, 21, 22)
  tab.type("Stand-in for these days", "Sam Okafor, Senior designer")
  tab.click("Save")
  expect tab.is_visible("Two handoffs from one person can’t share a day.")
  tab.click("Cancel")
  expect people_in(tab) == before
}

test "someone new can approve nothing until they're given a limit" {
  tab = open_form("Helena", "Add a report")
  tab.type("Name", "Ola")
  tab.click("Save")
  staff = people_in(tab)
  expect staff
    == sample_people() + [Person { id: staff[12].id, name: "Ola", manager: helena, limit: 0 }]
}

test "a limit that's blank or can't be read isn't saved" {
  tab = open_form("Tomás", "Edit")
  tab.type("Spending limit", each("", "2k", "-1", "1.005", "20,50"))
  tab.click("Save")
  tab.click("Cancel")
  expect people_in(tab) == sample_people()
}

test "deleting a handoff leaves the person's other ones" {
  tab = open_form("Priya", "Delete Sam Okafor, Mar 6 – Mar 8, up to $2,500")
  var expected = sample_people()
  _ = expected[priya].handoffs.remove(1)
  expect people_in(tab) == expected
}

test "a form that was left open can't bring back a cap that another tab has lowered" {
  (left, right) = (open_form("Helena", capped_handoff), open_form("Helena", capped_handoff))
  right.type("Cap", "100")
  right.click("Save")
  type_days(left, 17, 18)
  left.click("Save")
  expect left.is_visible("This has changed since you opened it. Cancel, and look at it again.")
  expect people_in(right)[helena].handoffs
    == [Handoff { stand_in: ingrid, days: days(20, 23), cap: 100 }]
}

test "a form that was left open can't bring back a limit that another tab has lowered" {
  (left, right) = (open_form("Helena", "Edit"), open_form("Helena", "Edit"))
  right.type("Spending limit", "100")
  right.click("Save")
  left.type("Title", "Founder")
  left.click("Save")
  expect right.is_visible("May approve up to $100")

  left.click("Cancel")
  left.click("Edit")
  left.type("Title", "Founder")
  left.click("Save")
  expect people_in(right)[helena]
    == Person { ..sample_people()[helena], title: "Founder", limit: 100 }
}
