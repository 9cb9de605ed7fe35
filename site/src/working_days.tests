import test_tabs { BrowserTab, css, open_tab }
import ./helpers { holiday, march }
import ./org { Org }
import ./page_helpers {
  as_saved, chart_in, complaint, go_to, open_chart, row_of, save_elsewhere, saved_text, slip,
  type_days,
}
import ./sample
import ./schedule { Schedule, monday_to_friday }

with test_tabs

const edit_founders_day = "Edit Founders’ Day, Mar 26"
const delete_founders_day = "Delete Founders’ Day, Mar 26"

fn open_schedule(button: Str) -> BrowserTab {
  tab = open_tab("/")
  tab.click("Working days")
  tab.click(button)
  tab
}

fn save_holiday(tab: BrowserTab, name: Str, first: Int, last: Int) {
  tab.type("Name", name)
  type_days(tab, first, last)
  tab.click("Save")
}

fn sample_with(holidays: List<Holiday>) -> Org {
  Org.of(sample.company(march(1)).people, schedule: Schedule { week: monday_to_friday, holidays })
}

test "a new holiday lengthens the wait, and refused changes leave it one Undo away" {
  tab = open_schedule("Add a holiday")
  save_holiday(tab, "Stocktaking", 22, 25)
  go_to(tab, 18)
  expect slip(tab).ends_with("It has to wait 11 days. | Priya Raman can sign then. | Go to Mar 29")
  tab.click("Everyone")
  expect row_of(tab, "Ingrid Solberg").stuck == "3"

  tab.click("Add a holiday")
  save_holiday(tab, "Fair", 25, 25)
  expect complaint(tab) == "Two holidays can’t share a day."
  tab.click("Cancel")
  tab.click("Edit the week")
  for weekday in monday_to_friday { tab.click(weekday.label) }
  tab.click("Save")
  expect complaint(tab) == "The week needs at least one working day."
  tab.click("Cancel")

  tab.click("Undo")
  expect slip(tab).ends_with("Go to Mar 22") and tab.is_disabled("Undo")
}

test "a holiday needs a name, and dates that are in order" {
  tab = open_schedule("Add a holiday")
  save_holiday(tab, " ", 2, 3)
  expect complaint(tab) == "A holiday needs a name."
  save_holiday(tab, "Fair", 3, 2)
  expect complaint(tab) == bad_dates
}

test "the complaint about a holiday's name goes as soon as one is typed" {
  tab = open_schedule("Add a holiday")
  tab.click("Save")
  expect complaint(tab) == "A holiday needs a name."
  tab.type("Name", "F")
  expect complaint(tab) == ""
}

test "changing one field of a holiday keeps the others, and the rest of the chart" {
  tab = open_schedule(edit_founders_day)
  (field, typed, now) = each(
    ("Name", " Fair ", holiday(26, 26)),
    ("First day", "2027-03-24", holiday(24, 26, name: "Founders’ Day")),
    ("Last day", "2027-03-29", holiday(26, 29, name: "Founders’ Day")),
  )
  tab.type(field, typed)
  tab.click("Save")
  expect chart_in(tab) == sample_with([now])
}

test "a holiday can be deleted" {
  tab = open_schedule(delete_founders_day)
  expect tab.is_visible("There are none.") and chart_in(tab) == sample_with([])
}

test "a week of Sunday to Thursday moves the closed days, and outlasts a reload and a download" {
  tab = open_schedule("Edit the week")
  tab.click("Friday")
  tab.click("Sunday")
  tab.click("Save")
  expect tab.is_visible("Mondays, Tuesdays, Wednesdays, Thursdays, and Sundays")
  go_to(tab, 19)
  expect slip(tab).starts_with("Closed | Friday")
  go_to(tab, 18)
  expect slip(tab).ends_with("Priya Raman can sign then. | Go to Mar 21")
  expect tab.texts(css(".calendar .status")) == ["Nobody can sign Mar 17 – Mar 18"]

  was = sample.company(march(1))
  week: List<Weekday> = [:monday, :tuesday, :wednesday, :thursday, :sunday]
  expected = Org.of(was.people, schedule: Schedule { ..was.schedule, week })
  tab.reload()
  expect chart_in(tab) == expected
  other = open_tab("/", browser: "other")
  open_chart(other, tab.downloads()[0].body)
  expect chart_in(other) == expected
}

table Edit | opener: Str {
  week     | "Edit the week"
  renaming | edit_founders_day
  holiday  | "Add a holiday"
  person   | "Edit"
}

// Each `mark` gives different entries.
fn filled_in(which: Edit, mark: Int) -> BrowserTab {
  tab = open_schedule(which.opener)
  if which == :week { tab.click(Weekday.all[mark].label) } else { tab.type("Name", "New {mark}") }
  if which == :holiday { type_days(tab, mark, mark) }
  tab
}

test "a form for the schedule is refused just when another tab has changed what it edits" {
  set_time_limit(120s)
  (earlier, later) = (each(Edit.all), each(Edit.week, Edit.renaming, Edit.holiday))
  (first, second) = (filled_in(earlier, 1), filled_in(later, 2))
  first.click("Save")
  var expected = chart_in(first)
  second.click("Save")

  if earlier == later and later != :holiday {
    expect complaint(second).starts_with("This has changed since you opened it.")
  } else {
    founders_day = holiday(26, 26, name: "Founders’ Day")
    expected.reschedule(match later {
      :week => :week(monday_to_friday, [:monday, :tuesday, :thursday, :friday])
      :renaming => :holiday(founders_day, holiday(26, 26, name: "New 2"))
      else => :holiday(none, holiday(2, 2, name: "New 2"))
    })
  }

  expect chart_in(first) == expected
}

test "a holiday isn't deleted if this tab has missed a change to it" {
  tab = open_tab("/")
  tab.click("Working days")
  moved = sample_with([holiday(26, 29, name: "Founders’ Day")])
  save_elsewhere(tab, as_saved(moved), is_heard: false)
  tab.click(delete_founders_day)
  expect tab.has_text(css(".toast"), "This has changed")
  expect saved_text(tab) == as_saved(moved)
}
