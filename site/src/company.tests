// Nothing that someone has entered may be lost, whatever another tab or the browser does.
import test_tabs { BrowserTab, css, open_tab }
import ./helpers { ann, helena, march, small_org }
import ./page_helpers {
  add_report, as_saved, capped_handoff, choose, open_chart, open_on, people_in, save_elsewhere,
  saved_text, type_days,
}

with test_tabs

// Every dialog in Helena's record.
table Dialog  | opener: Str                    | closer: Str {
  details     | "Edit"                         | "Save"
  new_manager | "Add a manager"                | "Save"
  new_report  | "Add a report"                 | "Save"
  absence     | "Edit Travel, Mar 17 – Mar 23" | "Save"
  handoff     | capped_handoff                 | "Save"
  dotted_line | "Add a dotted line"            | "Save"
  removal     | "Remove"                       | "Remove them"
}

// Each `mark` gives different entries.
fn filled_in(dialog: Dialog, mark: Int) -> BrowserTab {
  tab = open_on(sample.company(march(1)), helena)
  tab.click(dialog.opener)
  match dialog {
    :details => tab.type("Title", "Title {mark}")
    :new_manager | :new_report => tab.type("Name", "Person {mark}")
    :absence | :handoff => type_days(tab, mark, mark)
    :dotted_line => {
      tab.type("Project", "Project {mark}")
      tab.type("Who leads it", "Grace Kim, Controller")
    }
    :removal => {}
  }

  tab
}

table outdates(earlier: Dialog, later: Dialog) -> Bool {
  :details or :new_manager | :details     => true
  :new_manager             | :new_manager => true
  :absence                 | :absence     => true
  :handoff                 | :handoff     => true
  :new_report              | :removal     => false
  _                        | :removal     => true
  _                        | _            => false
}

test "any dialog is refused just when another tab has changed what it edits" {
  set_time_limit(120s)
  earlier = each(Dialog.all.filter(dialog => dialog != :removal))
  later = each(Dialog.all)
  (first, second) = (filled_in(earlier, 1), filled_in(later, 2))
  first.click(earlier.closer)
  before = saved_text(first)
  second.click(later.closer)
  expect (saved_text(first) == before) == outdates(earlier, later)
}

test "no dialog acts on a stranger who has the same id in another tab's file" {
  dialog = each(Dialog.all)
  tab = filled_in(dialog, 1)
  var strangers = sample.company(march(1)).people
  strangers[helena].name = "Hugo"
  before = saved_text(open_on(Org.of(strangers), helena))
  tab.click(dialog.closer)
  expect saved_text(tab) == before
}

type Departure = removed | undone | replaced
type Arrival = report | manager | founder

test "an id is never given to a second person, however the first went and the second came" {
  set_time_limit(120s)
  tab = open_tab("/")
  add_report(tab, "Ola")
  used = people_in(tab).map(person => person.id)
  match each(Departure.all) {
    :removed => {
      tab.click("Remove")
      tab.click("Remove them")
    }
    :undone => tab.click("Undo")
    :replaced => {
      choose(tab, "Bring back the sample")
      tab.click("Replace")
    }
  }

  if each(false, true) { tab.reload() }
  match each(Arrival.all) {
    :report => add_report(tab, "Kai")
    :manager => filled_in(:new_manager, 1).click("Save")
    :founder => choose(tab, "Start your own chart")
  }

  expect people_in(tab).count(person => not used.has(person.id)) == 1
}

// A tab that's frozen isn't told when another one saves.
fn miss_a_save(tab: BrowserTab) { save_elsewhere(tab, as_saved(small_org()), is_heard: false) }

test "Undo doesn't erase a chart whose save this tab missed" {
  tab = open_tab("/")
  add_report(tab, "Ola")
  miss_a_save(tab)
  tab.click("Undo")
  expect people_in(tab) == small_org().people and tab.is_disabled("Undo")
}

type Command = undo | redo | start_afresh | bring_back_sample | open_file

test "no command on the whole chart replaces one that this tab hasn't shown" {
  tab = open_tab("/")
  add_report(tab, "Ola")
  command = each(Command.all)
  if command != :undo { tab.click("Undo") }
  miss_a_save(tab)
  match command {
    :undo => tab.click("Undo")
    :redo => tab.click("Redo")
    :start_afresh => choose(tab, "Start your own chart")
    :bring_back_sample => choose(tab, "Bring back the sample")
    :open_file => open_chart(tab, `{"people":[{"id":1,"name":"A","limit":1}]}`.bytes)
  }

  expect saved_text(tab) == as_saved(small_org())
  expect tab.has_text(css(".toast"), "Another tab has changed the chart")
  expect tab.is_visible("for Lee") and tab.is_disabled("Undo") and tab.is_disabled("Redo")
}

fn warns_of_loss(tab: BrowserTab) -> Bool { tab.count(css(".alert"), showing: "isn’t saved") == 1 }

test "edits that can't be saved are pointed out, and can still be downloaded" {
  tab = open_tab("/")
  tab.set_storage_full(true)
  add_report(tab, "Ola")
  add_report(tab, "Kai")
  expect warns_of_loss(tab)
  expect people_in(tab)[12..].map(person => person.name) == ["Ola", "Kai"]
}

test "the warning shows just while the chart differs from the saved one, whichever command did it" {
  set_time_limit(120s)
  tab = open_on(small_org(), ann)
  tab.click("Add time away")
  var kept = "first"
  for (button, shown) in [
    ("Save", "edited"), ("Undo", "first"), ("Redo", "edited"), ("Replace", "new"),
  ] {
    is_full = each(false, true)
    tab.set_storage_full(is_full)
    if button == "Replace" { choose(tab, "Start your own chart") }
    tab.click(button)
    if not is_full { kept = shown }
    expect warns_of_loss(tab) == (kept != shown)
  }
}
