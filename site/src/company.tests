// Two tabs share one saved chart, and neither may lose the other's work.
import test_tabs { BrowserTab }
import ./page_helpers { open_form, people_in, type_days }

with test_tabs

// Every dialog in Helena's record.
table Dialog  | opener: Str                    | closer: Str {
  details     | "Edit"                         | "Save"
  new_manager | "Add a manager"                | "Save"
  new_report  | "Add a report"                 | "Save"
  absence     | "Edit Travel, Mar 17 – Mar 21" | "Save"
  handoff     | "Edit Ingrid Solberg, Mar 20 – Mar 21, up to $30,000" | "Save"
  dotted_line | "Add a dotted line"            | "Save"
  removal     | "Remove"                       | "Remove them"
}

// Each `mark` gives different entries.
fn filled_in(dialog: Dialog, mark: Int) -> BrowserTab {
  tab = open_form("Helena", dialog.opener)
  match dialog {
    :details => tab.type("Title", "Title {mark}")
    :new_manager | :new_report => tab.type("Name", "Person {mark}")
    :absence | :handoff => type_days(tab, mark, mark)
    :dotted_line => {
      tab.type("Project", "Project {mark}")
      tab.type("Who leads it", "Grace Kim, Controller")
    }
    :removal => {}
  }

  tab
}

table outdates(earlier: Dialog, later: Dialog) -> Bool {
  :details or :new_manager | :details     => true
  :new_manager             | :new_manager => true
  :absence                 | :absence     => true
  :handoff                 | :handoff     => true
  :new_report              | :removal     => false
  _                        | :removal     => true
  _                        | _            => false
}

test "any dialog is refused just when another tab has changed what it edits" {
  set_time_limit(120s)
  earlier = each(Dialog.all.filter(dialog => dialog != :removal))
  later = each(Dialog.all)
  (first, second) = (filled_in(earlier, 1), filled_in(later, 2))
  first.click(earlier.closer)
  before = people_in(first)
  second.click(later.closer)
  expect (people_in(first) == before) == outdates(earlier, later)
}
