import json
import test_tabs { BrowserTab, css, open_blank_tab, open_tab }
import ./chart_file
import ./org { Org }
import ./people { Id, Person }

pub fn signature(tab: BrowserTab) -> Text { tab.texts(css(".signature")).join("") }

pub fn center_on(tab: BrowserTab, name: Str) {
  tab.type("Find someone", name)
  tab.press("enter")
}

pub fn ask_as(tab: BrowserTab, name: Str, day: Int) {
  tab.type("Who’s asking", name)
  tab.press("enter")
  go_to(tab, day)
}

pub fn go_to(tab: BrowserTab, day: Int) { tab.type("Date", "2027-03-{day.zero_pad(2)}") }

pub fn trail(tab: BrowserTab) -> Text {
  (names, marks) = (tab.texts(css(".trail .who")), tab.texts(css(".trail .badge")))
  List.filled_by(names.size, at => "{names[at].cut(' ').0} ({marks[at]})").join(", ")
}

// All that the slip says below the request, as far as any suggestion.
pub fn slip(tab: BrowserTab) -> Text {
  tab.texts(css(".slip > :not(header):not(.suggestion)")).join(" | ")
}

// This is blank if the slip doesn't end with one.
pub fn suggestion(tab: BrowserTab) -> Text {
  tab.texts(css(".slip > .suggestion:last-child p")).join("")
}

pub fn complaint(tab: BrowserTab) -> Text { tab.texts(css("dialog [role=alert]")).join("") }

// A row of Everyone, as it reads.
pub data ShownRow { name: Text, that_day: Text, limit: Text, signer: Text, stuck: Text }

pub fn rows_in(tab: BrowserTab) -> List<ShownRow> {
  (names, cells) = (tab.texts(css("tbody b")), tab.texts(css("tbody td:not(:first-child)")))
  List.filled_by(names.size, at => {
    [that_day, limit, signer, stuck] = cells[4 * at..4 * at + 4] else panic("that's four cells")
    ShownRow { name: names[at], that_day, limit, signer, stuck }
  })
}

pub fn row_of(tab: BrowserTab, name: Str) -> ShownRow {
  rows_in(tab).first_where(row => row.name == name) else panic("everyone has a row")
}

// The keys and the text's shape are spelled out here, and not taken from the page's code, since
// people's browsers already hold them.
pub const chart_key = "organization"
pub const requester_key = "requester"

pub fn as_saved(org: Org) -> Text { "\{\"org\":{json.encode(org)}}" }

pub fn saved_text(tab: BrowserTab) -> Text? { tab.stored(:local, chart_key) }

// This saves as another tab would. A tab that's frozen doesn't hear of it.
pub fn save_elsewhere(tab: BrowserTab, text: Str, is_heard: Bool = true) {
  tab.store(:local, chart_key, text, is_heard: is_heard)
}

pub fn store_request(tab: BrowserTab, org: Org, requester: Id) {
  save_elsewhere(tab, as_saved(org))
  tab.store(:local, requester_key, "{requester}")
}

pub fn open_on(org: Org, requester: Id) -> BrowserTab {
  tab = open_blank_tab()
  store_request(tab, org, requester)
  tab.visit("/")
  tab
}

// The cards would otherwise still be gliding to their places when they're measured.
pub fn open_at(size: (Int, Int)) -> BrowserTab {
  tab = open_blank_tab()
  tab.set_reduced_motion(true)
  tab.resize(size.0, size.1)
  tab.visit("/")
  tab
}

// The button that edits Helena's handoff in the sample.
pub const capped_handoff = "Edit Ingrid Solberg, Mar 20 – Mar 23, up to $30,000"

pub fn open_form(name: Str, button: Str) -> BrowserTab {
  tab = open_tab("/")
  center_on(tab, name)
  tab.click(button)
  tab
}

pub fn revise(tab: BrowserTab, name: Str, field: Str, typed: Str) {
  center_on(tab, name)
  tab.click("Edit")
  tab.type(field, typed)
  tab.click("Save")
}

pub fn type_days(tab: BrowserTab, first: Int, last: Int) {
  tab.type("First day", "2027-03-{first.zero_pad(2)}")
  tab.type("Last day", "2027-03-{last.zero_pad(2)}")
}

pub fn choose(tab: BrowserTab, item: Str) {
  tab.click("More")
  tab.click(item)
}

pub fn open_chart(tab: BrowserTab, contents: [u8]) {
  tab.add_file("chart.json", "application/json", contents)
  tab.type(css("input[type=file]"), "chart.json")
}

// Reads the whole chart back, by downloading it.
pub fn chart_in(tab: BrowserTab) -> Org {
  choose(tab, "Download this chart")
  files = tab.downloads()
  chart_file.parse(files[files.size - 1].body.utf8_lossy())
}

pub fn people_in(tab: BrowserTab) -> List<Person> { chart_in(tab).people }

pub fn add_report(tab: BrowserTab, name: Str) {
  tab.click("Add a report")
  tab.type("Name", name)
  tab.click("Save")
}
