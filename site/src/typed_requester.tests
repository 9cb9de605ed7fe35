// A name that's typed as the requester is either taken, or the page says that it wasn't.
import messages
import test_tabs { BrowserTab, css, open_tab }
import ./names { meant_by }
import ./org { Org }
import ./page_helpers { add_report, ask_as, open_on, requester_key, signature }
import ./people { Person }

with test_tabs

fn tab_out_of(tab: BrowserTab, typed: Str) {
  tab.type("Who’s asking", typed)
  tab.press("tab")
}

fn slip_is_for(tab: BrowserTab) -> Text { tab.texts(css(".slip .for")).join("") }

fn message(tab: BrowserTab) -> Text { tab.texts(css(".request [role=status]")).join("") }

test "leaving the field takes a whole name, or the only person who's listed" {
  tab = open_tab("/")
  tab_out_of(tab, "Jonas Berg")
  expect slip_is_for(tab) == "for Jonas Berg" and signature(tab) == "Sam Okafor"
  expect tab.is_visible("Around Jonas Berg on Mar 1")
  tab.type("Who’s asking", " tomas reyes ")
  tab.click("Amount")
  expect slip_is_for(tab) == "for Tomás Reyes" and signature(tab) == "Marcus Bell"
  tab_out_of(tab, "Amar")
  expect slip_is_for(tab) == "for Amara Diallo" and signature(tab) == "Sam Okafor"
  expect message(tab) == ""
}

test "any other text isn't taken, and a message says who's still asking" {
  tab = open_tab("/")
  typed = each("manager", "Zed")
  tab_out_of(tab, typed)
  expect slip_is_for(tab) == "for Sam Okafor" and signature(tab) == "Wen Zhao"
  expect message(tab) == "“{typed}” wasn’t taken. Sam Okafor is still asking."
}

test "Enter leaves an unknown name in the field, Tab points it out, and a case clears that" {
  tab = open_tab("/")
  tab.type("Who’s asking", "Zed")
  expect tab.is_visible("Nobody has that name or title.")
  tab.press("enter")
  expect tab.value("Who’s asking") == "Zed" and message(tab) == ""
  tab.press("tab")
  expect message(tab) == "“Zed” wasn’t taken. Sam Okafor is still asking."

  tab.click("A borrowed limit")
  expect message(tab) == "" and signature(tab) == "Marcus Bell"
  expect tab.texts(css(".slip header p")) == ["$7,500", "for Sam Okafor", "Friday, March 12, 2027"]
}

test "tabbing through the field says nothing" {
  tab = open_tab("/")
  if each(false, true) { tab_out_of(tab, "Zed") }
  tab.press_in("Who’s asking", "tab")
  expect slip_is_for(tab) == "for Sam Okafor" and message(tab) == ""
}

test "a whole name is taken though others contain it, but not if it's shared" {
  tab = open_tab("/")
  add_report(tab, "Sam")
  ask_as(tab, "Jonas", 1)
  tab.type("Who’s asking", "sam")
  expect tab.texts(css("[role=option] b")) == ["Sam", "Sam Okafor"]
  tab.press("tab")
  expect slip_is_for(tab) == "for Sam"
  add_report(tab, "Jonas Berg")
  tab_out_of(tab, "Jonas Berg")
  expect slip_is_for(tab) == "for Sam"
  expect message(tab) == "“Jonas Berg” wasn’t taken. Sam is still asking."
}

// Most of these are part of another, of a title, or the same but for case, accents and spaces.
table Spelling | written: Str | plain: Str {
  al           | "Al"         | "al"
  alice        | "Alice"      | "alice"
  li           | "Li"         | "li"
  accented     | "LÍ"         | "li"
  ian          | "Ian Li"     | "ian li"
  padded       | " ian li "   | "ian li"
  pilot        | "Pilot"      | "pilot"
  zoe          | "Zoë"        | "zoe"
}

data Colleague { name: Spelling, is_pilot: Bool }

// A plain model of who's meant: the only colleague with that whole name, or else the only one whose
// name or title contains it. A colleague's id is their place in the list.
fn plainly_meant(colleagues: [Colleague], typed: Spelling) -> Int? {
  ids = List.filled_by(colleagues.size, id => id)
  if ids.filter(id => colleagues[id].name.plain == typed.plain) is [named] { return named }
  listed = ids.filter(id => {
    colleagues[id].name.plain.contains(typed.plain) or (colleagues[id].is_pilot and typed == :pilot)
  })

  if listed.size == 1 { listed[0] } else { none }
}

fn staff_of(colleagues: [Colleague]) -> List<Person> {
  List.filled_by(colleagues.size, id => Person {
    id,
    name: colleagues[id].name.written,
    title: if colleagues[id].is_pilot { "Pilot" } else { "Cook" },
    limit: 0,
  })
}

type Exit = tab | shift_tab | another_field | a_button | escape_then_tab

fn leave(tab: BrowserTab, exit: Exit) {
  match exit {
    :tab => tab.press("tab")
    :shift_tab => tab.press("shift+tab")
    :another_field => tab.click("Amount")
    :a_button => tab.click("Today")
    :escape_then_tab => {
      tab.press("escape")
      tab.press("tab")
    }
  }
}

test "whatever is typed, and however the field is left, the name is taken or the page says so" {
  set_time_limit(120s)
  names: List<Spelling> = each([:al, :alice, :li, :ian], [:alice, :li, :accented, :padded, :zoe])
  colleagues = names.map(name => Colleague { name, is_pilot: name == :alice })
  exit = each(Exit.all)
  tab = open_on(Org.of(staff_of(colleagues)), 1)
  var asker = 1
  for typed in Spelling.all {
    tab.type("Who’s asking", typed.written)
    leave(tab, exit)
    meant = plainly_meant(colleagues, typed)
    asker = meant else asker
    name = names[asker].written.trim()
    expect tab.stored(:local, requester_key) == "{asker}" and slip_is_for(tab) == "for {name}"
    refusal = "“{typed.written.trim()}” wasn’t taken. {name} is still asking."
    expect message(tab) == (if meant is none { refusal } else { "" })
  }
}

test "the person who's meant is found among any colleagues" (
  colleagues: List<Colleague>,
  typed: Spelling,
) with Intl = messages.English {} {
  expect meant_by(staff_of(colleagues), typed.written) == plainly_meant(colleagues, typed)
}

test "the message goes once someone is chosen, and doesn't move what's being clicked" {
  tab = open_tab("/")
  before = tab.bounding_box("Nobody’s in")
  tab_out_of(tab, "Zed")
  expect message(tab) != "" and tab.bounding_box("Nobody’s in") == before
  ask_as(tab, "Jonas", 1)
  expect message(tab) == ""
}

test "leaving Find someone chooses nobody, and says nothing" {
  tab = open_tab("/")
  tab.type("Find someone", each("Jonas Berg", "Zed"))
  tab.press("tab")
  expect tab.is_visible("Around Sam Okafor on Mar 1") and message(tab) == ""
}
