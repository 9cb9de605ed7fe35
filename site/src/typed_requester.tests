// A name that's typed as the requester is either taken, or the page says that it wasn't.
import test_tabs { BrowserTab, css, open_tab }
import ./page_helpers { add_report, ask_as, signature }

with test_tabs

fn tab_out_of(tab: BrowserTab, typed: Str) {
  tab.type("Who’s asking", typed)
  tab.press("tab")
}

fn slip_is_for(tab: BrowserTab) -> Text { tab.texts(css(".slip .for")).join("") }

fn message(tab: BrowserTab) -> Text { tab.texts(css(".request [role=status]")).join("") }

test "leaving the field takes a whole name, or the only person who's listed" {
  tab = open_tab("/")
  tab_out_of(tab, "Jonas Berg")
  expect slip_is_for(tab) == "for Jonas Berg" and signature(tab) == "Sam Okafor"
  expect tab.is_visible("Around Jonas Berg on Mar 1")
  tab.type("Who’s asking", " tomas reyes ")
  tab.click("Amount")
  expect slip_is_for(tab) == "for Tomás Reyes" and signature(tab) == "Marcus Bell"
  tab_out_of(tab, "Amar")
  expect slip_is_for(tab) == "for Amara Diallo" and signature(tab) == "Sam Okafor"
  expect message(tab) == ""
}

test "any other text isn't taken, and a message says who's still asking" {
  tab = open_tab("/")
  typed = each("manager", "Zed")
  tab_out_of(tab, typed)
  expect slip_is_for(tab) == "for Sam Okafor" and signature(tab) == "Wen Zhao"
  expect message(tab) == "“{typed}” wasn’t taken. Sam Okafor is still asking."
}

test "tabbing through the field says nothing" {
  tab = open_tab("/")
  if each(false, true) { tab_out_of(tab, "Zed") }
  tab.press_in("Who’s asking", "tab")
  expect slip_is_for(tab) == "for Sam Okafor" and message(tab) == ""
}

test "a whole name is taken though others contain it, but not if it's shared" {
  tab = open_tab("/")
  add_report(tab, "Sam")
  ask_as(tab, "Jonas", 1)
  tab.type("Who’s asking", "sam")
  expect tab.texts(css("[role=option] b")) == ["Sam", "Sam Okafor"]
  tab.press("tab")
  expect slip_is_for(tab) == "for Sam"
  add_report(tab, "Jonas Berg")
  tab_out_of(tab, "Jonas Berg")
  expect slip_is_for(tab) == "for Sam"
  expect message(tab) == "“Jonas Berg” wasn’t taken. Sam is still asking."
}
