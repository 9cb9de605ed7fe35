// What the slip and the trail show when someone is passed over, or nobody is asked.
import test_tabs { BrowserTab, css, open_tab }
import ./helpers { ann, holiday, small_org }
import ./org { Org }
import ./schedule { Schedule, monday_to_friday }
import ./page_helpers { ask_as, open_form, open_on, revise, row_of, signature, trail, type_days }

with test_tabs

const sam = "Sam Okafor, Senior designer"

fn with_handoff_to_sam(owner: Str) -> BrowserTab {
  tab = open_form(owner, "Add a handoff")
  tab.type("Who stands in", sam)
  type_days(tab, 17, 19)
  tab.click("Save")
  tab
}

fn charged_to_board(requester: Str, lead: Str) -> BrowserTab {
  tab = open_form(requester, "Add a dotted line")
  tab.type("Project", "Board")
  tab.type("Who leads it", lead)
  tab.click("Save")
  ask_as(tab, requester, 1)
  tab.type("Charged to", "Board")
  tab
}

test "Sam doesn't sign for his own manager, in any part of the page" {
  tab = with_handoff_to_sam("Marcus")
  ask_as(tab, "Priya", 18)
  expect trail(tab) == "Marcus (Away), Sam (Requester’s report), Helena (Away)"
  expect tab.is_visible("Reports to Priya Raman, and nobody signs for someone above them.")
  expect signature(tab) == "Nobody can sign"
  expect tab.is_visible("Nobody can sign Mar 17 – Mar 19") and tab.count(css(".day.stuck")) == 3
  expect tab.texts(css(".reached b")) == ["Marcus Bell", "Helena Voss", "Sam Okafor"]
  expect tab.texts(css(".reached .step-number")) == ["1", "3", "2"]
  expect tab.count(css(".person.signer")) == 0

  tab.click("Everyone")
  row = row_of(tab, "Priya Raman")
  expect row.signer == "Nobody" and row.stuck == "3"
  tab.click("Go to Mar 22")
  expect signature(tab) == "Marcus Bell"
}

test "Sam signs for a colleague, and for Priya once he no longer reports to her" {
  tab = with_handoff_to_sam("Marcus")
  ask_as(tab, "Tomás", 18)
  expect signature(tab) == "Sam Okafor"
  revise(tab, "Sam", "Manager", "Wen Zhao, Hardware manager")
  ask_as(tab, "Priya", 18)
  expect trail(tab) == "Marcus (Away), Sam (Can sign)"
}

test "a report's report is passed over, whatever their limit" {
  tab = with_handoff_to_sam("Helena")
  ask_as(tab, "Marcus", 18)
  tab.type("Amount", each("2400", "9000"))
  expect trail(tab) == "Helena (Away), Sam (Requester’s report)"
  expect tab.texts(css(".reason"))[1]
    == "Reports to Marcus Bell through Priya Raman, and nobody signs for someone above them."
  tab.click("Go to Mar 22")
  expect signature(tab) == "Ingrid Solberg"
}

test "a request doesn't go on to a report's stand-in" {
  tab = open_form("Marcus", "Add time away")
  type_days(tab, 1, 2)
  tab.type("Stand-in for these days", "Tomás Reyes, Deputy manager")
  tab.click("Save")
  ask_as(tab, "Priya", 1)
  expect trail(tab) == "Marcus (Away), Tomás (Requester’s report), Helena (Can sign)"

  // The chart draws Tomás's handoff to Wen, but not as part of this request.
  expect tab.texts(css(".reached b")) == ["Marcus Bell", "Helena Voss", "Tomás Reyes"]
  expect tab.count(css(".lines .taken.handoff")) == 1
}

test "a dotted line to the requester isn't reporting" {
  tab = open_form("Wen", "Edit Priya Raman, Mar 9 – Mar 11, up to $5,000")
  tab.type("Who stands in", sam)
  tab.click("Save")
  ask_as(tab, "Noor", 10)
  expect signature(tab) == "Sam Okafor" and tab.is_visible("On behalf of Wen Zhao, up to $2,500")
}

test "a lead signs for the person at the top only if they aren't below them" {
  tab = charged_to_board("Helena", "Ingrid Solberg, Finance director")
  expect trail(tab) == "Ingrid (Requester’s report)"
  expect tab.texts(css(".standing")) == [
    "Waiting won’t help. Ingrid Solberg reports to Helena Voss, and nobody signs for someone above them. There’s no manager to ask.",
  ]
  revise(tab, "Ingrid", "Manager", "Nobody")
  expect signature(tab) == "Ingrid Solberg"
}

test "the highest limit that the slip quotes leaves out a lead who's passed over" {
  tab = charged_to_board("Priya", sam)
  revise(tab, "Sam", "Spending limit", "500000")
  tab.type("Amount", each("100000.01", "600000"))
  expect tab.texts(css(".standing")) == [
    "Waiting won’t help. Sam Okafor reports to Priya Raman, and nobody signs for someone above them. The highest limit among the other approvers is $100,000.",
  ]
  revise(tab, "Sam", "Manager", "Nobody")
  tab.type("Amount", "600000")
  expect tab.is_visible("Waiting won’t help. The highest limit among the approvers is $500,000.")
}

test "the slip doesn't blame a limit that's high enough" {
  tab = open_form("Helena", "Edit Travel, Mar 17 – Mar 23")
  tab.type("Last day", "9999-12-31")
  tab.click("Save")
  ask_as(tab, "Marcus", 22)
  tab.type("Amount", "100000")
  expect tab.is_visible("Waiting won’t help. Everyone who could sign is away from then on.")
}

test "a closed slip names the holiday before the weekday, and who signs after it" {
  schedule = Schedule { week: monday_to_friday, holidays: [holiday(7, 9)] }
  tab = open_on(Org.of(small_org().people, schedule: schedule), ann)
  (day, name, wait) = each((6, "Saturday", "4 days"), (7, "Fair", "3 days"), (9, "Fair", "1 day"))
  tab.type("Date", "2027-03-0{day}")
  expect tab.texts(css(".stamp")) == ["Closed"] and signature(tab) == name
  expect tab.count(css(".trail")) == 0
  expect tab.texts(css(".standing")) == ["It has to wait {wait}.", "Dev can sign then."]
  tab.click("Go to Mar 10")
  expect signature(tab) == "Dev"
}

// The hint is clipped unless it has moved up over the steps.
fn shows_more(tab: BrowserTab, window_height: Int) -> Bool {
  (hint, steps) = (tab.bounding_box(css(".more")), tab.bounding_box(css(".trail ol")))
  foot = hint.y + hint.height
  foot <= steps.y + steps.height and (foot - F64(window_height)).abs() < 1.0
}

test "a trail says that there's more just while the window's foot cuts it off" {
  set_time_limit(120s)
  tab = open_tab("/")
  tab.click("Nobody’s in")
  width = each(1280, 390)
  tab.resize(width, 1400)
  expect not shows_more(tab, 1400)
  tab.resize(width, 680)
  expect shows_more(tab, 680)
  tab.scroll_by(css(".slip"), 0.0, 400.0)
  expect not shows_more(tab, 680)
}
