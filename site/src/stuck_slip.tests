// The stand-in that a stuck slip suggests, as the whole page shows it.
import test_tabs { BrowserTab, css, open_tab }
import ./helpers { hand_to, march, noor, priya, tomas }
import ./org { Details }
import ./page_helpers {
  as_saved, ask_as, center_on, chart_in, go_to, open_form, people_in, revise, save_elsewhere,
  saved_text, signature, slip, suggestion, trail, type_days,
}
import ./sample

with test_tabs

const set_up = "Set up this handoff"
const tomas_for_priya = "Tomás Reyes could sign it for Priya Raman"

// Sam asks on the Thursday when Priya, Marcus and Helena are all away.
fn open_stuck(amount: Str = "2800") -> BrowserTab {
  tab = open_tab("/")
  tab.type("Amount", amount)
  go_to(tab, 18)
  tab
}

test "a stuck slip suggests a stand-in below the day that it offers" {
  tab = open_stuck()
  expect slip(tab)
    == "Stuck | Nobody can sign | It has to wait 4 days. | Priya Raman can sign then. | Go to Mar 22"
  expect suggestion(tab) == tomas_for_priya
}

test "the suggestion follows the amount, and is never Sam himself" {
  tab = open_stuck()
  for (amount, expected) in [
    ("2400", tomas_for_priya),
    ("3000", tomas_for_priya),
    ("3000.01", "Noor Haddad could sign it for Priya Raman"),
    ("5000", "Wen Zhao could sign it for Priya Raman"),
    ("5000.01", "Wen Zhao could sign it for Marcus Bell"),
    ("25000.01", "Ingrid Solberg could sign it for Helena Voss"),
  ] {
    tab.type("Amount", amount)
    expect suggestion(tab) == expected
  }
}

test "nobody is suggested on their day off" {
  tab = open_stuck(amount: "5000")
  center_on(tab, "Wen")
  tab.click("Edit")
  tab.click("Friday")
  tab.click("Save")
  go_to(tab, 19)
  expect suggestion(tab) == "Ingrid Solberg could sign it for Priya Raman"
}

test "a tie goes to whoever is first in the form's list, whatever the case and accents" {
  tab = open_stuck()
  revise(tab, "Felix", "Spending limit", "3000")
  expect suggestion(tab) == "Felix Novak could sign it for Priya Raman"
  revise(tab, "Tomás", "Name", "émile")
  expect suggestion(tab) == "émile could sign it for Priya Raman"
}

test "the requester's reports aren't suggested" {
  tab = open_stuck()
  ask_as(tab, "Priya", 18)
  expect suggestion(tab) == "Noor Haddad could sign it for Marcus Bell"
  ask_as(tab, "Marcus", 18)
  expect suggestion(tab) == "Grace Kim could sign it for Helena Voss"
}

test "nothing is added to a slip that's signed or closed, or has nobody to suggest" {
  tab = open_stuck()
  expect tab.count(css(".suggestion")) == 1
  go_to(tab, 1)
  expect signature(tab) == "Wen Zhao" and tab.count(css(".suggestion")) == 0
  go_to(tab, 20)
  expect slip(tab).starts_with("Closed | Saturday") and tab.count(css(".suggestion")) == 0

  go_to(tab, 18)
  tab.type("Amount", "60000")
  expect slip(tab).ends_with("Helena Voss can sign then. | Go to Mar 24")
  expect tab.count(css(".suggestion")) == 0

  tab.type("Amount", "2800")
  ask_as(tab, "Helena", 18)
  expect signature(tab) == "Nobody can sign" and tab.count(css(".suggestion")) == 0
}

// The open form's heading, who it says would sign, its dates and its cap.
fn form(tab: BrowserTab) -> Text {
  signer = tab.texts(css(".effect")).join("").cut(' ').0
  days = "{tab.value("First day")} to {tab.value("Last day")}"
  "{tab.texts(css("dialog h2")).join("")} | {signer} | {days} | {tab.value("Cap")}"
}

const offered_form = "Handoff from Priya Raman | Tomás | 2027-03-17 to 2027-03-20 | "

test "the button opens the handoff form filled in, and Cancel changes nothing" {
  tab = open_stuck()
  tab.click(set_up)
  expect form(tab) == offered_form and tab.value("Who stands in") == "{tomas}"
  expect saved_text(tab) is none
  tab.type("Cap", "100")
  tab.click("Cancel")
  expect tab.is_disabled("Undo") and chart_in(tab) == sample.company(march(1))
  expect tab.texts(css(".profile h2")) == ["Sam Okafor"]

  tab.click(set_up)
  expect form(tab) == offered_form
}

test "saving from the Everyone tab closes the gap, and one Undo brings it back" {
  tab = open_stuck()
  tab.click("Everyone")
  expect tab.count(css(".day.stuck")) == 3
  tab.click(set_up)
  tab.click("Save")
  expect slip(tab) == "Can sign | Tomás Reyes | On behalf of Priya Raman, up to $3,000"
  expect tab.texts(css(".slip header p"))
    == ["$2,800", "for Sam Okafor", "Thursday, March 18, 2027"]
  expect tab.count(css(".day.stuck, dialog, .suggestion")) == 0 and tab.count(css(".everyone")) == 1
  expect tab.is_focused(css(".slip"))

  var expected = sample.company(march(1)).people
  expected[priya].handoffs.push(hand_to(tomas, 17, 20))
  expect people_in(tab) == expected

  tab.click("Undo")
  expect signature(tab) == "Nobody can sign" and suggestion(tab) == tomas_for_priya
  expect tab.is_disabled("Undo")
}

test "a day off is handed off for that day alone" {
  tab = open_stuck(amount: "12000")
  ask_as(tab, "Tomás", 19)
  tab.type("Charged to", "Annual report")
  expect suggestion(tab) == "Ingrid Solberg could sign it for Grace Kim"
  tab.click(set_up)
  expect form(tab) == "Handoff from Grace Kim | Ingrid | 2027-03-19 to 2027-03-19 | "
  tab.click("Save")
  expect slip(tab) == "Can sign | Ingrid Solberg | On behalf of Grace Kim, up to $15,000"
}

test "a stand-in who's away is given a stand-in of their own" {
  tab = open_form("Priya", "Add a handoff")
  tab.type("Who stands in", "Marcus Bell, Head of product")
  type_days(tab, 17, 19)
  tab.click("Save")
  tab.type("Amount", "2800")
  go_to(tab, 18)
  expect suggestion(tab) == "Tomás Reyes could sign it for Marcus Bell"
  tab.click(set_up)
  expect form(tab) == "Handoff from Marcus Bell | Tomás | 2027-03-17 to 2027-03-19 | "
  tab.click("Save")
  expect trail(tab) == "Priya (Away), Marcus (Away), Tomás (Can sign)"
}

test "every field of the offered handoff can be changed" {
  tab = open_stuck()
  tab.click(set_up)
  tab.type("Who stands in", "Noor Haddad, Staff engineer")
  type_days(tab, 18, 19)
  tab.type("Cap", "2900")
  tab.click("Save")

  var expected = sample.company(march(1)).people
  expected[priya].handoffs.push(hand_to(noor, 18, 19, cap: 2_900))
  expect people_in(tab) == expected
}

test "the form keeps what was typed when another tab changes the suggestion, or ends it" {
  (tab, other) = (open_stuck(), open_tab("/"))
  tab.click(set_up)
  tab.type("Cap", "2900")

  // The chart's center isn't what this form is about.
  revise(other, "Sam", "Name", "Samuel")
  revise(other, "Felix", "Spending limit", "3000")
  expect suggestion(tab).starts_with("Felix") and form(tab) == "{offered_form}2900"
  center_on(other, "Marcus")
  other.click("Delete Travel, Mar 15 – Mar 19")
  expect signature(tab) == "Marcus Bell" and form(tab) == "{offered_form}2900"
  tab.click("Save")
  expect people_in(other)[priya].handoffs.last() == hand_to(tomas, 17, 20, cap: 2_900)
}

table Clash | complaint: Str {
  renamed   | "This has changed since you opened it. Cancel, and look at it again."
  removed   | "This has changed since you opened it. Cancel, and look at it again."
  covered   | "Two handoffs from one person can’t share a day."
}

test "the form is refused if another tab has renamed, removed or covered its person" {
  tab = open_stuck()
  tab.click(set_up)
  var org = sample.company(march(1))
  was = copy org.people[priya]
  clash = each(Clash.all)
  org.apply(priya, match clash {
    :renamed => :revise(Details.of(was), Details { ..Details.of(was), name: "Hugo" })
    :removed => :remove(was)
    :covered => :handoff(none, hand_to(noor, 18, 18))
  })

  save_elsewhere(tab, as_saved(org))
  tab.click("Save")
  expect tab.is_visible(clash.complaint) and saved_text(tab) == as_saved(org)
}

test "the suggestion and its form fit a phone" {
  set_time_limit(120s)
  tab = open_stuck()
  tab.resize(360, 740)
  expect not tab.overflows_horizontally(css("html"))
  tab.click(set_up)
  box = tab.bounding_box(css("dialog"))
  expect box.x >= 0.0
    and box.x + box.width <= 360.0
    and box.y >= 0.0
    and box.y + box.height <= 740.0
  tab.click("Save")
  expect signature(tab) == "Tomás Reyes"
}
