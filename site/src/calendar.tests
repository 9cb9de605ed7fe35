import test_tabs { BrowserTab, css, open_tab }
import ./helpers { ann, away, dev, holiday, small_org }
import ./org { Org }
import ./page_helpers { open_form, open_on, type_days }
import ./schedule { Holiday, Schedule, monday_to_friday }

with test_tabs

fn has_bar(tab: BrowserTab, kind: Str, label: Str) -> Bool {
  tab.count(css(".bar-{kind}[aria-label='{label}']")) == 1
}

test "the strip names each day's signer, and the days that have none" {
  tab = open_tab("/")
  expected: List<Text> = [
    "Wen Zhao, Mar 1 – Mar 3",
    "Tomás Reyes, Mar 4 – Mar 5",
    "Marcus Bell, Mar 8 – Mar 11",
    "Wen Zhao, Mar 12",
    "Priya Raman, Mar 15 – Mar 16",
    "Priya Raman, Mar 22 – Mar 25",
  ]
  expect tab.count(css(".bar-signer")) == expected.size
  for label in expected { expect has_bar(tab, "signer", label) }
  expect tab.is_visible("Nobody can sign Mar 17 – Mar 19")
  expect tab.count(css(".day.stuck")) == 3
  expect tab.texts(css(".bar")) == [
    "Wen Zhao", "TR", "Closed", "Marcus Bell", "WZ", "Closed",
    "PR", "Nobody", "Closed", "Priya Raman", "", "Closed",
  ]
  expect tab.texts(css(".holidays span")) == ["Founders’ Day, Mar 26"]
}

test "a gap's bar lies under its days" {
  tab = open_tab("/")
  bar = tab.bounding_box(css(".bar-gap"))
  first = tab.bounding_box("Wednesday, March 17, 2027: nobody can sign")
  last = tab.bounding_box("Friday, March 19, 2027: nobody can sign")
  expect (bar.x - first.x).abs() < 1.0 and (bar.x + bar.width - last.x - last.width).abs() < 1.0
}

test "the strip follows the request's project, and agrees with the slip" {
  tab = open_tab("/")
  tab.type("Charged to", "Lighthouse")
  expect tab.texts(css(".bar-signer, .bar-gap"))
    == ["Noor Haddad", "TR", "Noor Haddad", "Noor Haddad", "Noor Haddad"]
  expect has_bar(tab, "signer", "Noor Haddad, Mar 15 – Mar 19")
  expect tab.is_visible("Someone can sign every working day")

  // On Sam's own team, nobody can sign on this day.
  tab.click("Thursday, March 18, 2027")
  expect tab.texts(css(".signature")) == ["Noor Haddad"]
  tab.click("Who’s away")
  expect tab.texts(css(".lane b")) == ["Noor Haddad", "Priya Raman"]
}

test "a larger amount widens the gap" {
  tab = open_tab("/")
  tab.type("Amount", "40000")
  expect tab.is_visible("Nobody can sign Mar 17 – Mar 23")
}

test "a stuck request offers the next day that works" {
  tab = open_tab("/")
  tab.click("Wednesday, March 17, 2027: nobody can sign")
  expect tab.texts(css(".signature")) == ["Nobody can sign"]
  expect tab.is_visible("It has to wait 5 days.")
  tab.click("Go to Mar 22")
  expect tab.texts(css(".signature")) == ["Priya Raman"]
}

test "a request that waiting won't help says why" {
  tab = open_tab("/")
  tab.type("Amount", "100000.01")
  expect tab.is_visible("Waiting won’t help. The highest limit among the approvers is $100,000.")
  tab.type("Who’s asking", "Helena")
  tab.press("enter")
  expect tab.is_visible("There’s no manager to ask, and nobody approves their own request.")
}

test "the arrows move by a day, and the buttons by a page" {
  tab = open_tab("/")
  tab.press_in("Monday, March 1, 2027", "left")
  expect tab.is_visible("Feb 1 – Feb 28") and tab.is_focused("Sunday, February 28, 2027: closed")
  tab.click("Today")
  tab.click("Four weeks later")
  expect tab.value("Date") == "2027-03-29" and tab.is_visible("Someone can sign every working day")
  tab.type("Date", "9999-12-31")
  tab.click("Four weeks later")
  expect tab.texts(css(".signature")) == ["Priya Raman"]
}

test "the lanes show who is away, and who covers for them" {
  tab = open_tab("/")
  tab.click("Who’s away")
  expect tab.texts(css(".lane b"))
    == ["Priya Raman", "Tomás Reyes", "Wen Zhao", "Marcus Bell", "Helena Voss"]
  expect has_bar(tab, "covered", "Sam Okafor, Mar 8")

  // Priya's trip lasts until Saturday, and Helena's handoff starts then.
  expect tab.count(css(".bar-uncovered[aria-label='Nobody, Mar 17 – Mar 19']")) == 3
  expect has_bar(tab, "covered", "Ingrid Solberg, Mar 22 – Mar 23")
  tab.click("Four weeks later")
  expect tab.texts(css(".lane")) == ["The request finds nobody away on these days."]
}

test "a lane shows a handoff only while its owner is away" {
  tab = open_form("Tomás", "Edit Training, Feb 28 – Mar 3")
  type_days(tab, 1, 2)
  tab.click("Save")
  tab.click("Who’s away")
  expect has_bar(tab, "covered", "Wen Zhao, Mar 1 – Mar 2")
}

// Only Cleo signs for Dev, and she's away from the 4th to the 11th.
fn open_with(holidays: List<Holiday>) -> BrowserTab {
  var staff = small_org().people
  staff[0].absences = [away(4, 11)]
  open_on(Org.of(staff, schedule: Schedule { week: monday_to_friday, holidays }), dev)
}

test "closed days are gray and aren't stuck, and a gap runs across them" {
  tab = open_with([holiday(8, 9), holiday(12, 12, name: "Feast")])
  expect tab.count(css(".day.closed")) == 11 and tab.count(css(".day.stuck")) == 4
  expect tab.is_visible("Nobody can sign Mar 4 – Mar 11")
  expect has_bar(tab, "closed", "Closed, Mar 6 – Mar 7")
  expect has_bar(tab, "holiday", "Fair, Mar 8 – Mar 9")
  expect tab.texts(css(".holidays span")) == ["Fair, Mar 8 – Mar 9", "Feast, Mar 12"]
  expect tab.is_visible("Friday, March 12, 2027: closed for Feast")

  tab.click("Who’s away")
  expect tab.count(css(".bar-uncovered")) == 2
  expect has_bar(tab, "uncovered", "Nobody, Mar 4 – Mar 5")
  expect has_bar(tab, "uncovered", "Nobody, Mar 10 – Mar 11")
}

test "the heading doesn't promise a signer on four weeks of holiday" {
  tab = open_with([holiday(1, 28)])
  expect tab.texts(css(".calendar .status")) == ["Closed on all of these days"]
  tab.click("Four weeks later")
  expect tab.texts(css(".calendar .status")) == ["Someone can sign every working day"]
  expect open_on(small_org(), ann).is_visible("Someone can sign every day")
}
