// The stand-in that a stuck slip suggests, as the whole page shows it.
import test_tabs { BrowserTab, css, open_tab }
import ./page_helpers { ask_as, center_on, go_to, revise, signature, slip, suggestion }

with test_tabs

const tomas_for_priya = "Tomás Reyes could sign it for Priya Raman"

// Sam asks on the Thursday when Priya, Marcus and Helena are all away.
fn open_stuck(amount: Str = "2800") -> BrowserTab {
  tab = open_tab("/")
  tab.type("Amount", amount)
  go_to(tab, 18)
  tab
}

test "a stuck slip suggests a stand-in below the day that it offers" {
  tab = open_stuck()
  expect slip(tab)
    == "Stuck | Nobody can sign | It has to wait 4 days. | Priya Raman can sign then. | Go to Mar 22"
  expect suggestion(tab) == tomas_for_priya
}

test "the suggestion follows the amount, and is never Sam himself" {
  tab = open_stuck()
  for (amount, expected) in [
    ("2400", tomas_for_priya),
    ("3000", tomas_for_priya),
    ("3000.01", "Noor Haddad could sign it for Priya Raman"),
    ("5000", "Wen Zhao could sign it for Priya Raman"),
    ("5000.01", "Wen Zhao could sign it for Marcus Bell"),
    ("25000.01", "Ingrid Solberg could sign it for Helena Voss"),
  ] {
    tab.type("Amount", amount)
    expect suggestion(tab) == expected
  }
}

test "nobody is suggested on their day off" {
  tab = open_stuck(amount: "5000")
  center_on(tab, "Wen")
  tab.click("Edit")
  tab.click("Friday")
  tab.click("Save")
  go_to(tab, 19)
  expect suggestion(tab) == "Ingrid Solberg could sign it for Priya Raman"
}

test "a tie goes to whoever is first in the form's list, whatever the case and accents" {
  tab = open_stuck()
  revise(tab, "Felix", "Spending limit", "3000")
  expect suggestion(tab) == "Felix Novak could sign it for Priya Raman"
  revise(tab, "Tomás", "Name", "émile")
  expect suggestion(tab) == "émile could sign it for Priya Raman"
}

test "the requester's reports aren't suggested" {
  tab = open_stuck()
  ask_as(tab, "Priya", 18)
  expect suggestion(tab) == "Noor Haddad could sign it for Marcus Bell"
  ask_as(tab, "Marcus", 18)
  expect suggestion(tab) == "Grace Kim could sign it for Helena Voss"
}

test "nothing is added to a slip that's signed or closed, or has nobody to suggest" {
  tab = open_stuck()
  expect tab.count(css(".suggestion")) == 1
  go_to(tab, 1)
  expect signature(tab) == "Wen Zhao" and tab.count(css(".suggestion")) == 0
  go_to(tab, 20)
  expect slip(tab).starts_with("Closed | Saturday") and tab.count(css(".suggestion")) == 0

  go_to(tab, 18)
  tab.type("Amount", "60000")
  expect slip(tab).ends_with("Helena Voss can sign then. | Go to Mar 24")
  expect tab.count(css(".suggestion")) == 0

  tab.type("Amount", "2800")
  ask_as(tab, "Helena", 18)
  expect signature(tab) == "Nobody can sign" and tab.count(css(".suggestion")) == 0
}
