// The sample's weekends and its holiday, as the whole page shows them.
import test_tabs { css, open_blank_tab, open_tab, wait }
import ./page_helpers { ask_as, go_to, row_of, rows_in, signature, slip, trail }

with test_tabs

test "a stuck request waits over the weekend, which isn't counted as stuck" {
  tab = open_tab("/")
  tab.click("Nobody’s in")
  expect slip(tab)
    == "Stuck | Nobody can sign | It has to wait 4 days. | Priya Raman can sign then. | Go to Mar 22"
  ask_as(tab, "Marcus", 18)
  expect slip(tab).ends_with("Ingrid Solberg can sign then. | Go to Mar 22")

  tab.click("Everyone")
  names = ["Sam Okafor", "Ingrid Solberg", "Helena Voss"]
  expect names.map(name => row_of(tab, name).stuck) == ["3", "5", "19"]
  ask_as(tab, "Ingrid", 18)
  expect tab.texts(css(".calendar .status")) == ["Nobody can sign Mar 17 – Mar 23"]
}

test "a Saturday and a holiday are closed, and offer the next day with a signer" {
  tab = open_tab("/")
  go_to(tab, 6)
  expect slip(tab)
    == "Closed | Saturday | It has to wait 2 days. | Marcus Bell can sign then. | Go to Mar 8"
  expect tab.count(css(".trail")) == 0 and tab.count(css(".reached, .lines .taken")) == 0

  go_to(tab, 26)
  expect slip(tab)
    == "Closed | Founders’ Day | It has to wait 3 days. | Priya Raman can sign then. | Go to Mar 29"
  tab.type("Amount", "200000")
  expect slip(tab)
    == "Closed | Founders’ Day | Waiting won’t help. The highest limit among the approvers is $100,000."
  tab.click("Everyone")
  expect rows_in(tab).map(row => row.signer) == List.filled(12, "Closed")
}

test "on a Saturday the page opens closed, and the cases still fall on working days" {
  tab = open_blank_tab()
  wait(24h * 5)
  tab.visit("/")
  expect tab.value("Date") == "2027-03-06" and slip(tab).starts_with("Closed | Saturday")
  tab.click("The deputy is away too")
  expect tab.value("Date") == "2027-03-01" and signature(tab) == "Wen Zhao"
  tab.click("Sam is the stand-in")
  expect tab.value("Date") == "2027-03-08"
  expect trail(tab) == "Priya (Away), Sam (Own request), Marcus (Can sign)"
}
