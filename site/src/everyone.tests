import test_tabs { css, open_tab }

with test_tabs

test "each row has that person's own signer and stuck days, with the worst first" {
  tab = open_tab("/")
  tab.click("Sam is the stand-in")
  tab.click("Everyone")
  expect tab.count(css("tbody b")) == 12
  names = tab.texts(css("tbody b"))
  cells = tab.texts(css("tbody td:not(:first-child)"))
  rows = List.filled_by(12, at => "{names[at]}: {cells[4 * at..4 * at + 4].join(" / ")}")
  expect rows[0] == "Helena Voss: In / $100,000 / Nobody / 19"
  expect rows[1] == "Ingrid Solberg: In / $50,000 / Helena Voss / 5"
  expect rows.has("Sam Okafor: In / $2,500 / Marcus Bell / 3")
  expect rows.has("Tomás Reyes: In / $3,000 / Sam Okafor / 3")
  expect rows.has("Priya Raman: Vacation / $5,000 / Marcus Bell / 3")
  expect rows.has("Noor Haddad: In / $4,000 / Wen Zhao / 0")
}

test "a row leads to its person in the chart, and so does a name in the trail" {
  tab = open_tab("/")
  tab.click("Everyone")
  tab.click("Show Grace Kim in the chart")
  expect tab.is_visible("Around Grace Kim on Mar 1")
  tab.click("Everyone")
  tab.click(css(".trail .who", text: "Priya Raman"))
  expect tab.is_visible("Around Priya Raman on Mar 1")
}
