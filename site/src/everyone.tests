import test_tabs { BrowserTab, becomes_true, css, open_tab, wait }
import ./helpers { away }
import ./org { Org }
import ./page_helpers { as_saved, go_to, open_on, row_of, rows_in, save_elsewhere, signature }
import ./people { Limit, Person }

with test_tabs

test "each row has that person's own signer and stuck days, with the worst first" {
  tab = open_tab("/")
  tab.click("Sam is the stand-in")
  tab.click("Everyone")
  expect tab.count(css("tbody b")) == 12
  rows = rows_in(tab).map(it => "{it.name}: {it.that_day} / {it.limit} / {it.signer} / {it.stuck}")
  expect rows[0] == "Helena Voss: In / $100,000 / Nobody / 19"
  expect rows[1] == "Ingrid Solberg: In / $50,000 / Helena Voss / 5"
  expect rows.has("Sam Okafor: In / $2,500 / Marcus Bell / 3")
  expect rows.has("Tomás Reyes: In / $3,000 / Sam Okafor / 3")
  expect rows.has("Priya Raman: Vacation / $5,000 / Marcus Bell / 3")
  expect rows.has("Noor Haddad: In / $4,000 / Wen Zhao / 0")
}

test "a row leads to its person in the chart, and so does a name in the trail" {
  tab = open_tab("/")
  tab.click("Everyone")
  tab.click("Show Grace Kim in the chart")
  expect tab.is_visible("Around Grace Kim on Mar 1")
  tab.click("Everyone")
  tab.click(css(".trail .who", text: "Priya Raman"))
  expect tab.is_visible("Around Priya Raman on Mar 1")
}

test "the chosen order outlasts a new amount, and a blank one asks for an amount" {
  tab = open_tab("/")
  tab.click("Everyone")
  tab.click("Own limit")
  order = rows_in(tab).map(row => row.name)
  expect order[2] == "Felix Novak" and order.last() == "Helena Voss"

  tab.type("Amount", "4000")
  expect rows_in(tab).map(row => row.name) == order
  row = row_of(tab, "Sam Okafor")
  expect row.signer == "Marcus Bell" and row.stuck == "3"
  tab.type("Amount", "")
  expect tab.is_visible("Enter an amount and a date to see who would sign for each person.")
}

// Top manages Mid, who is away on Mar 2 and manages everyone else.
fn crowd(mids_limit: Limit) -> Org {
  Org.of(List.filled_by(250, id => match id {
    0 => Person { id, name: "Top", limit: 9_000 }
    1 => Person { id, name: "Mid", manager: 0, limit: mids_limit, absences: [away(2, 2)] }
    else => Person { id, name: "Clerk {id}", manager: 1, limit: 0 }
  }))
}

// The slip is a clerk's, so every clerk's row should agree with it.
fn clerks_signers(tab: BrowserTab) -> List<Text> {
  Set.of(rows_in(tab).filter(row => row.name.starts_with("Clerk")).map(row => row.signer)).keys()
}

type Change = amount | day | chart

test "no row is ever shown for an earlier request or chart, however quickly they change" {
  set_time_limit(120s)
  tab = open_on(crowd(3_000), 2)
  tab.click("Everyone")
  if each(false, true) {
    expect becomes_true(5s, () => clerks_signers(tab) == ["Mid"])
  }

  change = each(Change.all)
  always(
    () => clerks_signers(tab).all(name => name == signature(tab)),
    () => {
      match change {
        :amount => tab.type("Amount", "4000")
        :day => go_to(tab, 2)
        :chart => save_elsewhere(tab, as_saved(crowd(100)))
      }

      wait(5s)
    },
  )

  expect clerks_signers(tab) == ["Top"] and tab.has_text(css(".everyone"), "of 250")
}

test "a large table says that it's working until it has its rows" {
  tab = open_on(crowd(3_000), 2)
  tab.click("Everyone")
  expect tab.count(css("table[aria-busy=true]")) == 1 and tab.count(css("tbody b")) == 0
  wait(1s)
  expect tab.count(css("table[aria-busy=true]")) == 0 and clerks_signers(tab) == ["Mid"]
}
