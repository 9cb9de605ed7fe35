import json
import test_tabs { BrowserTab, css, open_tab }
import ./helpers { away, hand_to }
import ./org { Org }
import ./page_helpers { center_on, signature }
import ./people { Dollars, Person }

with test_tabs

// Each manager has ten reports. Those numbered 10 to 19 are away in the first week, and each hands
// off to the next in one long circle.
fn open_large_company() -> BrowserTab {
  staff = List.filled_by(1_000, id => {
    var person = Person {
      id,
      name: "Wolfeschlegelsteinhausenbergerdorff {id}",
      limit: Dollars.units(1_000_000 - id),
    }

    if id > 0 { person.manager = id / 10 }
    if 10 <= id < 20 {
      person.absences.push(away(1, 7))
      person.handoffs.push(hand_to(10 + (id + 1) % 10, 1, 7))
    }

    person
  })

  tab = open_tab("/")
  tab.store(:local, "organization", "\{\"org\":{json.encode(Org.of(staff))}}")
  tab.store(:local, "requester", "123")
  tab.reload()
  tab
}

test "a company of a thousand gets out of a circle of ten" {
  set_time_limit(120s)
  tab = open_large_company()
  expect tab.count(css(".trail li")) == 11 and signature(tab).ends_with("dorff 1")
  tab.click("Everyone")
  expect tab.texts(css("tbody .badge"))[..2] == ["28", "0"]
}

test "the page fits a phone, even with long names" {
  set_time_limit(120s)
  tab = open_large_company()
  tab.resize(360, 740)
  center_on(tab, "dorff 1")
  tab.click("Who’s away")
  expect not tab.overflows_horizontally(css("html"))
  tab.click("Everyone")
  expect not tab.overflows_horizontally(css("html"))
}

test "clicking and typing at random breaks nothing" {
  set_time_limit(120s)
  open_tab("/").run_random_steps(80)
}
