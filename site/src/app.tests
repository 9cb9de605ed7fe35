import test_tabs { BrowserTab, css, open_tab, wait }
import ./helpers { away, hand_to }
import ./model { Desk, Question, Rota }
import ./org { Org }
import ./page_helpers { center_on, open_on, rows_in, signature, suggestion }
import ./people { Dollars, Person }

with test_tabs

// Each manager has ten reports. Those numbered 10 to 19 are away in the first week, and each hands
// off to the next in one long circle.
fn open_large_company() -> BrowserTab {
  staff = List.filled_by(1_000, id => {
    var person = Person {
      id,
      name: "Wolfeschlegelsteinhausenbergerdorff {id}",
      limit: Dollars.units(1_000_000 - id),
    }

    if id > 0 { person.manager = id / 10 }
    if 10 <= id < 20 {
      person.absences.push(away(1, 7))
      person.handoffs.push(hand_to(10 + (id + 1) % 10, 1, 7))
    }

    person
  })

  open_on(Org.of(staff), 123)
}

test "a company of a thousand gets out of a circle of ten" {
  set_time_limit(120s)
  tab = open_large_company()
  expect tab.count(css(".trail li")) == 11 and signature(tab).ends_with("dorff 1")
  tab.click("Everyone")
  wait(1s)
  expect tab.texts(css("tbody .badge"))[..2] == ["28", "0"]
}

test "the page fits a phone, even with long names" {
  set_time_limit(120s)
  tab = open_large_company()
  tab.resize(360, 740)
  center_on(tab, "dorff 1")
  tab.click("Who’s away")
  expect not tab.overflows_horizontally(css("html"))
  tab.click("Everyone")
  wait(1s)
  expect not tab.overflows_horizontally(css("html"))
}

test "the slip, the trail, the chart, the calendar and the table agree with a plain model" (
  desks: [Desk; 5],
  question: Question,
  rota: Rota,
) {
  set_time_limit(120s)
  tab = open_on(model.org_of(desks, rota: rota), question.requester)
  tab.type("Amount", "0.0{question.cents}")
  if question.is_for_project and desks[question.requester].lead != question.requester {
    tab.type("Charged to", model.project)
  }

  tab.type("Date", "2027-03-0{question.day}")
  signer = model.signer_on(desks, question, question.day, rota: rota)
  signers: List<Text> = if signer is some(seat) { ["P{seat}"] } else { [] }
  is_closed = rota.is_closed(question.day)
  if is_closed {
    expect tab.texts(css(".stamp")) == ["Closed"] and tab.count(css(".trail")) == 0
  } else {
    expect signature(tab) == (signers.first() else "Nobody can sign")
  }

  expect tab.texts(css(".trail li:has(.signs) .who")) == signers
  expect Set.of(tab.texts(css(".person.signer b"))) == Set.of(signers)
  expect tab.count(css(".day.stuck[aria-pressed=true]"))
    == (if is_closed { 0 } else { 1 - signers.size })

  offered = model.suggestion(desks, question, rota)
  expect suggestion(tab) == (offered.map(it => "P{it.1} could sign it for P{it.0}") else "")

  // The table ignores the project.
  tab.click("Everyone")
  rows = rows_in(tab)
  for requester in 0..5 {
    own = Question { ..question, requester, is_for_project: false }
    row = rows.first_where(it => it.name == "P{requester}") else panic("everyone has a row")
    working = List.filled_by(28, at => at + 1).filter(day => not rota.is_closed(day))
    stuck = working.count(day => model.signer_on(desks, own, day, rota: rota) is none)
    named = model.signer_on(desks, own, question.day, rota: rota).map(it => "P{it}") else "Nobody"
    expect row.signer == (if is_closed { "Closed" } else { named })
    expect row.stuck == "{stuck}"
  }
}

test "clicking and typing at random breaks nothing" {
  set_time_limit(120s)
  open_tab("/").run_random_steps(80)
}
