// The chart that the page last couldn't read can be downloaded, and once mended it opens as it was.
import test_tabs { BrowserTab, css, open_tab }
import ./model { Desk, Rota }
import ./page_helpers { add_report, chart_in, choose, open_chart, open_on }
import ./schedule { monday_to_friday }

with test_tabs

// Cuts the last "}" off what the browser has saved.
fn damage(tab: BrowserTab) {
  saved = tab.stored(:local, "organization") else panic("a chart has been saved")
  tab.store(:local, "organization", saved[..saved.size - 1], is_heard: false)
  tab.reload()
}

fn unreadable_download(tab: BrowserTab) -> Text {
  choose(tab, "Download the unreadable chart")
  files = tab.downloads()
  files[files.size - 1].text()
}

fn refusal(tab: BrowserTab) -> Text { tab.texts(css(".toast")).join("") }

fn with_ola_damaged() -> BrowserTab {
  tab = open_tab("/")
  add_report(tab, "Ola")
  damage(tab)
  tab
}

test "a mended download opens with its people, its week and its holidays, and is kept" {
  tab = with_ola_damaged()
  open_chart(tab, "{unreadable_download(tab)}}".bytes)
  expect refusal(tab) == ""
  if each(false, true) { tab.reload() }
  org = chart_in(tab)
  expect org.people.size == 13 and org.people[12].name == "Ola"
  expect org.schedule.week == monday_to_friday
  expect org.schedule.holidays.map(it => it.name) == ["Founders’ Day"]
  expect not tab.has_text(css("body"), "couldn’t be read")
}

test "a download that's still damaged is refused for what's wrong with it" {
  tab = with_ola_damaged()
  cut = unreadable_download(tab)
  mended = "{cut}}"
  cap = mended.find_bytes(`"cap"`) else panic("Helena's handoff has a cap")
  (text, why) = each(
    (cut, "ends"),
    (mended.replace(`"cap"`, `"cpa"`), "the name at column {mended[..cap].char_count() + 1} "),
    (mended.replace("Ola", ""), "Everyone needs a name."),
  )
  open_chart(tab, text.bytes)
  expect refusal(tab).contains(why)
  expect tab.has_text(css("body"), "couldn’t be read") and chart_in(tab).people.size == 12
}

// Takes each of the menu's downloads to another browser, under the name that it was given.
fn expect_every_download_to_open(tab: BrowserTab) {
  saved = chart_in(tab)
  damage(tab)
  _ = unreadable_download(tab)
  [whole, cut] = tab.downloads() else panic("there are two downloads")
  for (name, text) in [(whole.name, whole.text()), (cut.name, "{cut.text()}}")] {
    other = open_tab("/", browser: name)
    choose(other, "Start your own chart")
    open_chart(other, text.bytes)
    expect refusal(other) == ""
    other.click("Replace")
    expect chart_in(other) == saved
    offered = other.attribute(css("input[type=file]"), "accept") else ""
    expect offered.split(',').list().any(ending => name.ends_with(ending))
  }
}

test "the folder button offers and opens every download of any chart" (
  desks: [Desk; 5],
  rota: Rota,
) {
  set_time_limit(120s)
  tab = open_on(model.org_of(desks, rota: rota), 0)

  // After an edit, what's saved is the page's own writing.
  add_report(tab, "Ola")
  expect_every_download_to_open(tab)
}

test "so it does of the sample, which is saved without its people once an edit is undone" {
  tab = open_tab("/")
  add_report(tab, "Ola")
  tab.click("Undo")
  expect_every_download_to_open(tab)
}
