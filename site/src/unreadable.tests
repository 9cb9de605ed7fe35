// The chart that the page last couldn't read can be downloaded, and once mended it opens as it was.
import test_tabs { BrowserTab, css, open_blank_tab, open_tab }
import ./helpers { small_org }
import ./page_helpers {
  add_report, as_saved, chart_in, chart_key, choose, open_chart, save_elsewhere, saved_text,
  signature,
}
import ./schedule { monday_to_friday }

with test_tabs

// Cuts the last "}" off what the browser has saved.
fn damage(tab: BrowserTab) {
  saved = saved_text(tab) else panic("a chart has been saved")
  save_elsewhere(tab, saved[..saved.size - 1], is_heard: false)
  tab.reload()
}

fn unreadable_download(tab: BrowserTab) -> Text {
  choose(tab, "Download the unreadable chart")
  files = tab.downloads()
  files[files.size - 1].text()
}

fn refusal(tab: BrowserTab) -> Text { tab.texts(css(".toast")).join("") }

fn with_ola_damaged() -> BrowserTab {
  tab = open_tab("/")
  add_report(tab, "Ola")
  damage(tab)
  tab
}

test "a saved chart that breaks the rules is set aside, and the page says so" {
  tab = open_tab("/")
  save_elsewhere(tab, `{"org":{"people":[{"id":1,"name":"Ann","manager":1,"limit":5}]}}`)
  tab.reload()
  expect tab.has_text(css(".alert"), "couldn’t be read") and signature(tab) == "Wen Zhao"
}

test "a saved chart that can't be read can be downloaded, whatever has replaced it since" {
  set_time_limit(120s)
  sound = as_saved(small_org())
  damaged: Text = each(sound.replace("Cleo", ""), sound.replace("]", ""))
  tab = open_tab("/")
  save_elsewhere(tab, damaged)
  if each(false, true) { choose(tab, "Start your own chart") }
  if each(false, true) { add_report(tab, "Ola") }
  if each(false, true) { tab.reload() }
  expect unreadable_download(tab) == damaged
}

test "a mended download opens with its people, its week and its holidays, and is kept" {
  tab = with_ola_damaged()
  open_chart(tab, "{unreadable_download(tab)}}".bytes)
  expect refusal(tab) == ""
  if each(false, true) { tab.reload() }
  org = chart_in(tab)
  expect org.people.size == 13 and org.people[12].name == "Ola"
  expect org.schedule.week == monday_to_friday
  expect org.schedule.holidays.map(it => it.name) == ["Founders’ Day"]
  expect not tab.has_text(css("body"), "couldn’t be read")
}

test "a download that's still damaged is refused for what's wrong with it" {
  tab = with_ola_damaged()
  cut = unreadable_download(tab)
  mended = "{cut}}"
  (text, why) = each(
    (cut, "ends too soon"),
    (mended.replace(`"cap"`, `"cpa"`), "cpa isn't allowed here"),
    (mended.replace(`"cap"`, `"cap":1,"cap"`), "appears twice"),
    (mended.replace("Ola", ""), "Everyone needs a name."),
  )
  open_chart(tab, text.bytes)
  expect refusal(tab).contains(why)
  expect tab.has_text(css("body"), "couldn’t be read") and chart_in(tab).people.size == 12
}

test "the folder button offers and opens every download, under the name that it was given" {
  set_time_limit(120s)
  tab = open_tab("/")
  add_report(tab, each("Ola", `"org": {}`))

  // Once its edit is undone, the sample is saved without its people.
  if each(false, true) { tab.click("Undo") }
  saved = chart_in(tab)
  damage(tab)
  _ = unreadable_download(tab)
  [whole, cut] = tab.downloads() else panic("there are two downloads")
  for (name, text) in [(whole.name, whole.text()), (cut.name, "{cut.text()}}")] {
    other = open_tab("/", browser: name)
    choose(other, "Start your own chart")
    open_chart(other, text.bytes)
    expect refusal(other) == ""
    other.click("Replace")
    expect chart_in(other) == saved
    offered = other.attribute(css("input[type=file]"), "accept") else ""
    expect offered.split(',').list().any(ending => name.ends_with(ending))
  }
}

fn who_is_in_download(tab: BrowserTab) -> List<Str> {
  text = unreadable_download(tab)
  ["Ola", "Bea", "Cy", "Dee"].filter(name => text.contains("\"{name}\""))
}

test "the download is of the chart that was damaged last" {
  set_time_limit(120s)
  tab = with_ola_damaged()
  add_report(tab, "Bea")
  damage(tab)
  add_report(tab, "Cy")
  expect who_is_in_download(tab) == ["Bea"]
  tab.reload()
  expect who_is_in_download(tab) == ["Bea"]
  damage(tab)
  add_report(tab, "Dee")
  expect who_is_in_download(tab) == ["Cy"]
}

// Each mark gives a different unreadable text.
type Event =
  | damaged_and_reloaded(mark: Int)
  | damaged_elsewhere(mark: Int)
  | mended_in_storage
  | edit_made
  | edit_with_no_room
  | reload

fn live_through(events: [Event]) {
  tab = open_tab("/")
  var latest: Text? = none
  for at, event in events {
    match event {
      :damaged_and_reloaded(mark) | :damaged_elsewhere(mark) => {
        damaged = "\{{mark}"
        latest = damaged
        save_elsewhere(tab, damaged, is_heard: event is :damaged_elsewhere(_))
        if event is :damaged_and_reloaded(_) { tab.reload() }
        expect tab.has_text(css("body"), "couldn’t be read")
      }
      :mended_in_storage => save_elsewhere(tab, as_saved(small_org()))
      :edit_made | :edit_with_no_room => {
        tab.set_storage_full(event == :edit_with_no_room)
        add_report(tab, "P{at}")
        tab.set_storage_full(false)
      }
      :reload => tab.reload()
    }

    if latest is some(text) { expect unreadable_download(tab) == text }
  }
}

test "whatever happens, the download is what the page last couldn't read" {
  set_time_limit(120s)
  events: List<Event> = [
    :damaged_and_reloaded(1), :damaged_elsewhere(3), :mended_in_storage, :edit_made,
    :edit_with_no_room, :reload,
  ]

  live_through([
    :damaged_and_reloaded(1), :edit_made, :damaged_and_reloaded(2), each(events), each(events),
    :edit_made, :reload,
  ])
}

test "the download is the latest of more than ten" {
  set_time_limit(120s)
  live_through(
    List.filled_by(12, at => at).flat_map(at => [Event.damaged_and_reloaded(at), :edit_made])
      + [:reload]
  )
}

test "the download is the latest of the copies that are already in the browser" {
  tab = open_blank_tab()
  save_elsewhere(tab, as_saved(small_org()))
  tab.store(:local, "{chart_key}.unread", "\{1")
  tab.store(:local, "{chart_key}.unread.2", "\{2")
  tab.visit("/")
  expect unreadable_download(tab) == "\{2"
}

test "the download is the latest even if there's no room for a copy" {
  tab = with_ola_damaged()
  add_report(tab, "Bea")
  tab.set_storage_full(true)
  damage(tab)
  add_report(tab, "Cy")
  expect who_is_in_download(tab) == ["Bea"]
  tab.set_storage_full(false)
  add_report(tab, "Dee")
  tab.reload()
  expect who_is_in_download(tab) == ["Bea"]
}

test "two tabs that find the same damage keep one copy, which either can download" {
  tab = with_ola_damaged()
  other = open_tab("/")
  add_report(other, "Bea")
  damage(other)
  add_report(other, "Cy")
  expect who_is_in_download(tab) == ["Bea"] and who_is_in_download(other) == ["Bea"]
  expect tab.stored_keys(:local).count(key => key.contains("unread")) == 2
}
