// Keeps hold of a saved chart that can't be read, so that it can be downloaded and mended.
import json
import storage
import ./company
import ./org { Org }
import ./stored { Saved }

// The saved text that was last found unreadable.
pub var latest_text: Text? = none

task follow_saves {
  restart on company.is_unreadable, company.org

  find_latest()
}

// Nothing reads this, but declaring it starts the watch. `follow_saves` would miss one unreadable
// text that follows another, or one that's saved over before this tab has heard of it.
live watch_of_other_tabs = storage.watch(stored.chart_key, on.outside_change: find_latest())

// The slot keeps a numbered copy of each unreadable text that it saves over, but none of one that
// it has had before. So the copy is made here, where it can always go last.
fn find_latest() {
  last = Storage.keys(:local).filter_map(copy_number).max()
  kept = if last is some(number) { Storage.get(:local, copy_key(number)) } else { none }
  @latest_text = unreadable_now() else kept

  // If there's no room for it, the slot won't save over the text either.
  if @latest_text != kept {
    _ = Storage.set(:local, copy_key((last else 0) + 1), @latest_text)
  }
}

// The slot may not have heard that the text has been replaced, so this tries it again.
fn unreadable_now() -> Text? {
  if not company.is_unreadable { return none }
  text = try Storage.get(:local, stored.chart_key)
  if json.try_decode<Saved<Org>>(text) is none { text } else { none }
}

// The copies are under "KEY.unread", "KEY.unread.2" and so on. That's how the storage library
// numbers its own, but it documents only the first. So if unreadable.tests fails with a new Stet,
// see whether the numbering has changed.
const first_copy_key = "{stored.chart_key}.unread"

fn copy_key(number: Int) -> Text {
  if number == 1 { first_copy_key } else { "{first_copy_key}.{number}" }
}

fn copy_number(key: Str) -> Int? {
  if key == first_copy_key { 1 } else { key.strip_prefix("{first_copy_key}.")?.to_int() }
}
