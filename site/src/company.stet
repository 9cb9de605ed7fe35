// The organization that the page is showing, which the browser keeps.
import json { Json }
import locale
import storage
import time { Date }
import extra/undo { History }
import ./org { Change, Org, ScheduleChange }
import ./people { Id }
import ./problems { Problem }
import ./sample

const saved_key = "organization"

// The untouched sample is saved as none, so that its dates go on following today's.
data Saved { org: Org? = none }
Saved is Json

fn to_save(take current: Org, untouched: Org) -> Saved {
  Saved { org: if current == untouched { none } else { current } }
}

// Another tab has saved a chart that this one hadn't shown yet.
pub data Overtaken {}

pub var today = local_today()
var history = History<Org>.new(max_steps: 100)

// Undo would erase another tab's work, so a change from there ends the history here.
live saved =
  storage.slot(saved_key, Saved {}, shows_notice: false, on.outside_change: @history.clear())

live example = sample.company(@today)

pub live org = @saved.value.org else @example
pub live is_sample = @saved.value.org is none
pub live is_unreadable = @saved.is_unreadable
pub live is_unsaved = @saved.has_failed
pub live can_undo = @history.can_undo()
pub live can_redo = @history.can_redo()

// Saved text that couldn't be read. The slot moves it to a second key at the next save.
pub var unread_text: Text? = none

task find_unread_text {
  restart on @is_unreadable

  @unread_text = Storage.get(:local, if @is_unreadable { saved_key } else { "{saved_key}.unread" })
}

fn local_today() -> Date {
  locale.local_date(Clock.now()) else panic("the clock is past the year 9999")
}

task notice_midnight {
  loop {
    await sleep(1m)
    @today = local_today()
  }
}

// The lowest free id may have been someone else's, and a form or a request may still hold it. These
// have at most 15 digits, so that any program can read them from a download.
pub fn new_id() -> Id { Random.below(1_000_000_000_000_000) }

// Makes all of the changes as one step, or fails with a Problem and makes none.
pub fn apply(id: Id, changes: [Change]) {
  edit_latest(it => {
    for change in changes { it.apply(id, change) }
  })
}

pub fn reschedule(change: ScheduleChange) { edit_latest(it => it.reschedule(change)) }

fn edit_latest(change: fn(edit Org) fails Problem) {
  untouched = copy @example
  before = @saved.change(it => {
    latest = copy (it.org else untouched)
    var changed = copy latest
    change(edit changed)
    it = to_save(changed, untouched)
    latest
  })

  if before != @org { @history.record(before) }
}

// This and the next two fail with Overtaken, and save nothing, if this tab's chart is out of date.
pub fn switch_to(other: Org) {
  before = copy @org
  replace_shown(other)
  if other != before { @history.record(before) }
}

pub fn step_back() {
  var current = copy @org
  if @history.undo(edit current) { replace_shown(current) }
}

pub fn step_forward() {
  var current = copy @org
  if @history.redo(edit current) { replace_shown(current) }
}

// A tab that was frozen may have missed a save, so this looks at what's there first.
fn replace_shown(other: Org) {
  (shown, untouched) = (copy @org, copy @example)
  @saved.change(it => {
    if (it.org else untouched) != shown { fail Overtaken {} }
    it = to_save(other, untouched)
  })
}
