// The organization that the page is showing, with its edits and their undoing.
import storage
import extra/undo { History }
import ./clock
import ./org { Change, Org, ScheduleChange }
import ./people { Id }
import ./sample
import ./stored { Saved }

// Another tab has saved a chart that this one hadn't shown yet.
pub data Overtaken {}

var history = History<Org>.new(max_steps: 100)

// Undo would erase another tab's work, so a change from there ends the history here.
live saved = storage.slot(
  stored.chart_key,
  Saved<Org> {},
  shows_notice: false,
  on.outside_change: @history.clear(),
)

live example = sample.company(clock.today)

pub live org = stored.from_saved(@saved.value, @example)
pub live is_sample = stored.is_sample(@saved.value)
pub live is_unreadable = @saved.is_unreadable
pub live is_unsaved = @saved.has_failed
pub live can_undo = @history.can_undo()
pub live can_redo = @history.can_redo()

// The lowest free id may have been someone else's, and a form or a request may still hold it. These
// have at most 15 digits, so that any program can read them from a download.
pub fn new_id() -> Id { Random.below(1_000_000_000_000_000) }

// What one Save or Delete does, and one Undo takes back.
pub type ChartEdit = record(id: Id, changes: List<Change>) | schedule(ScheduleChange)

// Makes the whole edit to the latest saved chart, or fails with a Problem and makes none of it.
pub fn apply(wanted: ChartEdit) {
  untouched = copy @example
  before = @saved.change(it => {
    latest = copy stored.from_saved(it, untouched)
    var changed = copy latest
    match wanted {
      :record(id, changes) => for change in changes { changed.apply(id, change) }
      :schedule(change) => changed.reschedule(change)
    }

    it = stored.to_save(changed, untouched)
    latest
  })

  if before != @org { @history.record(before) }
}

// This and the next two fail with Overtaken, and save nothing, if this tab's chart is out of date.
pub fn switch_to(other: Org) {
  before = copy @org
  replace_shown(other)
  if other != before { @history.record(before) }
}

pub fn step_back() {
  var current = copy @org
  if @history.undo(edit current) { replace_shown(current) }
}

pub fn step_forward() {
  var current = copy @org
  if @history.redo(edit current) { replace_shown(current) }
}

// A tab that was frozen may have missed a save, so this looks at what's there first.
fn replace_shown(other: Org) {
  (shown, untouched) = (copy @org, copy @example)
  @saved.change(it => {
    if stored.from_saved(it, untouched) != shown { fail Overtaken {} }
    it = stored.to_save(other, untouched)
  })
}
