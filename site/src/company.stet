// The organization that the page is showing, which the browser keeps.
import locale
import storage
import extra/undo { History }
import ./org { Change, Org }
import ./people { Id }
import ./sample

pub var today = locale.local_date(Clock.now()) else panic("the clock is past the year 9999")

var history = History<Org>.new(max_steps: 100)

// Undo would erase another tab's work, so a change from there ends the history here.
live saved =
  storage.slot("organization", sample.company(@today), on.outside_change: @history.clear())

pub live org = @saved.value
pub live is_sample = @org == sample.company(@today)
pub live is_unreadable = @saved.is_unreadable
pub live can_undo = @history.can_undo()
pub live can_redo = @history.can_redo()

// Makes all of the changes as one step, or fails with a Problem and makes none.
pub fn apply(id: Id, changes: [Change]) {
  before = @saved.change(it => {
    var changed = copy it
    for change in changes { changed.apply(id, change) }
    replace(edit it, changed)
  })

  if before != @org { @history.record(before) }
}

pub fn step_back() {
  var current = copy @org
  if @history.undo(edit current) { @saved.set(current) }
}

pub fn step_forward() {
  var current = copy @org
  if @history.redo(edit current) { @saved.set(current) }
}
