// What each change should do. This is only used in proofs, and is kept apart from the code on
// purpose, so that one slip can't change both.
part of org

pub spec fn is_carried_out(before: [Person], id: Id, change: Change, after: [Person]) -> Bool {
  match change {
    :hire(Details { name, title, manager, limit, days_off }) =>
      after == before + [Person { id, name, title, manager, limit, days_off }]
    :remove(seen) => {
      staying = before.filter(person => person.id != id)
      after.size == staying.size and any leaver in before {
        leaver.id == id
          and leaver == seen
          and every at, was in staying { is_untied(was, leaver, after[at]) }
      }
    }
    else => {
      subject = if change is :take_on(report) { report } else { id }
      after.size == before.size
        and (any was in before { was.id == subject })
        and every at, was in before {
          if was.id == subject { is_edited(was, id, change, after[at]) } else { after[at] == was }
        }
    }
  }
}

spec fn is_edited(was: Person, id: Id, change: Change, now: Person) -> Bool {
  match change {
    :revise(seen, Details { name, title, manager, limit, days_off }) => {
      current = Details {
        name: was.name,
        title: was.title,
        manager: was.manager,
        limit: was.limit,
        days_off: was.days_off,
      }

      seen == current and now == Person { ..was, name, title, manager, limit, days_off }
    }
    :take_on(_) => was.manager is none and now == Person { ..was, manager: id }
    :absence(before, after) => now == Person { ..was, absences: now.absences }
      and is_exchanged(was.absences, before, after, now.absences)
    :handoff(before, after) => now == Person { ..was, handoffs: now.handoffs }
      and is_exchanged(was.handoffs, before, after, now.handoffs)
    :dotted_line(before, after) => now == Person { ..was, dotted_lines: now.dotted_lines }
      and is_exchanged(was.dotted_lines, before, after, now.dotted_lines)
    :hire(_) | :remove(_) => false
  }
}

spec fn is_rescheduled(was: Schedule, change: ScheduleChange, now: Schedule) -> Bool {
  match change {
    :week(before, after) =>
      was.week == before and now.week == after and now.holidays == was.holidays
    :holiday(before, after) =>
      now.week == was.week and is_exchanged(was.holidays, before, after, now.holidays)
  }
}

spec fn is_exchanged<T: Equal + Copy + Owned>(was: [T], before: T?, after: T?, now: [T]) -> Bool {
  if before is some(seen) and not was.has(seen) { return false }
  kept = was.filter(item => before != item)
  if after is some(item) { now == kept + [item] } else { now == kept }
}

spec fn is_untied(was: Person, leaver: Person, now: Person) -> Bool {
  now == Person {
    ..was,
    manager: now.manager,
    handoffs: now.handoffs,
    dotted_lines: now.dotted_lines,
  }
    and now.manager == (if was.manager == leaver.id { leaver.manager } else { was.manager })
    and now.handoffs == was.handoffs.filter(handoff => handoff.stand_in != leaver.id)
    and now.dotted_lines == was.dotted_lines.filter(line => line.lead != leaver.id)
}
