// The ways to change an organization.
part of org

pub data Details {
  name: Text,
  title: Text,
  manager: Id?,
  limit: Limit,
  days_off: List<Weekday> = [],
}

pub fn Details.of(person: Person) -> Details {
  Person { name, title, manager, limit, days_off, .. } = person
  Details { name, title, manager, limit, days_off }
}

// `before` is what the editor saw, and the change is refused if the chart no longer has that.
// Otherwise a form that was left open could bring back a limit that another tab has lowered.
// In the last three, an entry is added if there's no `before`, and removed if there's no `after`.
pub type Change =
  | hire(Details)
  | revise(before: Details, after: Details)
  | take_on(report: Id)  // The editor saw them with no manager.
  | remove(before: Person)
  | absence(before: Absence?, after: Absence?)
  | handoff(before: Handoff?, after: Handoff?)
  | dotted_line(before: DottedLine?, after: DottedLine?)

// The change is made to a copy, which replaces the organization only if it has no problem.
pub fn Org.apply(edit self, id: Id, change: Change) {
  claim if fails { identical(self, old self) }

  // An accepted change does just what it says, and leaves the rest of the chart alone.
  claim if succeeds { is_carried_out(old @people, id, change, @people) }
  claim @schedule == old @schedule

  // A change that leaves a sound chart is never refused.
  claim every wanted: List<Person> {
    if is_carried_out(old @people, id, change, wanted) and is_sound(wanted) { succeeds }
  }

  changed = @people_after(id, change)
  self = Org.of(changed, schedule: copy @schedule)
}

fn Org.people_after(self, id: Id, change: Change) -> List<Person> {
  claim if succeeds { is_carried_out(@people, id, change, result) }
  claim if fails {
    every wanted: List<Person> { not is_carried_out(@people, id, change, wanted) }
  }

  match change {
    :hire(Details { name, title, manager, limit, days_off }) =>
      copy @people + [Person { id, name, title, manager, limit, days_off }]
    :revise(before, Details { name, title, manager, limit, days_off }) => @changing(id, it => {
      if Details.of(it) != before { fail Problem.out_of_date }
      it = Person { ..it, name, title, manager, limit, days_off }
    })
    :take_on(report) => @changing(report, it => {
      if it.manager is not none { fail Problem.out_of_date }
      it.manager = id
    })
    :remove(before) => @without(id, before)
    :absence(before, after) => @changing(id, it => exchange(edit it.absences, before, after))
    :handoff(before, after) => @changing(id, it => exchange(edit it.handoffs, before, after))
    :dotted_line(before, after) =>
      @changing(id, it => exchange(edit it.dotted_lines, before, after))
  }
}

fn Org.changing(self, id: Id, change: fn(edit Person) fails Problem) -> List<Person> {
  at = @people.find_where(person => person.id == id) else fail Problem.unknown_person
  var changed = copy @people
  change(edit changed[at])
  changed
}

// The leaver's reports move up to the leaver's manager. Handoffs and dotted lines to them end.
fn Org.without(self, id: Id, before: Person) -> List<Person> {
  leaver = @find(id) else fail Problem.unknown_person
  if leaver != before { fail Problem.out_of_date }
  var others = @people.filter(person => person.id != id)
  for edit person in others {
    if person.manager == id { person.manager = leaver.manager }
    person.handoffs.retain(handoff => handoff.stand_in != id)
    person.dotted_lines.retain(line => line.lead != id)
  }

  others
}

// `before` means what it does in a Change.
pub type ScheduleChange =
  | week(before: List<Weekday>, after: List<Weekday>)
  | holiday(before: Holiday?, after: Holiday?)

pub fn Org.reschedule(edit self, change: ScheduleChange) {
  claim if fails { identical(self, old self) }

  // An accepted change does just what it says, and leaves the rest of the chart alone.
  claim if succeeds { is_rescheduled(old @schedule, change, @schedule) }
  claim @people == old @people

  // A change that leaves a sound schedule is never refused.
  claim every wanted: Schedule {
    if is_rescheduled(old @schedule, change, wanted) and is_sound_schedule(wanted) { succeeds }
  }

  var changed = copy @schedule
  match change {
    :week(before, after) => {
      if changed.week != before { fail Problem.out_of_date }
      changed.week = after
    }
    :holiday(before, after) => exchange(edit changed.holidays, before, after)
  }

  if problem_in_schedule(changed) is some(problem) { fail problem }
  @schedule = changed
}

fn exchange<T: Equal + Copy + Owned>(edit items: List<T>, before: T?, after: T?) {
  if before is some(seen) and not items.has(seen) { fail Problem.out_of_date }
  items.retain(item => before != item)
  if after is some(item) { items.push(item) }
}
