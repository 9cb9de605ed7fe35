// An organization, and the ways to change it.
import json { Json }
import ./people { Absence, DottedLine, Handoff, Id, Limit, Person }
import ./problems {
  Problem, depth, is_sound, is_sound_schedule, managers_are_higher, problem_in_schedule,
  problem_with,
}
import ./schedule { Holiday, Schedule }
import ./weekdays { Weekday }

pub type Org {
  pub readonly people: List<Person>,
  pub readonly schedule: Schedule = Schedule {},
  places: Map<Id, Int>,  // Where each person is in `people`.
}
  claim is_sound(@people)
  claim is_sound_schedule(@schedule)
  claim every id: Id {
    @places.get(id) == @people.find_where(person => person.id == id)
  }

// What's saved of an organization. It's read back through `Org.of`, so it's checked like an edit.
pub data Contents { people: List<Person>, schedule: Schedule = Schedule {} }
pub Contents is Json { is_saved = true }

pub Org is StandIn {
  fn stand_in(self) -> Contents { Contents { people: @people, schedule: @schedule } }

  fn from_stand_in(take saved: Contents) -> Org? {
    Org.of(saved.people, schedule: saved.schedule) catch _ { return none }
  }
}

pub fn Org.of(take people: List<Person>, take schedule: Schedule = Schedule {}) -> Org {
  claim succeeds == (is_sound(old people) and is_sound_schedule(old schedule))
  claim if succeeds {
    result.people == old people and result.schedule == old schedule
  }

  if problem_with(people) is some(problem) { fail problem }
  if problem_in_schedule(schedule) is some(problem) { fail problem }
  Org { places: places_in(people), people, schedule }
}

fn places_in(people: [Person]) -> Map<Id, Int> {
  claim every id: Id {
    result.get(id) == people.find_where(person => person.id == id)
  }

  var places = Map<Id, Int>()
  for at, person in people {
    invariant every id: Id { places.get(id) == people[..at].find_where(it => it.id == id) }

    if not places.has(person.id) { places[person.id] = at }
  }

  places
}

pub fn Org.find(self, id: Id) -> read Person? {
  claim match result {
    some(person) => person.id == id and @people.has(person)
    none => every person in @people { person.id != id }
  }

  @people[try @places.get(id)]
}

pub fn Org.has(self, id: Id) -> Bool {
  claim result == any person in @people { person.id == id }

  @find(id) is not none
}

// This is for an id that came from the organization itself.
pub fn Org.person(self, id: Id) -> read Person {
  claim result.id == id and @people.has(result)

  @find(id) else panic("an organization names only its own people")
}

pub fn Org.reports_of(self, id: Id) -> List<Person> {
  @people.filter(person => person.manager == id)
}

// Everyone above a person, from their own manager to the top.
pub fn Org.managers_of(self, id: Id) -> List<Id> {
  require @has(id)

  claim result.first() == @person(id).manager
  claim every at in 0..result.size { result.get(at + 1) == @person(result[at]).manager }
  claim every manager in result { @has(manager) }

  // Nobody is above themselves, and the climb meets nobody twice.
  claim not result.has(id) and result.all_distinct(manager => manager)
  claim every manager in result { depth(@people, manager) < depth(@people, id) }
  claim terminates
  claim never panics

  proof managers_are_higher(@people)
  var above = List<Id>(), next = @person(id).manager
  while next is some(manager) {
    decreases depth(@people, above.last() else id)
    invariant (if above.is_empty() { next } else { above[0] }) == @person(id).manager
    invariant if above.last() is some(top) { next == @person(top).manager }
    invariant if next is some(higher) {
      @has(higher)
        and depth(@people, higher) + above.size < depth(@people, id)
        and every lower in above { depth(@people, higher) < depth(@people, lower) }
    }

    above.push(manager)
    next = @person(manager).manager
  }

  above
}

// Whether someone reports to `senior`, directly or through others.
pub fn Org.is_below(self, id: Id, senior: Id) -> Bool {
  claim terminates
  claim never panics

  @has(id) and @managers_of(id).has(senior)
}

// In a large chart, this is far quicker than asking `is_below` about each person.
pub fn Org.all_below(self, senior: Id) -> Set<Id> {
  claim every id: Id { result.has(id) == @is_below(id, senior) }

  managers = Map.of(@people, person => (person.id, person.manager))
  var below = Set<Id>()
  for at, person in @people {
    invariant every id: Id {
      below.has(id) == (@is_below(id, senior) and any done in @people[..at] { done.id == id })
    }

    proof one_step_up(self, person.id, senior)
    var next = person.manager
    while next is some(manager) and manager != senior {
      invariant match next {
        some(id) =>
          @has(id) and @is_below(person.id, senior) == (id == senior or @is_below(id, senior))
        none => not @is_below(person.id, senior)
      }

      proof one_step_up(self, manager, senior)
      next = managers.get(manager) else panic("an organization names only its own people")
    }

    if next is not none { below.add(person.id) }
  }

  below
}

pub fn Org.never_closed(self) -> Org { Org { people: @people, places: @places } }

pub fn Org.unused_id(self) -> Id {
  claim @find(result) is none

  var id = 1
  while @find(id) is not none { id += 1 }
  id
}

pub data Details {
  name: Text,
  title: Text,
  manager: Id?,
  limit: Limit,
  days_off: List<Weekday> = [],
}

pub fn Details.of(person: Person) -> Details {
  Person { name, title, manager, limit, days_off, .. } = person
  Details { name, title, manager, limit, days_off }
}

// `before` is what the editor saw, and the change is refused if the chart no longer has that.
// Otherwise a form that was left open could bring back a limit that another tab has lowered.
// In the last three, an entry is added if there's no `before`, and removed if there's no `after`.
pub type Change =
  | hire(Details)
  | revise(before: Details, after: Details)
  | take_on(report: Id)  // The editor saw them with no manager.
  | remove(before: Person)
  | absence(before: Absence?, after: Absence?)
  | handoff(before: Handoff?, after: Handoff?)
  | dotted_line(before: DottedLine?, after: DottedLine?)

// The change is made to a copy, which replaces the organization only if it has no problem.
pub fn Org.apply(edit self, id: Id, change: Change) {
  claim if fails { identical(self, old self) }

  // An accepted change does just what it says, and leaves the rest of the chart alone.
  claim if succeeds { is_carried_out(old @people, id, change, @people) }
  claim @schedule == old @schedule

  // A change that leaves a sound chart is never refused.
  claim every wanted: List<Person> {
    if is_carried_out(old @people, id, change, wanted) and is_sound(wanted) { succeeds }
  }

  changed = @people_after(id, change)

  // A change has only one right outcome, so if that's sound, this is too.
  prove every wanted: List<Person> {
    if is_carried_out(@people, id, change, wanted) { wanted == changed }
  } by {
    has_one_outcome(@people, id, change, wanted, changed)
  }

  self = Org.of(changed, schedule: copy @schedule)
}

fn Org.people_after(self, id: Id, change: Change) -> List<Person> {
  claim if succeeds { is_carried_out(@people, id, change, result) }
  claim if fails {
    every wanted: List<Person> { not is_carried_out(@people, id, change, wanted) }
  }

  match change {
    :hire(Details { name, title, manager, limit, days_off }) =>
      copy @people + [Person { id, name, title, manager, limit, days_off }]
    :revise(before, Details { name, title, manager, limit, days_off }) => @changing(id, it => {
      if Details.of(it) != before { fail Problem.out_of_date }
      it = Person { ..it, name, title, manager, limit, days_off }
    })
    :take_on(report) => @changing(report, it => {
      if it.manager is not none { fail Problem.out_of_date }
      it.manager = id
    })
    :remove(before) => @without(id, before)
    :absence(before, after) => @changing(id, it => exchange(edit it.absences, before, after))
    :handoff(before, after) => @changing(id, it => exchange(edit it.handoffs, before, after))
    :dotted_line(before, after) =>
      @changing(id, it => exchange(edit it.dotted_lines, before, after))
  }
}

fn Org.changing(self, id: Id, change: fn(edit Person) fails Problem) -> List<Person> {
  at = @people.find_where(person => person.id == id) else fail Problem.unknown_person
  var changed = copy @people
  change(edit changed[at])
  changed
}

// The leaver's reports move up to the leaver's manager. Handoffs and dotted lines to them end.
fn Org.without(self, id: Id, before: Person) -> List<Person> {
  leaver = @find(id) else fail Problem.unknown_person
  if leaver != before { fail Problem.out_of_date }
  var others = @people.filter(person => person.id != id)
  for edit person in others {
    if person.manager == id { person.manager = leaver.manager }
    person.handoffs.retain(handoff => handoff.stand_in != id)
    person.dotted_lines.retain(line => line.lead != id)
  }

  others
}

// `before` means what it does in a Change.
pub type ScheduleChange =
  | week(before: List<Weekday>, after: List<Weekday>)
  | holiday(before: Holiday?, after: Holiday?)

pub fn Org.reschedule(edit self, change: ScheduleChange) {
  claim if fails { identical(self, old self) }

  // An accepted change does just what it says, and leaves the rest of the chart alone.
  claim if succeeds { is_rescheduled(old @schedule, change, @schedule) }
  claim @people == old @people

  // A change that leaves a sound schedule is never refused.
  claim every wanted: Schedule {
    if is_rescheduled(old @schedule, change, wanted) and is_sound_schedule(wanted) { succeeds }
  }

  var changed = copy @schedule
  match change {
    :week(before, after) => {
      if changed.week != before { fail Problem.out_of_date }
      changed.week = after
    }
    :holiday(before, after) => exchange(edit changed.holidays, before, after)
  }

  if problem_in_schedule(changed) is some(problem) { fail problem }
  @schedule = changed
}

fn exchange<T: Equal + Copy + Owned>(edit items: List<T>, before: T?, after: T?) {
  if before is some(seen) and not items.has(seen) { fail Problem.out_of_date }
  items.retain(item => before != item)
  if after is some(item) { items.push(item) }
}

// The rest of this file says what each change should do. It's only used in proofs.
pub spec fn is_carried_out(before: [Person], id: Id, change: Change, after: [Person]) -> Bool {
  match change {
    :hire(Details { name, title, manager, limit, days_off }) =>
      after == before + [Person { id, name, title, manager, limit, days_off }]
    :remove(seen) => {
      staying = before.filter(person => person.id != id)
      after.size == staying.size and any leaver in before {
        leaver.id == id
          and leaver == seen
          and every at, was in staying { is_untied(was, leaver, after[at]) }
      }
    }
    else => {
      subject = if change is :take_on(report) { report } else { id }
      after.size == before.size
        and (any was in before { was.id == subject })
        and every at, was in before {
          if was.id == subject { is_edited(was, id, change, after[at]) } else { after[at] == was }
        }
    }
  }
}

spec fn is_edited(was: Person, id: Id, change: Change, now: Person) -> Bool {
  match change {
    :revise(seen, Details { name, title, manager, limit, days_off }) => {
      current = Details {
        name: was.name,
        title: was.title,
        manager: was.manager,
        limit: was.limit,
        days_off: was.days_off,
      }

      seen == current and now == Person { ..was, name, title, manager, limit, days_off }
    }
    :take_on(_) => was.manager is none and now == Person { ..was, manager: id }
    :absence(before, after) => now == Person { ..was, absences: now.absences }
      and is_exchanged(was.absences, before, after, now.absences)
    :handoff(before, after) => now == Person { ..was, handoffs: now.handoffs }
      and is_exchanged(was.handoffs, before, after, now.handoffs)
    :dotted_line(before, after) => now == Person { ..was, dotted_lines: now.dotted_lines }
      and is_exchanged(was.dotted_lines, before, after, now.dotted_lines)
    :hire(_) | :remove(_) => false
  }
}

spec fn is_rescheduled(was: Schedule, change: ScheduleChange, now: Schedule) -> Bool {
  match change {
    :week(before, after) =>
      was.week == before and now.week == after and now.holidays == was.holidays
    :holiday(before, after) =>
      now.week == was.week and is_exchanged(was.holidays, before, after, now.holidays)
  }
}

spec fn is_exchanged<T: Equal + Copy + Owned>(was: [T], before: T?, after: T?, now: [T]) -> Bool {
  if before is some(seen) and not was.has(seen) { return false }
  kept = was.filter(item => before != item)
  if after is some(item) { now == kept + [item] } else { now == kept }
}

spec fn is_untied(was: Person, leaver: Person, now: Person) -> Bool {
  now == Person {
    ..was,
    manager: now.manager,
    handoffs: now.handoffs,
    dotted_lines: now.dotted_lines,
  }
    and now.manager == (if was.manager == leaver.id { leaver.manager } else { was.manager })
    and now.handoffs == was.handoffs.filter(handoff => handoff.stand_in != leaver.id)
    and now.dotted_lines == was.dotted_lines.filter(line => line.lead != leaver.id)
}

proof fn has_one_outcome(before: [Person], id: Id, change: Change, one: [Person], other: [Person]) {
  require before.all_distinct(person => person.id)
  require is_carried_out(before, id, change, one) and is_carried_out(before, id, change, other)

  claim one == other

  prove one.size == other.size
  prove every at in 0..one.size { one[at] == other[at] } by { cases change }
}

proof fn one_step_up(org: Org, id: Id, senior: Id) {
  require org.has(id)

  claim org.is_below(id, senior)
    == (org.person(id).manager is some(manager)
      and (manager == senior or org.is_below(manager, senior)))

  if org.person(id).manager is some(manager) {
    (long, short) = (org.managers_of(id), org.managers_of(manager))
    prove every at in 0..=max(long.size, short.size) { long.get(at + 1) == short.get(at) }
  }
}
