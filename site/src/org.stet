// An organization, and the ways to change it.
import json { Json }
import ./people { Absence, DottedLine, Handoff, Id, Limit, Person }
import ./problems { Problem, problem_with }

pub type Org { pub readonly people: List<Person> }
  claim problem_with(@people) is none

pub Org is Json

pub fn Org.of(take people: List<Person>) -> Org {
  if problem_with(people) is some(problem) { fail problem }
  Org { people }
}

pub fn Org.find(self, id: Id) -> read Person? {
  claim match result {
    some(person) => person.id == id and @people.has(person)
    none => every person in @people { person.id != id }
  }

  @people[try @people.find_where(person => person.id == id)]
}

// This is for an id that came from the organization itself.
pub fn Org.person(self, id: Id) -> read Person {
  @find(id) else panic("an organization names only its own people")
}

pub fn Org.reports_of(self, id: Id) -> List<Person> {
  @people.filter(person => person.manager == id)
}

// Everyone above a person, from their own manager to the top.
pub fn Org.managers_of(self, id: Id) -> List<Id> {
  claim result.first() == @person(id).manager
  claim every at in 0..result.size { result.get(at + 1) == @person(result[at]).manager }

  var above = List<Id>(), next = @person(id).manager
  while next is some(manager) {
    invariant (if above.is_empty() { next } else { above[0] }) == @person(id).manager
    invariant if above.last() is some(top) { next == @person(top).manager }

    above.push(manager)
    next = @person(manager).manager
  }

  above
}

pub fn Org.unused_id(self) -> Id {
  claim @find(result) is none

  var id = 1
  while @find(id) is not none { id += 1 }
  id
}

pub data Details { name: Text, title: Text, manager: Id?, limit: Limit }

// In the last three, an entry is added if there's no `before`, and removed if there's no `after`.
pub type Change =
  | hire(Details)
  | revise(Details)
  | take_on(report: Id)
  | remove
  | absence(before: Absence?, after: Absence?)
  | handoff(before: Handoff?, after: Handoff?)
  | dotted_line(before: DottedLine?, after: DottedLine?)

// The change is made to a copy, which replaces the organization only if it has no problem.
pub fn Org.apply(edit self, id: Id, change: Change) {
  claim if fails { identical(self, old self) }

  self = Org.of(match change {
    :hire(Details { name, title, manager, limit }) =>
      copy @people + [Person { id, name, title, manager, limit }]
    :revise(Details { name, title, manager, limit }) =>
      @changing(id, it => it = Person { ..it, name, title, manager, limit })
    :take_on(report) => @changing(report, it => it.manager = id)
    :remove => @without(id)
    :absence(before, after) => @changing(id, it => exchange(edit it.absences, before, after))
    :handoff(before, after) => @changing(id, it => exchange(edit it.handoffs, before, after))
    :dotted_line(before, after) =>
      @changing(id, it => exchange(edit it.dotted_lines, before, after))
  })
}

fn Org.changing(self, id: Id, change: fn(edit Person)) -> List<Person> {
  at = @people.find_where(person => person.id == id) else fail Problem.unknown_person
  var changed = copy @people
  change(edit changed[at])
  changed
}

// The leaver's reports move up to the leaver's manager. Handoffs and dotted lines to them end.
fn Org.without(self, id: Id) -> List<Person> {
  leaver = @find(id) else fail Problem.unknown_person
  var others = @people.filter(person => person.id != id)
  for edit person in others {
    if person.manager == id { person.manager = leaver.manager }
    person.handoffs.retain(handoff => handoff.stand_in != id)
    person.dotted_lines.retain(line => line.lead != id)
  }

  others
}

fn exchange<T: Equal + Copy + Owned>(edit items: List<T>, before: T?, after: T?) {
  items.retain(item => before != item)
  if after is some(item) { items.push(item) }
}
