// An organization, and how to look people up in it. Its parts say how it's saved and changed.
import json { Json }
import ./people { Absence, DottedLine, Handoff, Id, Limit, Person }
import ./problems {
  Problem, depth, is_sound, is_sound_schedule, managers_are_higher, problem_in_schedule,
  problem_with,
}
import ./schedule { Holiday, Schedule }
import ./weekdays { Weekday }

part org/contents, org/changes, org/change_spec, proofs/org

pub type Org {
  pub readonly people: List<Person>,
  pub readonly schedule: Schedule = Schedule {},
  places: Map<Id, Int>,  // Where each person is in `people`.
}
  claim is_sound(@people)
  claim is_sound_schedule(@schedule)
  claim every id: Id {
    @places.get(id) == @people.find_where(person => person.id == id)
  }

pub fn Org.of(take people: List<Person>, take schedule: Schedule = Schedule {}) -> Org {
  claim succeeds == (is_sound(old people) and is_sound_schedule(old schedule))
  claim if succeeds {
    result.people == old people and result.schedule == old schedule
  }

  if problem_with(people) is some(problem) { fail problem }
  if problem_in_schedule(schedule) is some(problem) { fail problem }
  Org { places: places_in(people), people, schedule }
}

fn places_in(people: [Person]) -> Map<Id, Int> {
  claim every id: Id {
    result.get(id) == people.find_where(person => person.id == id)
  }

  var places = Map<Id, Int>()
  for at, person in people {
    invariant every id: Id { places.get(id) == people[..at].find_where(it => it.id == id) }

    if not places.has(person.id) { places[person.id] = at }
  }

  places
}

pub fn Org.find(self, id: Id) -> read Person? {
  claim match result {
    some(person) => person.id == id and @people.has(person)
    none => every person in @people { person.id != id }
  }

  @people[try @places.get(id)]
}

pub fn Org.has(self, id: Id) -> Bool {
  claim result == any person in @people { person.id == id }

  @find(id) is not none
}

// This is for an id that came from the organization itself.
pub fn Org.person(self, id: Id) -> read Person {
  claim result.id == id and @people.has(result)

  @find(id) else panic("an organization names only its own people")
}

pub fn Org.reports_of(self, id: Id) -> List<Person> {
  @people.filter(person => person.manager == id)
}

// Everyone above a person, from their own manager to the top.
pub fn Org.managers_of(self, id: Id) -> List<Id> {
  require @has(id)

  claim result.first() == @person(id).manager
  claim every at in 0..result.size { result.get(at + 1) == @person(result[at]).manager }
  claim every manager in result { @has(manager) }

  // Nobody is above themselves, and the climb meets nobody twice.
  claim not result.has(id) and result.all_distinct(manager => manager)
  claim every manager in result { depth(@people, manager) < depth(@people, id) }
  claim terminates
  claim never panics

  proof managers_are_higher(@people)
  var above = List<Id>(), next = @person(id).manager
  while next is some(manager) {
    decreases depth(@people, above.last() else id)
    invariant (if above.is_empty() { next } else { above[0] }) == @person(id).manager
    invariant if above.last() is some(top) { next == @person(top).manager }
    invariant if next is some(higher) {
      @has(higher)
        and depth(@people, higher) + above.size < depth(@people, id)
        and every lower in above { depth(@people, higher) < depth(@people, lower) }
    }

    above.push(manager)
    next = @person(manager).manager
  }

  above
}

// Whether someone reports to `senior`, directly or through others.
pub fn Org.is_below(self, id: Id, senior: Id) -> Bool {
  claim terminates
  claim never panics

  @has(id) and @managers_of(id).has(senior)
}

// In a large chart, this is far quicker than asking `is_below` about each person.
pub fn Org.all_below(self, senior: Id) -> Set<Id> {
  claim every id: Id { result.has(id) == @is_below(id, senior) }

  managers = Map.of(@people, person => (person.id, person.manager))
  var below = Set<Id>()
  for at, person in @people {
    invariant every id: Id {
      below.has(id) == (@is_below(id, senior) and any done in @people[..at] { done.id == id })
    }

    proof one_step_up(self, person.id, senior)
    var next = person.manager
    while next is some(manager) and manager != senior {
      invariant match next {
        some(id) =>
          @has(id) and @is_below(person.id, senior) == (id == senior or @is_below(id, senior))
        none => not @is_below(person.id, senior)
      }

      proof one_step_up(self, manager, senior)
      next = managers.get(manager) else panic("an organization names only its own people")
    }

    if next is not none { below.add(person.id) }
  }

  below
}

// The same people in a company that works every day. A stuck slip asks about this one to learn
// whether time away alone is to blame, or closed days too.
pub fn Org.never_closed(self) -> Org { Org { people: @people, places: @places } }
