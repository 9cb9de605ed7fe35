// Why the check's climb finds every circle, and why a sound chart has none.
part of problems

proof fn climbs_agree(people: [Person], managers: Map<Id, Id?>, start: Id, levels: Int) {
  require every id: Id {
    (managers.get(id) else none) == people.first_where(person => person.id == id)?.manager
  }

  claim climb(managers, start, levels) == above(people, start, levels)

  if levels > 0 and managers.get(start) is some(some(manager)) {
    climbs_agree(people, managers, manager, levels - 1)
  }
}

// This is why reporting lines have no circles.
pub proof fn managers_are_higher(people: [Person]) {
  require is_sound(people)

  claim every person in people {
    if person.manager is some(manager) { depth(people, manager) < depth(people, person.id) }
  } by {
    one_level_up(people, person.id, people.size)
  }
}

proof fn one_level_up(people: [Person], id: Id, levels: Int) {
  require above(people, id, levels) is none

  claim if people.first_where(person => person.id == id)?.manager is some(manager) {
    depth_within(people, id, levels) == depth_within(people, manager, levels) + 1
  }

  if levels > 0 and people.first_where(person => person.id == id)?.manager is some(manager) {
    one_level_up(people, manager, levels - 1)
  }
}
