// What stops some people and a schedule from being an organization, or a change from being made.
import unicode
import ./people { Id, Person, Span }
import ./schedule { Schedule }

part proofs/problems

pub table Problem  | message: Str {
  nobody           | "A chart needs at least one person."
  same_id          | "Two people have the same id."
  no_name          | "Everyone needs a name."
  unknown_person   | "That names someone who isn’t in the chart."
  own_stand_in     | "Nobody can stand in for themselves."
  own_lead         | "Nobody can have a dotted line to themselves."
  own_manager      | "Nobody can report to themselves, or to someone below them."
  absences_overlap | "Two absences of one person can’t share a day."
  handoffs_overlap | "Two handoffs from one person can’t share a day."
  no_project       | "A dotted line needs the name of its project."
  same_project     | "A person can have only one dotted line for each project."
  no_working_day   | "The week needs at least one working day."
  nameless_holiday | "A holiday needs a name."
  holidays_overlap | "Two holidays can’t share a day."
  out_of_date      | "This has changed since you opened it. Cancel, and look at it again."
}

pub fn problem_with(people: [Person]) -> Problem? {
  // Every chart that breaks a rule is refused, and no other is.
  claim (result is none) == is_sound(people)

  if people.is_empty() { return :nobody }
  managers = Map.of(people, person => (person.id, person.manager))
  if managers.size != people.size { return :same_id }

  prove every person in people {
    climb(managers, person.id, people.size) == above(people, person.id, people.size)
  } by {
    climbs_agree(people, managers, person.id, people.size)
  }

  for person in people {
    if problem_in_record(person) is some(problem) { return problem }
    if not named_by(person).all(id => managers.has(id)) { return :unknown_person }
    if not reaches_top(managers, person.id) { return :own_manager }
  }

  none
}

fn problem_in_record(person: Person) -> Problem? {
  claim (result is none) == is_sound_record(person)

  projects = Set.of(person.dotted_lines.map(line => unicode.name_key(line.project)))

  if unicode.trim(person.name).is_empty() { return :no_name }
  if person.handoffs.any(handoff => handoff.stand_in == person.id) { return :own_stand_in }
  if person.dotted_lines.any(line => line.lead == person.id) { return :own_lead }
  if any_overlap(person.absences.map(absence => absence.days)) { return :absences_overlap }
  if any_overlap(person.handoffs.map(handoff => handoff.days)) { return :handoffs_overlap }
  if projects.has("") { return :no_project }
  if projects.size != person.dotted_lines.size { return :same_project }
  none
}

pub fn problem_in_schedule(schedule: Schedule) -> Problem? {
  claim (result is none) == is_sound_schedule(schedule)

  Schedule { week, holidays } = schedule
  if week.is_empty() { return :no_working_day }
  if holidays.any(holiday => unicode.trim(holiday.name).is_empty()) { return :nameless_holiday }
  if any_overlap(holidays.map(holiday => holiday.days)) { return :holidays_overlap }
  none
}

fn named_by(person: Person) -> List<Id> {
  claim every id: Id {
    result.has(id)
      == (person.manager == id
        or (any handoff in person.handoffs { handoff.stand_in == id })
        or (any line in person.dotted_lines { line.lead == id }))
  }

  var ids =
    person.handoffs.map(handoff => handoff.stand_in) + person.dotted_lines.map(line => line.lead)
  if person.manager is some(manager) { ids.push(manager) }
  ids
}

// A climb that has more steps than there are people must be going in a circle.
fn reaches_top(managers: Map<Id, Id?>, start: Id) -> Bool {
  claim result == (climb(managers, start, managers.size) is none)

  var id = start
  for _ in 0..managers.size {
    some(manager) = (managers.get(id) else return true) else return true
    id = manager
  }

  false
}

fn any_overlap(spans: [Span]) -> Bool {
  claim result == any later in 0..spans.size {
    any earlier in 0..later { spans[earlier].overlaps(spans[later]) }
  }

  for at, span in spans {
    if spans[..at].any(earlier => earlier.overlaps(span)) { return true }
  }

  false
}

// The rest of this file says what a sound chart is. It's only used in proofs.
pub spec fn is_sound(people: [Person]) -> Bool {
  people.size > 0
    and (every later in 0..people.size {
      every earlier in 0..later { people[earlier].id != people[later].id }
    })
    and every person in people {
      is_sound_record(person)
        and names_only(people, person)
        and above(people, person.id, people.size) is none
    }
}

pub spec fn is_sound_record(person: Person) -> Bool {
  Person { id, name, absences, handoffs, dotted_lines, .. } = person

  not unicode.trim(name).is_empty()
    and (every handoff in handoffs { handoff.stand_in != id })
    and (every line in dotted_lines { line.lead != id and unicode.name_key(line.project) != "" })
    and (every at, later in absences {
      every earlier in absences[..at] { not earlier.days.overlaps(later.days) }
    })
    and (every at, later in handoffs {
      every earlier in handoffs[..at] { not earlier.days.overlaps(later.days) }
    })
    and (every at, later in dotted_lines {
      every earlier in dotted_lines[..at] {
        unicode.name_key(earlier.project) != unicode.name_key(later.project)
      }
    })
}

pub spec fn is_sound_schedule(schedule: Schedule) -> Bool {
  schedule.week.size > 0 and every at, later in schedule.holidays {
    not unicode.trim(later.name).is_empty()
      and every earlier in schedule.holidays[..at] { not earlier.days.overlaps(later.days) }
  }
}

pub spec fn is_among(people: [Person], id: Id) -> Bool {
  any person in people { person.id == id }
}

pub spec fn names_only(people: [Person], person: Person) -> Bool {
  (if person.manager is some(manager) { is_among(people, manager) } else { true })
    and (every handoff in person.handoffs { is_among(people, handoff.stand_in) })
    and (every line in person.dotted_lines { is_among(people, line.lead) })
}

// Who is this many levels above someone, if the reporting line is that long.
pub spec fn above(people: [Person], id: Id, levels: Int) -> Id? {
  if levels <= 0 { return id }
  above(people, try people.first_where(person => person.id == id)?.manager, levels - 1)
}

spec fn climb(managers: Map<Id, Id?>, id: Id, levels: Int) -> Id? {
  if levels <= 0 { return id }
  climb(managers, try (try managers.get(id)), levels - 1)
}

// How many managers someone has.
pub spec fn depth(people: [Person], id: Id) -> Int { depth_within(people, id, people.size) }

spec fn depth_within(people: [Person], id: Id, levels: Int) -> Int {
  claim 0 <= result <= max(levels, 0)

  if levels <= 0 { return 0 }
  manager = people.first_where(person => person.id == id)?.manager else return 0
  1 + depth_within(people, manager, levels - 1)
}
