// What stops a list of people from being an organization.
import unicode
import ./people { Id, Person, Span }

pub table Problem  | message: Str {
  nobody           | "A chart needs at least one person."
  same_id          | "Two people have the same id."
  no_name          | "Everyone needs a name."
  unknown_person   | "That names someone who isn’t in the chart."
  own_stand_in     | "Nobody can stand in for themselves."
  own_lead         | "Nobody can have a dotted line to themselves."
  own_manager      | "Nobody can report to themselves, or to someone below them."
  absences_overlap | "Two absences of one person can’t share a day."
  handoffs_overlap | "Two handoffs from one person can’t share a day."
  no_project       | "A dotted line needs the name of its project."
  same_project     | "A person can have only one dotted line for each project."
}

pub fn problem_with(people: [Person]) -> Problem? {
  if people.is_empty() { return :nobody }
  managers = Map.of(people, person => (person.id, person.manager))
  if managers.size != people.size { return :same_id }

  for person in people {
    if problem_in_record(person) is some(problem) { return problem }
    if not named_by(person).all(id => managers.has(id)) { return :unknown_person }
    if not reaches_top(managers, person.id) { return :own_manager }
  }

  none
}

fn problem_in_record(person: Person) -> Problem? {
  projects = Set.of(person.dotted_lines.map(line => unicode.name_key(line.project)))

  if unicode.trim(person.name).is_empty() { return :no_name }
  if person.handoffs.any(handoff => handoff.stand_in == person.id) { return :own_stand_in }
  if person.dotted_lines.any(line => line.lead == person.id) { return :own_lead }
  if any_overlap(person.absences.map(absence => absence.days)) { return :absences_overlap }
  if any_overlap(person.handoffs.map(handoff => handoff.days)) { return :handoffs_overlap }
  if projects.has("") { return :no_project }
  if projects.size != person.dotted_lines.size { return :same_project }
  none
}

fn named_by(person: Person) -> List<Id> {
  var ids =
    person.handoffs.map(handoff => handoff.stand_in) + person.dotted_lines.map(line => line.lead)
  if person.manager is some(manager) { ids.push(manager) }
  ids
}

// A climb that has more steps than there are people must be going in a circle.
fn reaches_top(managers: Map<Id, Id?>, start: Id) -> Bool {
  var id = start
  for _ in 0..managers.size {
    some(manager) = (managers.get(id) else return true) else return true
    id = manager
  }

  false
}

fn any_overlap(spans: [Span]) -> Bool {
  claim result == any later in 0..spans.size {
    any earlier in 0..later { spans[earlier].overlaps(spans[later]) }
  }

  for at, span in spans {
    if spans[..at].any(earlier => earlier.overlaps(span)) { return true }
  }

  false
}
