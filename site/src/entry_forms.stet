// The forms for an absence, a handoff and a dotted line. Each edits `before`, or else adds one.
import time { Date }
import unicode
import ./asking
import ./attempts { handed_on }
import ./company
import ./form_parts {
  ChangeDialog, DateFields, PersonSelect, Proposal, SumField, bad_dates, limit_in, span_of,
}
import ./org { Change }
import ./people { Absence, DottedLine, Handoff, Id, Person, Reason }
import ./wording { dollars }

fn colleagues(person: Person) -> List<Person> {
  company.org.people.filter(other => other.id != person.id)
}

pub view AbsenceForm(person: Person, before: Absence?, on.close) {
  var first: Date? = before?.days.first else asking.day
  var last: Date? = before?.days.last else asking.day
  var reason = before?.reason else Reason.vacation
  var stand_in: Id? = none

  fn proposal() -> Proposal {
    days = span_of(@first, @last) else return :unready(bad_dates)
    var changes: List<Change> = [:absence(before, Absence { days, reason: @reason })]
    if @stand_in is some(id) { changes.push(:handoff(none, Handoff { stand_in: id, days })) }
    :ready(:record(person.id, changes))
  }

  <ChangeDialog
    heading="Time away for {person.name}"
    person={person}
    proposal={proposal()}
    on.close={on.close()}
  >
    <DateFields first={edit @first} last={edit @last}/>
    <label>
      "Reason"
      <select value={edit @reason}>
        for choice in Reason.all { <option value={choice.name}>{choice.label}</option> }
      </select>
    </label>
    if before is none {
      <PersonSelect
        label="Stand-in for these days"
        blank="Decide later"
        among={colleagues(person)}
        chosen={edit @stand_in}
      />
    } else {
      <p class="muted">"Handoffs have their own dates, and don’t move with this."</p>
    }
  </ChangeDialog>
}

// A new handoff starts out as `offered`, if there is one.
pub view HandoffForm(person: Person, before: Handoff?, offered: Handoff? = none, on.close) {
  live start = before else offered
  live suggested = @start?.days else person.next_uncovered(asking.day, company.org.schedule)
  var first = @suggested?.first
  var last = @suggested?.last
  var stand_in = @start?.stand_in
  var typed_cap = (@start?.cap).map(sum => "{sum}") else ""
  live cap = limit_in(@typed_cap)

  fn proposal() -> Proposal {
    id = @stand_in else return :unready("Choose who stands in.")
    days = span_of(@first, @last) else return :unready(bad_dates)
    if @cap is none and not @typed_cap.is_blank() {
      return :unready("Enter a cap of 0 or more, such as 250 or 1200.50, or leave it blank.")
    }

    :ready(:record(person.id, [:handoff(before, Handoff { stand_in: id, days, cap: @cap })]))
  }

  <ChangeDialog
    heading="Handoff from {person.name}"
    person={person}
    proposal={proposal()}
    on.close={on.close()}
  >
    <PersonSelect
      label="Who stands in"
      blank="Choose someone"
      among={colleagues(person)}
      chosen={edit @stand_in}
    />
    <DateFields first={edit @first} last={edit @last}/>
    <SumField
      label="Cap"
      hint="Optional. A cap can lower the limit, but never raise it."
      typed={edit @typed_cap}
    />
    if @stand_in is some(id) and span_of(@first, @last) is some(days) {
      <Effect person={person} handoff={Handoff { stand_in: id, days, cap: @cap }}/>
    }
  </ChangeDialog>
}

// Says what a handoff would do, before it's saved.
view Effect(person: Person, handoff: Handoff) {
  stand_in = company.org.find(handoff.stand_in) else return

  <p class="alert effect">
    <span>
      "{stand_in.name} could sign up to {dollars(handed_on(person.limit, handoff, stand_in))}."
      if not company.org.schedule.finds_away(person, handoff.days) {
        " But {person.name} isn’t away on any working day within these dates,"
        " so the handoff wouldn’t be used."
      } else if stand_in.has_absence_during(handoff.days) {
        " But they have time away of their own within these days."
      } else if company.org.schedule.finds_away(stand_in, handoff.days) {
        " But they have a day off of their own within these days."
      }
    </span>
  </p>
}

pub view DottedLineForm(person: Person, before: DottedLine?, on.close) {
  var project = before?.project else ""
  var lead = before?.lead

  fn proposal() -> Proposal {
    id = @lead else return :unready("Choose who leads the project.")
    line = DottedLine { project: unicode.trim(@project), lead: id }
    :ready(:record(person.id, [:dotted_line(before, line)]))
  }

  <ChangeDialog
    heading="Dotted line for {person.name}"
    person={person}
    proposal={proposal()}
    on.close={on.close()}
  >
    <label>"Project" <input autofocus autocomplete="off" value={edit @project}/></label>
    <PersonSelect
      label="Who leads it"
      blank="Choose someone"
      among={colleagues(person)}
      chosen={edit @lead}
    />
    <p class="muted">
      "A request that’s charged to the project goes to its lead first, and then to the managers."
    </p>
  </ChangeDialog>
}
