// The lists in a person's record.
import ./attempts { handed_on }
import ./clock
import ./company
import ./entry_forms { AbsenceForm, DottedLineForm, HandoffForm }
import ./entry_list { Entry, EntryList, NoEntries }
import ./people { Absence, DottedLine, Handoff, Person }
import ./wording { dates, dollars }

type Opened = absence(Absence?) | handoff(Handoff?) | dotted_line(DottedLine?)

pub view Entries(person: Person) {
  var opened: Opened? = none

  <div class="columns">
    <Absences person={person} on.open={@opened = :absence(value)}/>
    <Handoffs person={person} on.open={@opened = :handoff(value)}/>
    <DottedLines person={person} on.open={@opened = :dotted_line(value)}/>
  </div>
  match @opened {
    some(:absence(before)) => <AbsenceForm
      key={person.id}
      person={person}
      before={before}
      on.close={@opened = none}
    />
    some(:handoff(before)) => <HandoffForm
      key={person.id}
      person={person}
      before={before}
      on.close={@opened = none}
    />
    some(:dotted_line(before)) => <DottedLineForm
      key={person.id}
      person={person}
      before={before}
      on.close={@opened = none}
    />
    none => {}
  }
}

view Absences(person: Person, on.open: Absence?) {
  <EntryList heading="Time away" adds="Add time away" on.add={on.open(none)}>
    if person.absences.is_empty() { <NoEntries text="None is planned."/> }
    for absence in person.absences.sorted_by(it => it.days.first)
        key absence.days.first.day_number() {
      <Entry
        title={absence.reason.label}
        detail={dates(absence.days, clock.today)}
        deletion={:record(person.id, [:absence(absence, none)])}
        on.open={on.open(absence)}
      />
    }
  </EntryList>
}

view Handoffs(person: Person, on.open: Handoff?) {
  <EntryList heading="Hands off to" adds="Add a handoff" on.add={on.open(none)}>
    if person.handoffs.is_empty() { <NoEntries text="Nobody stands in for them."/> }
    for handoff in person.handoffs.sorted_by(it => it.days.first)
        key handoff.days.first.day_number() {
      stand_in = company.org.person(handoff.stand_in)
      limit = handed_on(person.limit, handoff, stand_in)
      <Entry
        title={stand_in.name}
        detail="{dates(handoff.days, clock.today)}, up to {dollars(limit)}"
        deletion={:record(person.id, [:handoff(handoff, none)])}
        on.open={on.open(handoff)}
      />
    }
  </EntryList>
}

view DottedLines(person: Person, on.open: DottedLine?) {
  <EntryList heading="Dotted lines" adds="Add a dotted line" on.add={on.open(none)}>
    if person.dotted_lines.is_empty() { <NoEntries text="They have no project lead."/> }
    for line in person.dotted_lines key line.project {
      <Entry
        title={line.project}
        detail="Led by {company.org.person(line.lead).name}"
        deletion={:record(person.id, [:dotted_line(line, none)])}
        on.open={on.open(line)}
      />
    }
  </EntryList>
}
