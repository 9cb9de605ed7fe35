// The lists in a person's record.
import icons { Icon }
import widgets/toasts
import ./attempts { handed_on }
import ./company
import ./entry_forms { AbsenceForm, DottedLineForm, HandoffForm }
import ./org { Change }
import ./people { Absence, DottedLine, Handoff, Id, Person }
import ./wording { dates, dollars }

type Opened = absence(Absence?) | handoff(Handoff?) | dotted_line(DottedLine?)

pub view Entries(person: Person) {
  var opened: Opened? = none

  <div class="columns">
    <Absences person={person} on.open={@opened = :absence(value)}/>
    <Handoffs person={person} on.open={@opened = :handoff(value)}/>
    <DottedLines person={person} on.open={@opened = :dotted_line(value)}/>
  </div>
  match @opened {
    some(:absence(before)) => <AbsenceForm
      key={person.id}
      person={person}
      before={before}
      on.close={@opened = none}
    />
    some(:handoff(before)) => <HandoffForm
      key={person.id}
      person={person}
      before={before}
      on.close={@opened = none}
    />
    some(:dotted_line(before)) => <DottedLineForm
      key={person.id}
      person={person}
      before={before}
      on.close={@opened = none}
    />
    none => {}
  }
}

view Absences(person: Person, on.open: Absence?) {
  <Group heading="Time away" adds="Add time away" on.add={on.open(none)}>
    if person.absences.is_empty() { <li class="muted">"None is planned."</li> }
    for absence in person.absences.sorted_by(it => it.days.first)
        key absence.days.first.day_number() {
      <Entry
        title={absence.reason.label}
        detail={dates(absence.days, company.today)}
        on.open={on.open(absence)}
        on.delete={delete(person.id, :absence(absence, none))}
      />
    }
  </Group>
}

view Handoffs(person: Person, on.open: Handoff?) {
  <Group heading="Hands off to" adds="Add a handoff" on.add={on.open(none)}>
    if person.handoffs.is_empty() { <li class="muted">"Nobody stands in for them."</li> }
    for handoff in person.handoffs.sorted_by(it => it.days.first)
        key handoff.days.first.day_number() {
      stand_in = company.org.person(handoff.stand_in)
      limit = handed_on(person.limit, handoff, stand_in)
      <Entry
        title={stand_in.name}
        detail="{dates(handoff.days, company.today)}, up to {dollars(limit)}"
        on.open={on.open(handoff)}
        on.delete={delete(person.id, :handoff(handoff, none))}
      />
    }
  </Group>
}

view DottedLines(person: Person, on.open: DottedLine?) {
  <Group heading="Dotted lines" adds="Add a dotted line" on.add={on.open(none)}>
    if person.dotted_lines.is_empty() { <li class="muted">"They have no project lead."</li> }
    for line in person.dotted_lines key line.project {
      <Entry
        title={line.project}
        detail="Led by {company.org.person(line.lead).name}"
        on.open={on.open(line)}
        on.delete={delete(person.id, :dotted_line(line, none))}
      />
    }
  </Group>
}

fn delete(id: Id, change: Change) {
  company.apply(id, [change]) catch problem { toasts.show(problem.message, kind: :error) }
}

pub view Group(heading: Str, adds: Str, on.add, children: view()) {
  <section>
    <header>
      <h3>{heading}</h3>
      <button class="ghost small" aria-label={adds} on.click={on.add()}>
        <Icon name={icons.plus}/>"Add"
      </button>
    </header>
    <ul>children()</ul>
  </section>
}

pub view Entry(title: Str, detail: Str, on.open, on.delete) {
  <li>
    <div><b>{title}</b><small>{detail}</small></div>
    <button class="ghost small icon" aria-label="Edit {title}, {detail}" on.click={on.open()}>
      <Icon name={icons.pencil}/>
    </button>
    <button class="ghost small icon" aria-label="Delete {title}, {detail}" on.click={on.delete()}>
      <Icon name={icons.x}/>
    </button>
  </li>
}
