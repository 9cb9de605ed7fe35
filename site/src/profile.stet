// The record of the person in the center of the chart, with the buttons that change it.
import icons { Icon }
import widgets/dialog
import widgets/toasts
import ./asking
import ./company
import ./entries { Entries }
import ./people { Person }
import ./person_form { PersonForm }
import ./wording { dollars, each_week }

type Opened = details | new_report | new_manager

pub view Profile(person: Person) {
  var opened: Opened? = none

  <section id="profile" class="panel profile" tabindex="-1">
    <header>
      <hgroup>
        <h2>{person.name}</h2>
        <p>
          if person.limit > 0 {
            "May approve up to {dollars(person.limit)}"
          } else {
            "Can’t approve spending"
          }
        </p>
        if not person.days_off.is_empty() { <p>"Has {each_week(person.days_off)} off"</p> }
      </hgroup>
      if person.id != asking.requester.id {
        <button on.click={asking.ask_as(person.id)}>"Ask as this person"</button>
      }
      <button class="ghost" on.click={@opened = :details}><Icon name={icons.pencil}/>"Edit"</button>
      if person.manager is none {
        <button class="ghost" on.click={@opened = :new_manager}>
          <Icon name={icons.arrow_up_from_line}/>"Add a manager"
        </button>
      }
      <button class="ghost" on.click={@opened = :new_report}>
        <Icon name={icons.user_plus}/>"Add a report"
      </button>
      <button class="ghost" disabled={company.org.people.size == 1} on.click={remove(person)}>
        <Icon name={icons.trash_2}/>"Remove"
      </button>
    </header>
    <Entries person={person}/>
    match @opened {
      some(:details) => <PersonForm
        key={person.id}
        existing={copy person}
        under={person.manager}
        on.close={@opened = none}
      />
      some(:new_report) => <PersonForm
        key={person.id}
        existing={none}
        under={person.id}
        on.close={@opened = none}
      />
      some(:new_manager) => <PersonForm
        key={person.id}
        existing={none}
        under={none}
        above={person.id}
        on.close={@opened = none}
      />
      none => {}
    }
  </section>
}

action remove(person: Person) {
  skip if running

  if not await dialog.confirm(
    "Remove {person.name}?",
    detail: what_follows(person),
    accept: "Remove them",
    is_destructive: true,
  ) {
    return
  }

  company.apply(:record(person.id, [:remove(person)])) catch problem {
    changed = "Their record has changed, so nobody was removed. Look at it again."
    return toasts.show(
      if problem == :out_of_date { changed } else { problem.message },
      kind: :error,
    )
  }

  if person.manager is some(manager) { asking.center_on(manager) }
}

fn what_follows(person: Person) -> Text {
  ties = "Any handoffs and dotted lines to them will end."
  count = company.org.reports_of(person.id).size
  if count == 0 { return ties }
  fate = person.manager.map(id => "move to {company.org.person(id).name}") else "have no manager"
  "Their {count.with_noun("report", "reports")} will {fate}. {ties}"
}
