import unicode
import ./asking
import ./company
import ./form_parts { ChangeDialog, PersonSelect, Proposal, SumField, WeekdayBoxes, limit_in }
import ./names { all_named }
import ./org { Details }
import ./people { Id, Person }
import ./weekdays { Weekday }

// Edits `existing`, or else adds someone. The form starts out with them reporting to `under`.
// Someone new becomes the manager of `above`.
pub view PersonForm(existing: Person?, under: Id?, above: Id? = none, on.close) {
  var id = existing?.id else company.new_id()
  var opened_on = existing.map(person => Details.of(person))
  var name = existing?.name else ""
  var title = existing?.title else ""
  var manager = under
  var limit = "{existing?.limit else 0}"
  var days_off = existing?.days_off else List<Weekday>()

  fn proposal() -> Proposal {
    most = limit_in(@limit) else return :unready("Enter a spending limit, which may be 0.")
    details = Details {
      name: unicode.trim(@name),
      title: unicode.trim(@title),
      manager: @manager,
      limit: most,
      days_off: @days_off,
    }

    if @opened_on is some(before) { return :ready(:record(@id, [:revise(before, details)])) }
    report = above else return :ready(:record(@id, [:hire(details)]))
    :ready(:record(@id, [:hire(details), :take_on(report)]))
  }

  <ChangeDialog
    key={asking.center.id}
    heading={existing.map(person => "Edit {person.name}") else "Add a person"}
    person={asking.center}
    proposal={proposal()}
    on.saved={asking.center_on(@id)}
    on.close={on.close()}
  >
    <label>"Name" <input autofocus autocomplete="off" value={edit @name}/></label>
    <Namesakes name={@name} id={@id}/>
    <label>"Title" <input autocomplete="off" value={edit @title}/></label>
    <PersonSelect
      label="Manager"
      blank="Nobody"
      among={possible_managers(above else @id)}
      chosen={edit @manager}
    />
    <SumField
      label="Spending limit"
      hint="The most they may approve in one request, even as a stand-in."
      typed={edit @limit}
    />
    <WeekdayBoxes legend="Days off, every week" chosen={edit @days_off}/>
  </ChangeDialog>
}

// People may share a name, so this only warns.
view Namesakes(name: Str, id: Id) {
  live others = all_named(company.org.people, name).filter(it => it.id != id)

  for other in @others {
    <p class="alert warning namesake" role="status">{already_here(other)}</p>
  }
}

fn already_here(person: Person) -> Text {
  var parts: List<Text> = [person.name]
  if not person.title.is_empty() { parts.push(person.title) }
  if person.manager is some(id) { parts.push("under {company.org.person(id).name}") }
  "{parts.join(", ")}{if parts.size > 1 { "," } else { "" }} is already in the chart."
}

fn possible_managers(id: Id) -> List<Person> {
  company.org.people.filter(other => other.id != id and not company.org.is_below(other.id, id))
}
