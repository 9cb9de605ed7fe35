import avatar { Avatar }
import locale
import text_search
import widgets/combobox
import ./company
import ./people { Id, Person }

const most_matches = 100

pub fn by_name(take people: List<Person>) -> List<Person> {
  locale.sort_by(edit people, person => person.name)
  people
}

fn matching(everyone: [Person], typed: Str) -> List<Person> {
  query = typed.trim()
  var found =
    by_name(everyone.filter(person => text_search.contains("{person.name} {person.title}", query)))

  // A whole name comes first, or a short one could be crowded out by those that contain it.
  folded = text_search.fold(query)
  found.sort_by(person => (person.name != query, text_search.fold(person.name) != folded))
  found.truncate(most_matches)
  found
}

// Finds someone by their name or title. The field shows `chosen` except while it's being typed in.
pub view PersonPicker(label: Str, chosen: Str = "", on.pick: Id) {
  var typed: Text? = none

  <combobox.Combobox
    aria-label={label}
    placeholder={if chosen.is_empty() { label } else { chosen }}
    mode={:auto_highlight}
    text={@typed else chosen}
    options={matching(company.org.people, @typed else "")}
    no_options="Nobody has that name or title."
    on.focus={@typed = ""}
    on.pointerdown={if @typed is none { @typed = "" }}
    on.input={@typed = value}
    on.blur={@typed = none}
    on.pick={
      @typed = none
      on.pick(value.id)
    }
  >
    view row(person) { <Nameplate person={person}/> }
  </combobox.Combobox>
}

pub view Nameplate(person: Person) {
  <span class="nameplate">
    <Avatar name={person.name} aria-hidden="true"/>
    <span><b>{person.name}</b><small>{person.title}</small></span>
  </span>
}
