import avatar { Avatar }
import locale
import text_search
import unicode
import widgets/combobox
import ./company
import ./people { Id, Person }

const most_matches = 100

pub fn by_name(take people: List<Person>) -> List<Person> {
  locale.sort_by(edit people, person => person.name)
  people
}

// A name without its case, accents and outer spaces.
pub fn plain_spelling(name: Str) -> Text { text_search.fold(unicode.name_key(name)) }

fn matching(everyone: [Person], typed: Str) -> List<Person> {
  query = typed.trim()
  var found =
    by_name(everyone.filter(person => text_search.contains("{person.name} {person.title}", query)))

  // A whole name comes first, or a short one could be crowded out by those that contain it.
  folded = text_search.fold(query)
  found.sort_by(person => (person.name != query, text_search.fold(person.name) != folded))
  found.truncate(most_matches)
  found
}

// The only person whose whole name this is, or else the only one whom the list shows for it.
pub fn meant_by(everyone: [Person], typed: Str) -> Id? {
  spelling = plain_spelling(typed)
  if everyone.filter(it => plain_spelling(it.name) == spelling) is [named] { return named.id }
  if matching(everyone, typed) is [listed] { listed.id } else { none }
}

// Finds someone by their name or title. The field shows `chosen` except while it's being typed in.
// `on.leave` gets whatever was typed and not picked.
pub view PersonPicker(label: Str, chosen: Str = "", on.pick: Id, on.leave: Text) {
  var typed: Text? = none

  <combobox.Combobox
    aria-label={label}
    placeholder={if chosen.is_empty() { label } else { chosen }}
    mode={:auto_highlight}
    text={@typed else chosen}
    options={matching(company.org.people, @typed else "")}
    no_options="Nobody has that name or title."
    on.focus={@typed = ""}
    on.pointerdown={if @typed is none { @typed = "" }}
    on.input={@typed = value}
    on.blur={
      on.leave(@typed else "")
      @typed = none
    }
    on.pick={
      @typed = none
      on.pick(value.id)
    }
  >
    view row(person) { <Nameplate person={person}/> }
  </combobox.Combobox>
}

pub view Nameplate(person: Person) {
  <span class="nameplate">
    <Avatar name={person.name} aria-hidden="true"/>
    <span><b>{person.name}</b><small>{person.title}</small></span>
  </span>
}
