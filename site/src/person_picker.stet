import avatar { Avatar }
import widgets/combobox
import ./company
import ./names { matching }
import ./people { Id, Person }

// Finds someone by their name or title. The field shows `chosen` except while it's being typed in.
// `on.leave` gets whatever was typed and not picked.
pub view PersonPicker(label: Str, chosen: Str = "", on.pick: Id, on.leave: Text) {
  var typed: Text? = none

  <combobox.Combobox
    aria-label={label}
    placeholder={if chosen.is_empty() { label } else { chosen }}
    mode={:auto_highlight}
    text={@typed else chosen}
    options={matching(company.org.people, @typed else "")}
    no_options="Nobody has that name or title."
    on.focus={@typed = ""}
    on.pointerdown={if @typed is none { @typed = "" }}
    on.input={@typed = value}
    on.blur={
      on.leave(@typed else "")
      @typed = none
    }
    on.pick={
      @typed = none
      on.pick(value.id)
    }
  >
    view row(person) { <Nameplate person={person}/> }
  </combobox.Combobox>
}

pub view Nameplate(person: Person) {
  <span class="nameplate">
    <Avatar name={person.name} aria-hidden="true"/>
    <span><b>{person.name}</b><small>{person.title}</small></span>
  </span>
}
