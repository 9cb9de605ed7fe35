// A headed list whose entries can be added, edited and deleted, such as absences or holidays.
import icons { Icon }
import widgets/toasts
import ./company { ChartEdit }

pub view EntryList(heading: Str, adds: Str, on.add, children: view()) {
  <section>
    <header>
      <h3>{heading}</h3>
      <button class="ghost small" aria-label={adds} on.click={on.add()}>
        <Icon name={icons.plus}/>"Add"
      </button>
    </header>
    <ul>children()</ul>
  </section>
}

// This stands in a list that has no entries.
pub view NoEntries(text: Str) { <li class="muted">{text}</li> }

pub view Entry(title: Str, detail: Str, deletion: ChartEdit, on.open) {
  fn delete() {
    company.apply(deletion) catch problem { toasts.show(problem.message, kind: :error) }
  }

  <li>
    <div><b>{title}</b><small>{detail}</small></div>
    <button class="ghost small icon" aria-label="Edit {title}, {detail}" on.click={on.open()}>
      <Icon name={icons.pencil}/>
    </button>
    <button class="ghost small icon" aria-label="Delete {title}, {detail}" on.click={delete()}>
      <Icon name={icons.x}/>
    </button>
  </li>
}
