// What the editing dialogs have in common.
import time { Date }
import widgets/dialog { AlertDialog }
import ./company { ChartEdit }
import ./names { by_name }
import ./people { Id, Limit, Person, Span }
import ./problems { Problem }
import ./sum_input { SumInput, sum_in }
import ./weekdays { Weekday }

// What a form would do if it were saved now, or why it can't be.
pub type Proposal = ready(ChartEdit) | unready(Text)

// Every form is drawn in this, and saved by it. One that's opened for a `person` is refused once
// they've been renamed or removed.
pub view ChangeDialog(
  heading: Str,
  person: read Person? = none,
  proposal: Proposal,
  on.saved,
  on.close,
  children: view(),
) {
  var complaint: Text? = none
  var opened_for = person?.name

  fn save() {
    // Another tab may have opened a chart in which this record's id is someone else's.
    if person is some(subject) and company.org.find(subject.id)?.name != @opened_for {
      @complaint = Problem.out_of_date.message
      return
    }

    match proposal {
      :unready(why) => @complaint = why
      :ready(wanted) => {
        company.apply(wanted) catch Problem(problem) {
          @complaint = problem.message
          return
        }

        on.saved()
        on.close()
      }
    }
  }

  // A click outside doesn't close this, so a slip of the hand can't lose a half-filled form.
  <AlertDialog aria-label={heading} on.close={on.close()}>
    <form on.submit={save()} on.input={@complaint = none}>
      <h2>{heading}</h2>
      children()
      if @complaint is some(why) { <p class="alert danger" role="alert">{why}</p> }
      <footer>
        <button type="button" on.click={on.close()}>"Cancel"</button>
        <button class="primary">"Save"</button>
      </footer>
    </form>
  </AlertDialog>
}

pub view PersonSelect(label: Str, blank: Str, among: List<Person>, edit chosen: Id?) {
  <label>
    {label}
    <select value={edit @chosen}>
      <option value="">{blank}</option>
      for person in by_name(among) {
        <option value={person.id}>
          {person.name} if not person.title.is_empty() { ", {person.title}" }
        </option>
      }
    </select>
  </label>
}

pub fn limit_in(typed: Str) -> Limit? { Limit.of(try sum_in(typed)) }

pub view SumField(label: Str, hint: Str, edit typed: Text) {
  <label>
    {label}
    <SumInput label={label} typed={edit @typed} is_readable={limit_in(@typed) is not none}/>
    <small>{hint}</small>
  </label>
}

pub const bad_dates = "Enter both dates, with the last day on or after the first."

pub fn span_of(first: Date?, last: Date?) -> Span? {
  (start, end) = (try first, try last)
  if start <= end { Span { first: start, last: end } } else { none }
}

pub view DateFields(edit first: Date?, edit last: Date?) {
  <div class="columns" style.--column-width="8rem" style.--gap="0.75rem">
    <label>"First day" <input type="date" value={edit @first}/></label>
    <label>"Last day" <input type="date" value={edit @last}/></label>
  </div>
}

pub view WeekdayBoxes(legend: Str, edit chosen: List<Weekday>) {
  fn set(weekday: Weekday, is_chosen: Bool) {
    @chosen = Weekday.all.filter(it => if it == weekday { is_chosen } else { @chosen.has(it) })
  }

  <fieldset class="weekdays">
    <legend>{legend}</legend>
    for weekday in Weekday.all {
      <label>
        <input type="checkbox" checked={@chosen.has(weekday)} on.change={set(weekday, checked)}/>
        {weekday.label}
      </label>
    }
  </fieldset>
}
