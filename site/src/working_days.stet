// The company's week and its holidays, with the forms that change them.
import icons { Icon }
import time { Date }
import unicode
import widgets/toasts
import ./asking
import ./company
import ./entries { Entry, Group }
import ./form_parts { DateFields, FormDialog, WeekdayBoxes, bad_dates, span_of }
import ./org { ScheduleChange }
import ./schedule { Holiday }
import ./weekdays { Weekday }
import ./wording { dates, each_week }

type Opened = week(List<Weekday>) | holiday(Holiday?)

pub view WorkingDays() {
  var opened: Opened? = none
  live week = company.org.schedule.week
  live holidays = company.org.schedule.holidays.sorted_by(it => it.days.first)

  <div class="columns working-days">
    <section class="week">
      <header>
        <h3>"Working week"</h3>
        <button class="ghost small" aria-label="Edit the week" on.click={@opened = :week(@week)}>
          <Icon name={icons.pencil}/>"Edit"
        </button>
      </header>
      <p>{each_week(@week)}</p>
    </section>
    <Group heading="Holidays" adds="Add a holiday" on.add={@opened = :holiday(none)}>
      if @holidays.is_empty() { <li class="muted">"There are none."</li> }
      for holiday in @holidays key holiday.days.first.day_number() {
        <Entry
          title={holiday.name}
          detail={dates(holiday.days, company.today)}
          on.open={@opened = :holiday(holiday)}
          on.delete={delete(holiday)}
        />
      }
    </Group>
  </div>
  match @opened {
    some(:week(before)) => <WeekForm before={before} on.close={@opened = none}/>
    some(:holiday(before)) => <HolidayForm before={before} on.close={@opened = none}/>
    none => {}
  }
}

fn delete(holiday: Holiday) {
  if try_change(:holiday(holiday, none)) is some(why) { toasts.show(why, kind: :error) }
}

// Makes the change, or else says why it wasn't made.
fn try_change(change: ScheduleChange) -> Text? {
  company.reschedule(change) catch problem { return problem.message }
  none
}

view WeekForm(before: List<Weekday>, on.close) {
  var week = before
  var complaint: Text? = none

  fn save() {
    @complaint = try_change(:week(before, @week))
    if @complaint is none { on.close() }
  }

  <FormDialog
    heading="Working week"
    complaint={edit @complaint}
    on.save={save()}
    on.close={on.close()}
  >
    <WeekdayBoxes legend="The company works on" chosen={edit @week}/>
    <p class="muted">"Nobody is asked to sign on the other days."</p>
  </FormDialog>
}

view HolidayForm(before: Holiday?, on.close) {
  var name = before?.name else ""
  var first: Date? = before?.days.first else asking.day
  var last: Date? = before?.days.last else asking.day
  var complaint: Text? = none

  fn save() {
    @complaint = match span_of(@first, @last) {
      some(days) => try_change(:holiday(before, Holiday { name: unicode.trim(@name), days }))
      none => bad_dates
    }

    if @complaint is none { on.close() }
  }

  <FormDialog
    heading={before.map(holiday => "Edit {holiday.name}") else "Add a holiday"}
    complaint={edit @complaint}
    on.save={save()}
    on.close={on.close()}
  >
    <label>"Name" <input autofocus autocomplete="off" value={edit @name}/></label>
    <DateFields first={edit @first} last={edit @last}/>
  </FormDialog>
}
