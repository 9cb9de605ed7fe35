// The company's week and its holidays, with the forms that change them.
import icons { Icon }
import time { Date }
import unicode
import ./asking
import ./clock
import ./company
import ./entry_list { Entry, EntryList, NoEntries }
import ./form_parts { ChangeDialog, DateFields, Proposal, WeekdayBoxes, bad_dates, span_of }
import ./schedule { Holiday }
import ./weekdays { Weekday }
import ./wording { dates, each_week }

type Opened = week(List<Weekday>) | holiday(Holiday?)

pub view WorkingDays() {
  var opened: Opened? = none
  live week = company.org.schedule.week
  live holidays = company.org.schedule.holidays.sorted_by(it => it.days.first)

  <div class="columns working-days">
    <section class="week">
      <header>
        <h3>"Working week"</h3>
        <button class="ghost small" aria-label="Edit the week" on.click={@opened = :week(@week)}>
          <Icon name={icons.pencil}/>"Edit"
        </button>
      </header>
      <p>{each_week(@week)}</p>
    </section>
    <EntryList heading="Holidays" adds="Add a holiday" on.add={@opened = :holiday(none)}>
      if @holidays.is_empty() { <NoEntries text="There are none."/> }
      for holiday in @holidays key holiday.days.first.day_number() {
        <Entry
          title={holiday.name}
          detail={dates(holiday.days, clock.today)}
          deletion={:schedule(:holiday(holiday, none))}
          on.open={@opened = :holiday(holiday)}
        />
      }
    </EntryList>
  </div>
  match @opened {
    some(:week(before)) => <WeekForm before={before} on.close={@opened = none}/>
    some(:holiday(before)) => <HolidayForm before={before} on.close={@opened = none}/>
    none => {}
  }
}

view WeekForm(before: List<Weekday>, on.close) {
  var week = before

  <ChangeDialog
    heading="Working week"
    proposal={:ready(:schedule(:week(before, @week)))}
    on.close={on.close()}
  >
    <WeekdayBoxes legend="The company works on" chosen={edit @week}/>
    <p class="muted">"Nobody is asked to sign on the other days."</p>
  </ChangeDialog>
}

view HolidayForm(before: Holiday?, on.close) {
  var name = before?.name else ""
  var first: Date? = before?.days.first else asking.day
  var last: Date? = before?.days.last else asking.day

  fn proposal() -> Proposal {
    days = span_of(@first, @last) else return :unready(bad_dates)
    :ready(:schedule(:holiday(before, Holiday { name: unicode.trim(@name), days })))
  }

  <ChangeDialog
    heading={before.map(holiday => "Edit {holiday.name}") else "Add a holiday"}
    proposal={proposal()}
    on.close={on.close()}
  >
    <label>"Name" <input autofocus autocomplete="off" value={edit @name}/></label>
    <DateFields first={edit @first} last={edit @last}/>
  </ChangeDialog>
}
