// A strip of four weeks, which shows who would sign the request on each day.
import icons { Icon }
import locale
import time { Date }
import ./asking
import ./attempts { Request }
import ./clock
import ./company
import ./coverage { absentees, days_shown, page_with, runs, signer_on, stuck_days }
import ./people { Id, Person, Span }
import ./screen
import ./wording { dates, initials }
import ./working_days { WorkingDays }

pub live days = page_with(asking.day, clock.today)
pub live period = dates(Span { first: @days[0], last: @days[@days.size - 1] }, clock.today)
live stuck = asking.request.map(it => stuck_days(company.org, it, @days)) else List<Date>()
live working = @days.filter(day => not company.org.schedule.is_closed(day))

// Leaving out the closed days joins the stuck days on either side of them.
live gaps = runs(@working, day => @stuck.has(day)).filter(run => run.value)

pub view Calendar() {
  var shows_absences = false
  var shows_schedule = false

  <section class="panel calendar">
    <header>
      <h2>{@period}</h2>
      if not @gaps.is_empty() {
        <p class="status danger">
          "Nobody can sign {locale.list(@gaps.map(gap => dates(gap.days, asking.day)))}"
        </p>
      } else if @working.is_empty() {
        <p class="status">"Closed on all of these days"</p>
      } else if asking.request is not none {
        <p class="status success">
          "Someone can sign every {if @working.size < @days.size { "working day" } else { "day" }}"
        </p>
      }
      <div class="controls">
        <button
          class="ghost small"
          aria-expanded={@shows_schedule}
          on.click={@shows_schedule = not @shows_schedule}
        >
          <Icon name={icons.calendar_cog}/>"Working days"
        </button>
        <label>
          <input type="checkbox" role="switch" checked={edit @shows_absences}/>"Who’s away"
        </label>
        <div class="paging">
          <button
            class="ghost small icon"
            aria-label="Four weeks earlier"
            on.click={move_by(-days_shown)}
          >
            <Icon name={icons.chevron_left}/>
          </button>
          <button class="ghost small" on.click={asking.pick_day(clock.today)}>"Today"</button>
          <button
            class="ghost small icon"
            aria-label="Four weeks later"
            on.click={move_by(days_shown)}
          >
            <Icon name={icons.chevron_right}/>
          </button>
        </div>
      </div>
    </header>
    if @shows_schedule { <WorkingDays/> }
    for row in @days.chunks(if screen.is_narrow { 7 } else { days_shown }) key row[0].day_number() {
      <Strip row={row} shows_absences={@shows_absences}/>
    }
  </section>
}

fn move_by(count: Int) { asking.pick_day(asking.day.plus_days(count) else return) }

fn step_by(count: Int) {
  move_by(count)
  Window.focus("day-{asking.day.day_number()}")
}

view Strip(row: [Date], shows_absences: Bool) {
  <div class="strip" style.grid-template-columns="repeat({row.size}, minmax(0, 1fr))">
    for day in row key day.day_number() { <Day day={day}/> }
    if asking.request is some(request) { <Signers request={request} row={row}/> }
    <HolidayNames shown={Span { first: row[0], last: row[row.size - 1] }}/>
    if shows_absences and asking.request is some(request) {
      away = absentees(company.org, request, row)
      if away.is_empty() {
        <p class="lane">"The request finds nobody away on these days."</p>
      }
      for person in away { <Lane person={person} row={row}/> }
    }
  </div>
}

view Day(day: Date) {
  <button
    id="day-{day.day_number()}"
    class="plain day"
    class.closed={not @working.has(day)}
    class.stuck={@stuck.has(day)}
    aria-label="{locale.date(day, :full)}{remark_on(day)}"
    aria-pressed={day == asking.day}
    aria-current={if day == clock.today { "date" }}
    tabindex={if day == asking.day { 0 } else { -1 }}
    on.click={asking.pick_day(day)}
    on.keydown.left.prevent={step_by(-1)}
    on.keydown.right.prevent={step_by(1)}
  >
    <small>{locale.date(day, :short_weekday)}</small>
    {day.day}
  </button>
}

fn remark_on(day: Date) -> Text {
  if company.org.schedule.holiday_on(day) is some(holiday) { return ": closed for {holiday.name}" }
  if not @working.has(day) { return ": closed" }
  if @stuck.has(day) { ": nobody can sign" } else { "" }
}

// A short holiday's bar has no room for its name.
view HolidayNames(shown: Span) {
  live holidays = company.org.schedule.holidays.filter(holiday => holiday.days.overlaps(shown))

  if @holidays.is_empty() { return }
  <p class="holidays">
    for holiday in @holidays.sorted_by(it => it.days.first) key holiday.days.first.day_number() {
      <span><Icon name={icons.star}/>"{holiday.name}, {dates(holiday.days, asking.day)}"</span>
    }
  </p>
}

fn cover_on(request: Request, day: Date) -> Cover {
  if company.org.schedule.holiday_on(day) is some(holiday) { return :holiday(holiday.name) }
  if company.org.schedule.is_closed(day) { return :closed }
  :signer(signer_on(company.org, request, day) else return :gap)
}

view Signers(request: Request, row: [Date]) {
  for at, run in runs(row, day => cover_on(request, day)) key at {
    <Bar span={run.days} start={row[0]} cover={run.value}/>
  }
}

fn cover_for(person: Person, day: Date) -> Cover? {
  if not person.is_away(day) or company.org.schedule.is_closed(day) { return none }
  if person.handoff_on(day) is some(handoff) { :covered(handoff.stand_in) } else { :uncovered }
}

view Lane(person: Person, row: [Date]) {
  <p class="lane"><b>{person.name}</b>" is away, and covered by"</p>
  for at, run in runs(row, day => cover_for(person, day)) key at {
    if run.value is some(cover) { <Bar span={run.days} start={row[0]} cover={cover}/> }
  }
}

// What a bar says of its days.
type Cover = signer(Id) | gap | closed | holiday(name: Text) | covered(by: Id) | uncovered

table kind_of(cover: Cover) -> Literal {
  :signer(_)  => "signer"
  :gap        => "gap"
  :closed     => "closed"
  :holiday(_) => "holiday"
  :covered(_) => "covered"
  :uncovered  => "uncovered"
}

view Bar(span: Span, start: Date, cover: Cover) {
  live length = time.days_between(span.first, span.last) + 1
  live name: Text = match cover {
    :signer(id) | :covered(id) => company.org.person(id).name
    :gap | :uncovered => "Nobody"
    :closed => "Closed"
    :holiday(holiday) => holiday
  }

  <div
    class="bar bar-{kind_of(cover)}"
    role="img"
    aria-label="{@name}, {dates(span, asking.day)}"
    data-tip="{@name}, {dates(span, asking.day)}"
    style.grid-column="{time.days_between(start, span.first) + 1} / span {@length}"
  >
    match cover {
      :signer(_) | :covered(_) => if @length > 2 { {@name} } else { {initials(@name)} }
      :gap | :uncovered => if @length > 1 { {@name} } else { "×" }
      :closed => if @length > 1 { {@name} }
      :holiday(_) => if @length > 2 { {@name} } else { <Icon name={icons.star}/> }
    }
  </div>
}
