// A strip of four weeks, which shows who would sign the request on each day.
import icons { Icon }
import locale
import time { Date }
import ./asking
import ./attempts { Request }
import ./company
import ./coverage { absentees, days_shown, page_with, runs, signer_on, stuck_days }
import ./people { Id, Person, Span }
import ./screen
import ./wording { dates, initials }

pub live days = page_with(asking.day, company.today)
pub live period = dates(Span { first: @days[0], last: @days[@days.size - 1] }, company.today)
live stuck = asking.request.map(it => stuck_days(company.org, it, @days)) else List<Date>()
live gaps = runs(@days, day => @stuck.has(day)).filter(run => run.value)

pub view Calendar() {
  var shows_absences = false

  <section class="panel calendar">
    <header>
      <h2>{@period}</h2>
      if not @gaps.is_empty() {
        <p class="status danger">
          "Nobody can sign {locale.list(@gaps.map(gap => dates(gap.days, asking.day)))}"
        </p>
      } else if asking.request is not none {
        <p class="status success">"Someone can sign every day"</p>
      }
      <div class="controls">
        <label>
          <input type="checkbox" role="switch" checked={edit @shows_absences}/>"Who’s away"
        </label>
        <button
          class="ghost small icon"
          aria-label="Four weeks earlier"
          on.click={move_by(-days_shown)}
        >
          <Icon name={icons.chevron_left}/>
        </button>
        <button class="ghost small" on.click={asking.pick_day(company.today)}>"Today"</button>
        <button
          class="ghost small icon"
          aria-label="Four weeks later"
          on.click={move_by(days_shown)}
        >
          <Icon name={icons.chevron_right}/>
        </button>
      </div>
    </header>
    for row in @days.chunks(if screen.is_narrow { 7 } else { days_shown }) key row[0].day_number() {
      <Strip row={row} shows_absences={@shows_absences}/>
    }
  </section>
}

fn move_by(count: Int) { asking.pick_day(asking.day.plus_days(count) else return) }

fn step_by(count: Int) {
  move_by(count)
  Window.focus("day-{asking.day.day_number()}")
}

view Strip(row: [Date], shows_absences: Bool) {
  <div class="strip" style.grid-template-columns="repeat({row.size}, minmax(0, 1fr))">
    for day in row key day.day_number() { <Day day={day}/> }
    if asking.request is some(request) {
      <Signers request={request} row={row}/>
      if shows_absences {
        away = absentees(company.org, request, row)
        if away.is_empty() {
          <p class="lane">"The request finds nobody away on these days."</p>
        }
        for person in away { <Lane person={person} row={row}/> }
      }
    }
  </div>
}

view Day(day: Date) {
  <button
    id="day-{day.day_number()}"
    class="plain day"
    class.weekend={day.weekday() > 5}
    class.stuck={@stuck.has(day)}
    aria-label="{locale.date(day, :full)}{if @stuck.has(day) { ": nobody can sign" } else { "" }}"
    aria-pressed={day == asking.day}
    aria-current={if day == company.today { "date" }}
    tabindex={if day == asking.day { 0 } else { -1 }}
    on.click={asking.pick_day(day)}
    on.keydown.left.prevent={step_by(-1)}
    on.keydown.right.prevent={step_by(1)}
  >
    <small>{locale.date(day, :short_weekday)}</small>
    {day.day}
  </button>
}

view Signers(request: Request, row: [Date]) {
  for at, run in runs(row, day => signer_on(company.org, request, day)) key at {
    <Bar
      span={run.days}
      start={row[0]}
      who={run.value}
      kind={if run.value is none { :gap } else { :signer }}
    />
  }
}

type Whereabouts = present | away(stand_in: Id?)

fn whereabouts(person: Person, day: Date) -> Whereabouts {
  if person.is_away(day) { :away(person.handoff_on(day)?.stand_in) } else { :present }
}

view Lane(person: Person, row: [Date]) {
  <p class="lane"><b>{person.name}</b>" is away, and covered by"</p>
  for at, run in runs(row, day => whereabouts(person, day)) key at {
    if run.value is :away(stand_in) {
      <Bar
        span={run.days}
        start={row[0]}
        who={stand_in}
        kind={if stand_in is none { :uncovered } else { :covered }}
      />
    }
  }
}

type BarKind = signer | gap | covered | uncovered

view Bar(span: Span, start: Date, who: Id?, kind: BarKind) {
  live length = time.days_between(span.first, span.last) + 1
  live name = who.map(id => company.org.person(id).name) else "Nobody"
  live label = match who {
    some(_) => if @length > 2 { @name } else { initials(@name) }
    none => if @length > 1 { @name } else { "×" }
  }

  <div
    class="bar bar-{kind.name}"
    role="img"
    aria-label="{@name}, {dates(span, asking.day)}"
    data-tip="{@name}, {dates(span, asking.day)}"
    style.grid-column="{time.days_between(start, span.first) + 1} / span {@length}"
  >
    {@label}
  </div>
}
