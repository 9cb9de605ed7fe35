import icons { Icon }
import ./asking
import ./clock
import ./company
import ./drawing { Journey, frame_of, path_of, step_at }
import ./layout { Card, Chart, Part, card_height, card_width, chart_around }
import ./person_picker { Nameplate, PersonPicker }
import ./screen
import ./viewport { Viewport }
import ./wording { dates, dollars, short_date }

live shown = chart_around(company.org, asking.center, asking.day)
live frame = frame_of(@shown)

live journey = Journey {
  steps: asking.told,
  line: [asking.requester.id] + company.org.managers_of(asking.requester.id),
  project: asking.project,
}

pub view OrgChart() {
  <section id="chart" class="panel chart">
    <div class="screenful" class.phone={screen.is_phone}>
      <header>
        <h2>"Around {asking.center.name} on {short_date(asking.day, clock.today)}"</h2>
        if asking.center.id != asking.requester.id {
          <button class="ghost" on.click={asking.center_on(asking.requester.id)}>
            <Icon name={icons.locate_fixed}/>"Back to {asking.requester.name}"
          </button>
        }
        <button class="ghost" on.click={Window.focus("profile")}>
          <Icon name={icons.pencil}/>"Edit their record"
        </button>
        <div class="search">
          <PersonPicker label="Find someone" on.pick={asking.center_on(value)}/>
        </div>
      </header>
      if company.org.people.size == 1 {
        <p class="alert primary">
          "To build the chart, add a manager or a report in the record below it."
        </p>
      }
      <Viewport chart={@shown} frame={@frame}><Stage/></Viewport>
    </div>
    <Legend/>
  </section>
}

view Stage() {
  // One em is ten of the layout's units, so the cards' text scales with the chart.
  <div class="stage" style.font-size="{percent(10)}cqw">
    // New lines fade in while the cards are moving.
    <Lines key="{asking.center.id} {@frame.left} {@frame.top} {@frame.width}"/>
    for at, card in @shown.cards key card_key(@shown, at) { <PersonCard card={card}/> }
  </div>
}

// A person's card keeps its key when the center changes, so it glides to its new place.
fn card_key(chart: Chart, at: Int) -> Text {
  id = chart.cards[at].person.id
  "{id}.{chart.cards[..at].count(card => card.person.id == id)}"
}

view Lines() {
  <svg
    class="lines"
    viewBox="{@frame.left} {@frame.top} {@frame.width} {@frame.height}"
    aria-hidden="true"
  >
    <Arrowhead id="arrow"/>
    <Arrowhead id="arrow-taken"/>
    <Arrowhead id="arrow-circle"/>
    for link in @shown.links key "{link.line.name} {path_of(@shown, link)}" {
      <path
        class="link {link.line.name}"
        class.taken={@journey.runs_along(@shown, link)}
        d={path_of(@shown, link)}
      />
    }
  </svg>
}

view Arrowhead(id: HtmlName) {
  <marker
    id={id}
    markerUnits="userSpaceOnUse"
    markerWidth="10"
    markerHeight="10"
    refX="4"
    refY="5"
    orient="auto"
  >
    <path d="M0 0 L10 5 L0 10 Z"/>
  </marker>
}

view PersonCard(card: Card) {
  live step = step_at(card, asking.told)
  live is_away = card.person.is_away(asking.day)

  <button
    class="plain person"
    class.away={@is_away}
    class.reserve={card.part is :reserve(_)}
    class.reached={@step is not none}
    class.signer={@step?.outcome == :signs}
    aria-current={card.part == :center}
    style.left="{percent(card.x - card_width / 2 - @frame.left)}cqw"
    style.top="{percent(card.y - card_height / 2 - @frame.top)}cqw"
    style.width="{percent(card_width)}cqw"
    style.height="{percent(card_height)}cqw"
    on.click={asking.center_on(card.person.id)}
  >
    if @step is some(step) {
      <span class="step-number" class.signs={step.outcome == :signs}>{step.number}</span>
    }
    <Nameplate person={card.person}/>
    <span class="terms">
      <span class="part">{caption(card.part)}</span><span class="limit">{dollars(card.limit)}</span>
    </span>
    <span class="tags">
      if card.person.id == asking.requester.id { <span class="badge primary">"Asking"</span> }
      if @is_away {
        <span class="badge warning">
          if card.person.has_day_off(asking.day) { "Day off" } else { "Away" }
        </span>
      }
      if @step?.outcome == :signs { <span class="badge success">"Signs"</span> }
    </span>
  </button>
}

fn percent(units: Int) -> F64 { 100.0 * F64(units) / F64(@frame.width) }

fn caption(part: Part) -> Text {
  match part {
    :center => "Signs up to"
    :manager => "Manager"
    :report => "Report"
    :lead(project) => "Leads {project}"
    :member(project) => "On {project}"
    :covered(days) | :stand_in(days) | :reserve(days) => dates(days, asking.day)
  }
}

view Legend() {
  <ul class="legend">
    <Swatch line="reporting" label="Reports to"/>
    <Swatch line="dotted" label="Project lead"/>
    <Swatch line="handoff" label="Stand-in"/>
    <Swatch line="reserve" label="Next stand-in"/>
    <Swatch line="taken" label="This request"/>
    <li class="hint">"Choose a card to center on it."</li>
  </ul>
}

view Swatch(line: Literal, label: Str) {
  <li>
    <svg viewBox="0 0 28 10" width="28" aria-hidden="true">
      <path class="link {line}" d="M1 5 H22"/>
    </svg>
    {label}
  </li>
}
