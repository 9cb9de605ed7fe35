// The request that's being asked about, the fields that it's typed into, and whom the chart is
// centered on.
import time { Date }
import unicode
import ./attempts { Amount, Request }
import ./clock
import ./company
import ./names { meant_by }
import ./people { Id }
import ./person_picker { PersonPicker }
import ./routing { Trail, route }
import ./sample { Story }
import ./steps { Step, steps_of }
import ./stored { requester_key }
import ./sum_input { SumInput, sum_in }

var chosen_requester = Storage.get(:local, requester_key)?.to_int() else sample.requester
var chosen_center = @chosen_requester
var chosen_project: Text? = none
var typed_amount = "{sample.amount}"
var typed_day: Date? = clock.today

// What was left in "Who’s asking" without naming one person.
var untaken: Text? = none

// An edit to the chart can take away the chosen person or project.
pub live requester = company.org.find(@chosen_requester) else company.org.people[0]
pub live center = company.org.find(@chosen_center) else @requester

pub live project =
  @requester.dotted_lines.first_where(line => line.project == @chosen_project)?.project

// The chart needs a day to show, even while the date is blank.
pub live day = @typed_day else clock.today

live typed_sum = amount_in(@typed_amount)

pub live request = complete(@requester.id, @typed_sum, @typed_day, @project)
pub live trail = @request.map(it => route(company.org, it)) else Trail { attempts: [] }
pub live told = @request.map(it => steps_of(company.org, it, @trail)) else List<Step>()

fn amount_in(typed: Str) -> Amount? { Amount.of(try sum_in(typed)) }

fn complete(id: Id, amount: Amount?, date: Date?, purpose: Text?) -> Request? {
  Request { requester: id, amount: try amount, day: try date, project: purpose }
}

pub fn ask_as(id: Id) {
  if id != @requester.id { @chosen_project = none }
  @chosen_requester = id
  @chosen_center = id
  @untaken = none

  // If this can't be saved, the person just has to pick their name again next time.
  _ = Storage.set(:local, requester_key, "{id}")
}

fn take_name(typed: Str) {
  @untaken = none
  name = unicode.trim(typed)
  if name.is_empty() { return }
  if meant_by(company.org.people, typed) is some(id) { ask_as(id) } else { @untaken = name }
}

pub fn pick_day(date: Date) { @typed_day = date }

pub fn center_on(id: Id) { @chosen_center = id }

fn fill_in(wanted: Request) {
  ask_as(wanted.requester)
  @typed_amount = "{wanted.amount}"
  @typed_day = wanted.day
  @chosen_project = wanted.project
}

pub view RequestForm() {
  <section class="request" aria-label="The request">
    <div class="fields">
      <label>
        "Who’s asking"
        <PersonPicker
          label="Who’s asking"
          chosen={@requester.name}
          on.pick={ask_as(value)}
          on.leave={take_name(value)}
        />
      </label>
      <label>
        "Amount"
        <SumInput label="Amount" typed={edit @typed_amount} is_readable={@typed_sum is not none}/>
      </label>
      <label>"Date" <input type="date" value={edit @typed_day}/></label>
      <label>
        "Charged to"
        <select value={@project else ""} on.change={@chosen_project = value}>
          <option value="">"Their own team"</option>
          for line in @requester.dotted_lines key line.project {
            <option value={line.project}>{line.project}</option>
          }
        </select>
      </label>
    </div>
    <p class="untaken" class.shown={@untaken is not none} role="status">
      if @untaken is some(text) { "“{text}” wasn’t taken. {@requester.name} is still asking." }
    </p>
    if company.is_sample { <Stories/> }
  </section>
}

view Stories() {
  <div class="stories" role="group" aria-label="Examples">
    <span>"Try a case"</span>
    for story in Story.all {
      wanted = story.request(clock.today)
      <button class="small" aria-pressed={@request == wanted} on.click={fill_in(wanted)}>
        {story.label}
      </button>
    }
  </div>
}
