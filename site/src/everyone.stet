// The same request as if each person had made it, which shows the gaps across the organization.
import fields
import time { Date }
import extra/data_table { DataTable, column }
import ./asking
import ./attempts { Request }
import ./calendar
import ./clock
import ./company
import ./coverage { signer_on, stuck_days }
import ./people { Dollars, Id, Person }
import ./person_picker { Nameplate }
import ./wording { dollars, short_date }

// This many rows are worked out at a time, and then the page can take a key.
const batch_size = 100

pub data Row {
  id: Id,
  name: Text,
  title: Text,
  limit: Dollars,
  status: Text,
  signer: Text,
  stuck: Int,
}

pub Row is fields.Fields

fn row_for(person: Person, model: Request) -> Row {
  request = Request { requester: person.id, amount: model.amount, day: model.day }
  Row {
    id: person.id,
    name: person.name,
    title: person.title,
    limit: person.limit,
    status: status_of(person, request.day),
    signer: signer_of(request),
    stuck: stuck_days(company.org, request, calendar.days).size,
  }
}

fn status_of(person: Person, day: Date) -> Text {
  if person.has_day_off(day) { "Day off" } else { person.absence_on(day)?.reason.label else "In" }
}

fn signer_of(request: Request) -> Text {
  if company.org.schedule.is_closed(request.day) { return "Closed" }
  signer_on(company.org, request, request.day).map(id => company.org.person(id).name) else "Nobody"
}

pub view Everyone(on.pick: Id) {
  <section class="panel everyone stack">
    if asking.request is some(request) {
      <hgroup>
        <h2>
          "If each person asked for {dollars(request.amount)} on {short_date(request.day, clock.today)}"
        </h2>
        <p>
          "It’s charged to their own team. Stuck days are the working days in {calendar.period} when nobody could sign."
        </p>
      </hgroup>
      <Roll request={request} on.pick={on.pick(value)}/>
    } else {
      <p class="muted">"Enter an amount and a date to see who would sign for each person."</p>
    }
  </section>
}

view Roll(request: Request, on.pick: Id) {
  // While this is none, the table shows that it's working.
  var rows: List<Row>? = none
  live columns = [
    column("name", "Person", also_shows: ["title"]),
    column("status", "That day"),
    column("limit", "Own limit"),
    column("signer", "Who signs for them"),
    column("stuck", "Stuck days"),
  ]
  live table = data_table.table(@rows, row => "{row.id}", @columns, default_sort: "-stuck,name")

  task work_out_rows {
    restart on company.org, request.amount, request.day, calendar.days

    @rows = none
    everyone = copy company.org.people
    var found = List<Row>()
    for batch in everyone.chunks(batch_size) {
      if not found.is_empty() { await sleep(1ms) }
      found.append(batch.map(person => row_for(person, request)))
    }

    @rows = found
  }

  <DataTable table={@table} label="Everyone">
    view cell(row, field) {
      match field {
        "name" => if company.org.find(row.id) is some(person) {
          <button
            class="plain row-link"
            aria-label="Show {row.name} in the chart"
            on.click={on.pick(row.id)}
          >
            <Nameplate person={person}/>
          </button>
        }
        "limit" => "{dollars(row.limit)}"
        "stuck" => <span class="badge" class.danger={row.stuck > 0}>{row.stuck}</span>
        else => "{@table.cell_text(row, field)}"
      }
    }
  </DataTable>
}
