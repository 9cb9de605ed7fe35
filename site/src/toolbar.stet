// The buttons that act on the whole chart.
import browser
import icons { Icon }
import uploads { FileButton }
import widgets/dialog
import widgets/menus { Menu, MenuItem }
import widgets/toasts
import ./asking
import ./chart_file
import ./clock
import ./company
import ./org { Org }
import ./people { Id, Person }
import ./sample
import ./schedule { Schedule, monday_to_friday }
import ./unreadable

pub view Toolbar() {
  <button
    class="ghost icon"
    aria-label="Undo"
    data-tip="Undo"
    disabled={not company.can_undo}
    on.click={company.step_back() catch _ { say_overtaken() }}
  >
    <Icon name={icons.undo_2}/>
  </button>
  <button
    class="ghost icon"
    aria-label="Redo"
    data-tip="Redo"
    disabled={not company.can_redo}
    on.click={company.step_forward() catch _ { say_overtaken() }}
  >
    <Icon name={icons.redo_2}/>
  </button>
  <FileButton
    class="ghost icon"
    aria-label="Open a chart"
    data-tip="Open a chart"
    accept=".json,.txt"
    multiple={false}
    on.files={for file in value { open_file(file) }}
  >
    <Icon name={icons.folder_open}/>
  </FileButton>
  <Menu class="ghost icon" aria-label="More">
    view label() { <Icon name={icons.ellipsis}/> }
    <MenuItem on.click={download()}>"Download this chart"</MenuItem>
    if unreadable.latest_text is some(text) {
      <MenuItem on.click={Files.download(File([text], "who-signs-unreadable.txt"))}>
        "Download the unreadable chart"
      </MenuItem>
    }
    <MenuItem on.click={start_afresh()}>"Start your own chart"</MenuItem>
    <MenuItem on.click={load(sample.company(clock.today), sample.requester)}>
      "Bring back the sample"
    </MenuItem>
  </Menu>
}

fn download() {
  Files.download(File([chart_file.write(company.org)], "who-signs.json"))
}

fn start_afresh() {
  you = Person { id: company.new_id(), name: "You", limit: 0 }
  load(
    Org.of([you], schedule: Schedule { week: monday_to_friday }) catch _ {
      panic("one person has no problems")
    },
    you.id,
  )
}

action open_file(file: File) {
  queue if running

  text = await Files.read_text(file) else return refuse_file("It isn’t text.")
  untouched = sample.company(clock.today)
  opened = chart_file.parse_either(text, untouched) catch bad { return refuse_file(bad.why) }
  asker = opened.people.first_where(person => person.manager is not none) else opened.people[0]
  load(opened, asker.id)
}

fn refuse_file(why: Str) {
  toasts.show("That file couldn’t be opened as a chart. {why}", kind: :error, duration: 0s)
}

action load(other: Org, requester: Id) {
  skip if running

  detail =
    "Download it first to keep it. Undo works until you leave this page or edit in another tab."
  if company.is_sample
      or await dialog.confirm("Replace your chart?", detail: detail, accept: "Replace") {
    company.switch_to(other) catch _ { return say_overtaken() }
    asking.ask_as(requester)
  }
}

fn say_overtaken() {
  toasts.show("Another tab has changed the chart, so that wasn’t done.", kind: :error)
}
