import icons { Icon }
import site
import widgets/dialog { ConfirmDialog }
import widgets/tabs
import widgets/toasts { ToastList }
import widgets/tooltips { Tooltips }
import ./answer { Slip, TrailList }
import ./asking { RequestForm }
import ./calendar { Calendar }
import ./chart { OrgChart }
import ./company
import ./everyone { Everyone }
import ./people { Id }
import ./profile { Profile }
import ./toolbar { Toolbar }

const config = site.Config { base: "./" }

table Tab | label: Str {
  around  | "Chart"
  whole   | "Everyone"
}

var shown_tab = Tab.around

view Page() {
  <div class="page">
    <header class="masthead">
      <h1><Icon name={icons.signature}/>"Who signs for this?"</h1>
      <Toolbar/>
    </header>
    if company.is_unreadable {
      <p class="alert warning">
        "The chart saved in this browser couldn’t be read, so this is the sample."
        " You can download yours from the ⋯ menu."
      </p>
    }
    <main class="desk">
      <RequestForm/>
      <div class="answer"><Slip/><TrailList on.pick={show_in_chart(value)}/></div>
      <Calendar/>
      <Organization/>
    </main>
    if company.is_unsaved {
      <p class="alert danger unsaved" role="alert">
        "This chart isn’t saved in your browser. To keep it, download it from the ⋯ menu."
      </p>
    }
    <ConfirmDialog/>
    <ToastList/>
    <Tooltips/>
  </div>
}

view Organization() {
  <div>
    <tabs.Tabs
      id="views"
      aria-label="Views"
      items={Tab.all}
      selected={@shown_tab}
      on.select={@shown_tab = value}
    >
      view label(tab) { {tab.label} }
    </tabs.Tabs>
    <tabs.Panel id="views" class="views">
      match @shown_tab {
        :around => {
          <OrgChart/>
          <Profile key={asking.center.id} person={asking.center}/>
        }
        :whole => <Everyone on.pick={show_in_chart(value)}/>
      }
    </tabs.Panel>
  </div>
}

fn show_in_chart(id: Id) {
  asking.center_on(id)
  @shown_tab = :around
  Window.scroll_into_view("chart")
}
