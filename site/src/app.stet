import icons { Icon }
import widgets/dialog { ConfirmDialog }
import widgets/toasts { ToastList }
import widgets/tooltips { Tooltips }
import ./answer { Slip, TrailList }
import ./asking { RequestForm }
import ./calendar { Calendar }
import ./chart { OrgChart }
import ./company
import ./profile { Profile }
import ./toolbar { Toolbar }

view Page() {
  <div class="page">
    <header class="masthead">
      <h1><Icon name={icons.signature}/>"Who signs for this?"</h1>
      <Toolbar/>
    </header>
    if company.is_unreadable {
      <p class="alert warning">
        "The chart saved in this browser couldn’t be read, so this is the sample."
      </p>
    }
    <main class="desk">
      <div class="workings">
        <RequestForm/><Calendar/><OrgChart/><Profile key={asking.center.id} person={asking.center}/>
      </div>
      <div class="answer"><Slip/><TrailList/></div>
    </main>
    <ConfirmDialog/>
    <ToastList/>
    <Tooltips/>
  </div>
}
