import icons { Icon }
import widgets/tooltips { Tooltips }
import ./answer { Slip, TrailList }
import ./asking { RequestForm }
import ./calendar { Calendar }
import ./chart { OrgChart }

view Page() {
  <div class="page">
    <header class="masthead">
      <h1><Icon name={icons.signature}/>"Who signs for this?"</h1>
    </header>
    <main class="desk">
      <div class="workings"><RequestForm/><Calendar/><OrgChart/></div>
      <div class="answer"><Slip/><TrailList/></div>
    </main>
    <Tooltips/>
  </div>
}
