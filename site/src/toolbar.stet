import icons { Icon }
import ./company

pub view Toolbar() {
  <button
    class="ghost icon"
    aria-label="Undo"
    data-tip="Undo"
    disabled={not company.can_undo}
    on.click={company.step_back()}
  >
    <Icon name={icons.undo_2}/>
  </button>
  <button
    class="ghost icon"
    aria-label="Redo"
    data-tip="Redo"
    disabled={not company.can_redo}
    on.click={company.step_forward()}
  >
    <Icon name={icons.redo_2}/>
  </button>
}
