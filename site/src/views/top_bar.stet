// The page's name, and the buttons that act on the whole lab.
import icons { Icon }
import ../state
import ../state/saved_lab
import ./lab_files { LabMenu }

pub view TopBar() {
  <header class="top-bar dark">
    <h1><Icon name={icons.atom}/>"Chemistry Computing Budget"</h1>
    <button
      class="ghost icon"
      aria-label="Undo"
      data-tip="Undo"
      disabled={not saved_lab.can_undo}
      on.click={state.undo_or_redo(:undo)}
    >
      <Icon name={icons.undo_2}/>
    </button>
    <button
      class="ghost icon"
      aria-label="Redo"
      data-tip="Redo"
      disabled={not saved_lab.can_redo}
      on.click={state.undo_or_redo(:redo)}
    >
      <Icon name={icons.redo_2}/>
    </button>
    <LabMenu/>
  </header>
}
