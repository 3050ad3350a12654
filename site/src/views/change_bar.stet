// A bar along the bottom of the window, which says what replanning has done.
import icons { Icon }
import ../rules/changes { Change }
import ../rules/lab { Standing }
import ../state

pub view ChangeBar() {
  live found = changes.changes(state.lab, state.plan)

  <aside class="change-bar dark" aria-label="Changes to the plan" aria-live="polite">
    if not @found.is_empty() {
      <div class="inner">
        <h2>"Replanned" <small>"since you last accepted"</small></h2>
        <ul>
          for change in @found {
            <li>
              <ShiftBadge change={change}/>
              " "
              <b>{change.name}</b>
              " "
              <span class="muted">
                "{standing_text(change.before)} → {standing_text(change.after)}"
              </span>
            </li>
          }
        </ul>
        <button class="primary" on.click={state.accept_plan()}>
          <Icon name={icons.check}/>
          "Accept plan"
        </button>
      </div>
    }
  </aside>
}

pub view ShiftBadge(change: Change) {
  <span
    class="badge"
    class.danger={change.shift == :dropped}
    class.warning={change.shift == :downgraded}
    class.success={not change.shift.is_loss}
  >
    {change.shift.label}
  </span>
}

fn standing_text(standing: Standing) -> Text {
  match standing {
    :planned(id) => state.lab.method(id).name
    :dropped => "nothing"
  }
}
