// A planner that spends a lab's last computer hours on results that can be compared.
import widgets/dialog
import widgets/shortcuts
import widgets/tabs
import widgets/toasts
import widgets/tooltips
import ./rules/history { Step }
import ./state
import ./views/budget { BudgetPanel }
import ./views/change_bar { ChangeBar }
import ./views/comparisons { Comparisons }
import ./views/jobs { Jobs }
import ./views/lab_files { LabNotice }
import ./views/methods { Methods }
import ./views/molecules { Molecules }
import ./views/timings { Timings }
import ./views/top_bar { TopBar }

table Screen | label: Str {
  plan       | "Plan"
  jobs       | "Jobs"
  molecules  | "Molecules"
  methods    | "Methods"
  timings    | "Timings"
}

var screen = Screen.plan

const commands: List<shortcuts.Command<Step>> = [
  shortcuts.Command { id: Step.undo, label: "Undo", keys: "mod+z" },
  shortcuts.Command { id: Step.redo, label: "Redo", keys: "mod+shift+z" },
]

view Page() {
  var keys = shortcuts.Listener()

  <div
    class="app"
    on.keydown={if @keys.press(event, commands) is some(step) { state.undo_or_redo(step) }}
  >
    <div class="masthead">
      <TopBar/>
      <BudgetPanel/>
    </div>
    <main>
      <LabNotice/>
      <tabs.Tabs
        id="screens"
        aria-label="Screens"
        items={Screen.all}
        selected={@screen}
        on.select={@screen = value}
      >
        view label(it) { {it.label} }
      </tabs.Tabs>
      <tabs.Panel id="screens">
        match @screen {
          :plan => <Comparisons/>
          :jobs => <Jobs/>
          :molecules => <Molecules/>
          :methods => <Methods/>
          :timings => <Timings/>
        }
      </tabs.Panel>
    </main>
    <ChangeBar/>
    <dialog.ConfirmDialog/>
    <toasts.ToastList/>
    <tooltips.Tooltips/>
  </div>
}
