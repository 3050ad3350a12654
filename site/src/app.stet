// A planner that spends a lab's last computer hours on results that can be compared.
import icons { Icon }
import widgets/tabs
import widgets/toasts
import widgets/tooltips
import ./views/budget { BudgetPanel }
import ./views/comparisons { Comparisons }
import ./views/jobs { Jobs }

table Screen | label: Str {
  plan       | "Plan"
  jobs       | "Jobs"
}

var screen = Screen.plan

view Page() {
  <div class="app">
    <div class="masthead dark">
      <header class="top-bar">
        <h1><Icon name={icons.atom}/>"Chemistry Computing Budget"</h1>
      </header>
      <BudgetPanel/>
    </div>
    <main>
      <tabs.Tabs
        id="screens"
        aria-label="Screens"
        items={Screen.all}
        selected={@screen}
        on.select={@screen = value}
      >
        view label(it) { {it.label} }
      </tabs.Tabs>
      <tabs.Panel id="screens">
        match @screen {
          :plan => <Comparisons/>
          :jobs => <Jobs/>
        }
      </tabs.Panel>
    </main>
    <toasts.ToastList/>
    <tooltips.Tooltips/>
  </div>
}
