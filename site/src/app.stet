// A planner that spends a lab's last computer hours on results that can be compared.
import icons { Icon }
import widgets/toasts
import widgets/tooltips
import ./views/budget { BudgetPanel }
import ./views/comparisons { Comparisons }

view Page() {
  <div class="app">
    <div class="masthead dark">
      <header class="top-bar">
        <h1><Icon name={icons.atom}/>"Chemistry Computing Budget"</h1>
      </header>
      <BudgetPanel/>
    </div>
    <main><Comparisons/></main>
    <toasts.ToastList/>
    <tooltips.Tooltips/>
  </div>
}
