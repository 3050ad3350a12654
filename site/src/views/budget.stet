// The allowance: a bar that shows where it goes, and a form to change it.
import icons { Icon }
import locale
import time
import ../rules/edits
import ../rules/estimate
import ../rules/lab { Budget, CoreHours, Cores, JobHours }
import ../rules/tally { Excess }
import ../state
import ../state/clock
import ./parts { FormDialog, PriceTag, UncertainMark, hours_text }

data Share { key kind: Literal, label: Text, hours: Int, has_mark: Bool = false }

pub view BudgetPanel() {
  var is_editing = false
  live shares: List<Share> = [
    Share { kind: "spent", label: "Spent", hours: state.tally.spent },
    Share {
      kind: "running",
      label: "Running",
      hours: state.tally.running,
      has_mark: state.tally.is_running_uncertain(),
    },
    Share { kind: "firm", label: "Planned", hours: state.tally.firm },
    Share { kind: "unsure", label: "Planned, uncertain", hours: state.tally.uncertain },
    Share {
      kind: "free",
      label: "Free",
      hours: state.tally.free,
      has_mark: state.tally.is_free_uncertain(),
    },
    Share {
      kind: "reserve",
      label: "Reserve",
      hours: state.tally.reserve,
      has_mark: state.tally.is_reserve_uncertain(),
    },
  ]

  <section class="budget dark" aria-label="Budget">
    <header>
      <hgroup>
        <h2>"{state.lab.budget.allowance.with_commas()} " <span>"core-hours"</span></h2>
        <p class="expiry">{expiry(state.lab.budget.last_day, clock.today)}</p>
      </hgroup>
      <button on.click={@is_editing = true}><Icon name={icons.pencil}/>"Edit allowance"</button>
    </header>
    <div class="bar" aria-hidden="true">
      for share in @shares {
        <span class={share.kind} style.flex-grow={share.hours}></span>
      }
    </div>
    <dl class="shares">
      for share in @shares {
        <div>
          <dt><i class={share.kind}></i>{share.label}</dt>
          <dd>{hours_text(share.hours)}<UncertainMark is_uncertain={share.has_mark}/></dd>
        </div>
      }
    </dl>
    <Outlook/>
  </section>
  if @is_editing {
    <BudgetForm budget={state.lab.budget} on.close={@is_editing = false}/>
  }
}

fn expiry(last_day: time.Date, today: time.Date) -> Text {
  days = time.days_between(today, last_day)
  if days < 0 { return "Expired on {locale.date(last_day)}" }
  if days == 0 { return "Expires tonight" }
  "Expires on {locale.date(last_day)}, in {days.with_noun("day", "days")}"
}

view Outlook() {
  if state.tally.has_excess() {
    <p class="outlook over" role="alert">
      <Excesses into_reserve={state.tally.into_reserve} over={state.tally.over_allowance}/>
      ", so no more jobs are planned."
    </p>
  } else if state.hours_left == 0 {
    <p class="outlook over" role="alert">"The time has run out, so no more jobs are planned."</p>
  } else if state.tally.cushion_percent() is some(percent) {
    <p class="outlook">
      "The reserve and the free hours would cover an overrun of {percent.with_commas()}% on the uncertain jobs."
    </p>
  }
}

view Excesses(into_reserve: Excess, over: Excess) {
  if over.spent > 0 {
    "The allowance is overspent by {hours_text(over.spent)}"
    <MoreHeld excess={over}/>
  } else if over.held > 0 {
    if into_reserve.spent > 0 {
      "{hours_text(into_reserve.spent)} of the reserve has been spent. "
    }
    "The running jobs would go over the allowance by "
    <Held hours={over.held}/>
  } else if into_reserve.spent > 0 {
    "{hours_text(into_reserve.spent)} of the reserve has been spent"
    <MoreHeld excess={into_reserve}/>
  } else {
    "The running jobs would take "
    <Held hours={into_reserve.held}/>
    " of the reserve"
  }
}

// A figure that includes the running jobs.
view Held(hours: Int) {
  <PriceTag price={:hours(hours, state.tally.is_running_uncertain())}/>
}

view MoreHeld(excess: Excess) {
  if excess.held > 0 {
    ". The running jobs would take "
    <Held hours={excess.held}/>
    " more, making "
    <Held hours={excess.total()}/>
  }
}

view BudgetForm(budget: Budget, on.close) {
  var first_shown = copy budget
  var allowance: CoreHours? = budget.allowance
  var reserve: CoreHours? = budget.reserve
  var last_day: time.Date? = budget.last_day
  var max_cores: Cores? = budget.max_cores
  var max_job_hours: JobHours? = budget.max_job_hours
  var problem: Text? = none

  fn entered() -> Budget? {
    Budget {
      allowance: try @allowance,
      reserve: try @reserve,
      last_day: try @last_day,
      max_cores: try @max_cores,
      max_job_hours: try @max_job_hours,
    }
  }

  fn save() {
    changed = entered() else {
      @problem = "Fill in every field."
      return
    }

    opened = copy @first_shown
    state.change(lab => {
      edits.check_unchanged(opened, lab.budget)
      edits.set_budget(edit lab, changed)
    }) catch refusal {
      @problem = refusal.message
      return
    }

    on.close()
  }

  <FormDialog
    title="Allowance and machine"
    problem={@problem}
    on.save={save()}
    on.close={on.close()}
  >
    <div class="fields">
      <label>
        "Allowance"
        <input aria-label="Allowance" inputmode="numeric" value={edit @allowance}/>
        <small>"Core-hours, before the finished, failed and hung jobs that you enter here."</small>
      </label>
      <label>
        "Reserve"
        <input aria-label="Reserve" inputmode="numeric" value={edit @reserve}/>
        <small>"Core-hours that are never planned, for overruns and reruns."</small>
      </label>
      <label>"Last day" <input type="date" value={edit @last_day}/></label>
      <label>"Most cores for a job" <input inputmode="numeric" value={edit @max_cores}/></label>
      <label>
        "Time limit for a job"
        <input aria-label="Time limit for a job" inputmode="numeric" value={edit @max_job_hours}/>
        <small>"In hours. Jobs are planned to use {estimate.usable_percent}% of it at most."</small>
      </label>
    </div>
  </FormDialog>
}
