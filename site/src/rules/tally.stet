// Where the allowance goes, as the page shows it.
import ./lab { Lab }
import ./plan { Plan, held_by, held_hours, hours_in, total_hours }

// Hours that go past a limit. Some have been spent, and the running jobs hold the rest.
pub data Excess { spent: Int, held: Int }

pub fn Excess.total(self) -> Int { @spent + @held }

pub data Tally {
  spent: Int,
  running: Int,
  running_uncertain: Int,  // This is part of `running`.
  firm: Int,
  uncertain: Int,
  free: Int,
  reserve: Int,  // What's left of it.
  into_reserve: Excess,
  over_allowance: Excess,
}

pub fn Tally.new(lab: Lab, plan: Plan) -> Tally {
  claim result.spent + result.running + result.planned() + result.free + result.reserve
    == lab.budget.allowance + result.over_allowance.total()
  claim result.spent == lab.billed() and result.planned() == hours_in(plan.jobs)
  claim result.running == held_by(plan.holds)

  // Held hours are never called spent, whether they're in the reserve or beyond the allowance.
  claim result.over_allowance.spent
    == max(lab.billed() + hours_in(plan.jobs) - lab.budget.allowance, 0)
  claim result.reserve + result.into_reserve.held
    == min(max(lab.budget.allowance - lab.billed() - hours_in(plan.jobs), 0), lab.budget.reserve)
  claim result.reserve + result.into_reserve.total() == lab.budget.reserve

  // No uncertain hour is shown as a firm one.
  claim result.firm == hours_in(plan.jobs.filter(job => not job.estimate.is_uncertain))
  claim result.is_running_uncertain() == any hold in plan.holds { hold.estimate.is_uncertain }
  claim result.is_free_uncertain()
    == (result.is_running_uncertain() or any job in plan.jobs { job.estimate.is_uncertain })

  spent = lab.spent()
  running = held_hours(plan.holds)
  planned = plan.core_hours()
  uncertain = total_hours(plan.jobs.filter(job => job.estimate.is_uncertain))
  left = lab.budget.allowance - spent - running - planned
  reserve = left.clamp(0, lab.budget.reserve)

  // This is how things would stand without the running jobs.
  left_unheld = left + running
  reserve_unheld = left_unheld.clamp(0, lab.budget.reserve)
  overspent = max(-left_unheld, 0)
  Tally {
    spent,
    running,
    running_uncertain: held_hours(plan.holds.filter(hold => hold.estimate.is_uncertain)),
    firm: planned - uncertain,
    uncertain,
    free: max(left - reserve, 0),
    reserve,
    into_reserve: Excess {
      spent: lab.budget.reserve - reserve_unheld,
      held: reserve_unheld - reserve,
    },
    over_allowance: Excess { spent: overspent, held: max(-left, 0) - overspent },
  }
}

pub fn Tally.planned(self) -> Int { @firm + @uncertain }

pub fn Tally.has_excess(self) -> Bool { @into_reserve.total() > 0 or @over_allowance.total() > 0 }

pub fn Tally.is_running_uncertain(self) -> Bool { @running_uncertain > 0 }

// The free hours are what the estimates leave over, so they're no surer than those.
pub fn Tally.is_free_uncertain(self) -> Bool { @uncertain > 0 or @is_running_uncertain() }

pub fn Tally.is_reserve_uncertain(self) -> Bool {
  @into_reserve.held > 0 and @is_running_uncertain()
}

// By how many percent the uncertain jobs could overrun before the whole allowance is gone.
pub fn Tally.cushion_percent(self) -> Int? {
  at_risk = @uncertain + @running_uncertain
  if at_risk > 0 { (@free + @reserve) * 100 / at_risk } else { none }
}
