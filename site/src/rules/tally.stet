// Where the allowance goes, as the page shows it.
import ./lab { Lab }
import ./plan { Plan, hours_in, total_hours }

// `reserve` is what's left of it. `overdrawn` is what has been spent beyond the whole allowance.
pub data Tally { spent: Int, firm: Int, uncertain: Int, free: Int, reserve: Int, overdrawn: Int }

pub fn Tally.new(lab: Lab, plan: Plan) -> Tally {
  claim result.spent + result.planned() + result.free + result.reserve
    == lab.budget.allowance + result.overdrawn
  claim result.spent == lab.billed() and result.planned() == hours_in(plan.jobs)

  // No uncertain hour is shown as a firm one.
  claim result.firm == hours_in(plan.jobs.filter(job => not job.estimate.is_uncertain))
  claim result.is_free_uncertain() == any job in plan.jobs { job.estimate.is_uncertain }

  spent = lab.spent()
  planned = plan.core_hours()
  uncertain = total_hours(plan.jobs.filter(job => job.estimate.is_uncertain))
  left = lab.budget.allowance - spent - planned
  reserve = left.clamp(0, lab.budget.reserve)
  Tally {
    spent,
    firm: planned - uncertain,
    uncertain,
    free: max(left - reserve, 0),
    reserve,
    overdrawn: max(-left, 0),
  }
}

pub fn Tally.planned(self) -> Int { @firm + @uncertain }

// The free hours are what the estimates leave over, so they're no surer than those.
pub fn Tally.is_free_uncertain(self) -> Bool { @uncertain > 0 }

// By how many percent the uncertain jobs could overrun before the whole allowance is gone.
pub fn Tally.cushion_percent(self) -> Int? {
  if @uncertain > 0 { (@free + @reserve) * 100 / @uncertain } else { none }
}
