// What each method would cost a comparison, and why the plan didn't give it a better one.
import ./estimate { Basis, is_firm }
import ./lab { Calculation, Comparison, Lab, Method, MethodId, MoleculeId, Standing }
import ./plan { Job, Plan, Planner, held_hours, total_hours }

// A sum of estimates is uncertain if any of them is.
pub type Price =
  | done
  | running
  | hours(Int, is_uncertain: Bool)
  | untimed
  | too_slow(is_uncertain: Bool)

pub fn Price.is_uncertain(self) -> Bool { self is :hours(_, true) | :too_slow(true) }

// `price` is for the comparison by itself, as if it shared no jobs with the others.
pub data Rung { method: Method, price: Price, is_too_low: Bool }

// Each of the comparison's molecules has a result or a running job by this method, or an estimate
// that needs no mark.
spec fn rests_on_timings(lab: Lab, comparison: Comparison, method: MethodId) -> Bool {
  every molecule: MoleculeId {
    calculation = Calculation { molecule, method }
    if comparison.involves(molecule) {
      lab.has_result(calculation) or lab.is_running(calculation) or is_firm(lab, calculation)
    }
  }
}

// A method with no timings has no figure to mark.
spec fn Price.looks_firm(self) -> Bool { self != :untimed and not @is_uncertain() }

pub fn rungs(lab: Lab, plan: Plan, comparison: Comparison) -> List<Rung> {
  claim result.map(rung => rung.method) == lab.methods
  claim every rung in result {
    if rung.price.looks_firm() { rests_on_timings(lab, comparison, rung.method.id) }
  }

  lab.methods.map(method => Rung {
    method,
    price: price_of(lab, plan, comparison.molecules(), method),
    is_too_low: lab.rank(method.id) > lab.lowest_rank(comparison),
  })
}

// What's left to submit, to have all these molecules by one method.
pub fn price_of(lab: Lab, plan: Plan, molecules: [MoleculeId], method: Method) -> Price {
  // A figure is marked just when it includes an uncertain estimate.
  claim result == :untimed
    or result.is_uncertain() == any molecule in molecules {
      calculation = Calculation { molecule, method: method.id }
      not lab.has_result(calculation)
        and not lab.is_running(calculation)
        and not is_firm(lab, calculation)
    }

  // A price is only left out when there's nothing to run, or no timing to go by.
  claim (result == :done)
    == every molecule in molecules { lab.has_result(Calculation { molecule, method: method.id }) }
  claim (result is :done | :running) == every molecule in molecules {
    calculation = Calculation { molecule, method: method.id }
    lab.has_result(calculation) or lab.is_running(calculation)
  }

  claim if result == :untimed {
    every timing in lab.timings {
      timing.run.calculation.method != method.id or not timing.run.ran_to_end()
    }
  }

  undone =
    molecules.filter(molecule => not lab.has_result(Calculation { molecule, method: method.id }))
  if undone.is_empty() { return :done }
  missing =
    undone.filter(molecule => not lab.is_running(Calculation { molecule, method: method.id }))
  if missing.is_empty() { return :running }
  basis = Basis.of(lab, method.id) else return :untimed
  is_uncertain =
    missing.any(molecule => basis.is_uncertain(lab, Calculation { molecule, method: method.id }))

  var hours = 0
  for molecule in missing {
    estimate = plan.estimates.get(Calculation { molecule, method: method.id })
      else return :too_slow(is_uncertain)
    hours += estimate.core_hours()
  }

  :hours(hours, is_uncertain)
}

fn any_uncertain(jobs: [Job]) -> Bool { jobs.any(job => job.estimate.is_uncertain) }

pub fn is_pin_broken(lab: Lab, comparison: Comparison, standing: Standing) -> Bool {
  pin = comparison.pin else return false
  :planned(method) = standing else return true
  lab.rank(method) > lab.rank(pin)
}

// A method that a comparison didn't get. `extra` is how much larger the allowance would have to be
// for it, with the other comparisons staying as they are.
pub data Shortfall { method: Method, extra: Price }

pub fn shortfall(lab: Lab, plan: Plan, index: Size) -> Shortfall? {
  // The extra hours include this comparison's jobs, those of all the others, and the running ones.
  claim if plan.has_true_marks(lab) and result is some(it) and it.extra.looks_firm() {
    rests_on_timings(lab, lab.comparisons[index], it.method.id)
  }

  claim if result is some(it) and it.extra is :hours(_, false) {
    every job in plan.jobs {
      if job.estimate.is_uncertain {
        every user in users(lab, plan, job.calculation) { user.id == lab.comparisons[index].id }
      }
    }
  }

  claim if result is some(it) and it.extra is :hours(_, false) {
    every hold in plan.holds { not hold.estimate.is_uncertain }
  }

  comparison = lab.comparisons[index]
  rung = try rung_to_explain(lab, plan, comparison, plan.standings[index])
  :hours(_, _) = rung.price else return Shortfall { method: rung.method, extra: rung.price }

  others =
    plan.jobs.filter(job => users(lab, plan, job.calculation).any(it => it.id != comparison.id))
  planner = Planner { lab, estimates: plan.estimates, held: held_hours(plan.holds) }
  added = try planner.missing_jobs(others, comparison, rung.method.id)
  extra = total_hours(others) + total_hours(added) - planner.available()

  // If the search left out something that fits, the hours aren't to blame.
  if extra <= 0 { return none }
  is_uncertain = any_uncertain(others + added) or plan.holds.any(it => it.estimate.is_uncertain)
  Shortfall { method: rung.method, extra: :hours(extra, is_uncertain) }
}

// That's the pin if it's broken, and otherwise the next method up, preferring one that could be
// run.
fn rung_to_explain(lab: Lab, plan: Plan, comparison: Comparison, standing: Standing) -> Rung? {
  useful = rungs(lab, plan, comparison).filter(rung => not rung.is_too_low)
  if is_pin_broken(lab, comparison, standing) {
    return useful.first_where(rung => rung.method.id == comparison.pin) else (try useful.last())
  }

  better = if standing is :planned(id) { useful[..lab.rank(id)] } else { useful[..] }
  better.last_where(rung => rung.price is :hours(_, _)) else (try better.last())
}

// The planned comparisons that rely on this calculation.
pub fn users(lab: Lab, plan: Plan, calculation: Calculation) -> List<Comparison> {
  claim every i, standing in plan.standings {
    if i < lab.comparisons.size
        and standing == :planned(calculation.method)
        and lab.comparisons[i].involves(calculation.molecule) {
      result.has(lab.comparisons[i])
    }
  }

  var found = List<Comparison>()
  for i, comparison in lab.comparisons {
    if plan.standings[i] == :planned(calculation.method)
        and comparison.molecules().has(calculation.molecule) {
      found.push(comparison)
    }
  }

  found
}
