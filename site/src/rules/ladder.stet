// What each method would cost a comparison, and why the plan didn't give it a better one.
import ./curve
import ./lab { Calculation, Comparison, Lab, Method, Standing }
import ./plan { Job, Plan, missing_jobs, total_hours }

// A sum of estimates is uncertain if any of them is.
pub type Price = done | hours(Int, is_uncertain: Bool) | untimed | too_slow

// `price` is for the comparison by itself, as if it shared no jobs with the others.
pub data Rung { method: Method, price: Price, is_too_low: Bool }

pub fn rungs(lab: Lab, plan: Plan, comparison: Comparison) -> List<Rung> {
  lab.methods.map(method => Rung {
    method,
    price: price_of(lab, plan, comparison, method),
    is_too_low: lab.rank(method.id) > lab.lowest_rank(comparison),
  })
}

fn price_of(lab: Lab, plan: Plan, comparison: Comparison, method: Method) -> Price {
  jobs =
    missing_jobs(lab, plan.estimates, [], comparison, method.id) else return obstacle(lab, method)
  if jobs.is_empty() { :done } else { :hours(total_hours(jobs), any_uncertain(jobs)) }
}

pub fn price_of_one(lab: Lab, plan: Plan, calculation: Calculation) -> Price {
  if lab.has_result(calculation) { return :done }
  estimate =
    plan.estimates.get(calculation) else return obstacle(lab, lab.method(calculation.method))
  :hours(estimate.core_hours(), estimate.is_uncertain)
}

// Why a job by this method has no estimate.
fn obstacle(lab: Lab, method: Method) -> Price {
  if curve.samples(lab, method).is_empty() { :untimed } else { :too_slow }
}

fn any_uncertain(jobs: [Job]) -> Bool { jobs.any(job => job.estimate.is_uncertain) }

pub fn is_pin_broken(lab: Lab, comparison: Comparison, standing: Standing) -> Bool {
  pin = comparison.pin else return false
  :planned(method) = standing else return true
  lab.rank(method) > lab.rank(pin)
}

// A method that a comparison didn't get. `extra` is how much larger the allowance would have to be
// for it, with the other comparisons staying as they are.
pub data Shortfall { method: Method, extra: Price }

pub fn shortfall(lab: Lab, plan: Plan, index: Size) -> Shortfall? {
  comparison = lab.comparisons[index]
  rung = try rung_to_explain(lab, plan, comparison, plan.standings[index])
  :hours(_, _) = rung.price else return Shortfall { method: rung.method, extra: rung.price }

  others =
    plan.jobs.filter(job => users(lab, plan, job.calculation).any(it => it.id != comparison.id))
  added = try missing_jobs(lab, plan.estimates, others, comparison, rung.method.id)
  extra = total_hours(others) + total_hours(added) - lab.available()

  // Only a search that gave up can leave out something that fits.
  if extra <= 0 { return none }
  Shortfall { method: rung.method, extra: :hours(extra, any_uncertain(others + added)) }
}

// That's the pin if it's broken, and otherwise the next method up, preferring one that could be
// run.
fn rung_to_explain(lab: Lab, plan: Plan, comparison: Comparison, standing: Standing) -> Rung? {
  useful = rungs(lab, plan, comparison).filter(rung => not rung.is_too_low)
  if is_pin_broken(lab, comparison, standing) {
    return useful.first_where(rung => rung.method.id == comparison.pin) else (try useful.last())
  }

  better = if standing is :planned(id) { useful[..lab.rank(id)] } else { useful[..] }
  better.last_where(rung => rung.price is :hours(_, _)) else (try better.last())
}

// The planned comparisons that rely on this calculation.
pub fn users(lab: Lab, plan: Plan, calculation: Calculation) -> List<Comparison> {
  var found = List<Comparison>()
  for i, comparison in lab.comparisons {
    if plan.standings[i] == :planned(calculation.method)
        and comparison.molecules().has(calculation.molecule) {
      found.push(comparison)
    }
  }

  found
}
