// What each calculation would cost, and how many cores it should have.
import ./curve { Curve, samples }
import ./formula { Electrons }
import ./lab { Calculation, Cores, Lab, Method, MoleculeId, Percent, Run, Seconds, core_hours }

// A job that hits its time limit is lost, so it's planned to take no more than this much of it.
pub const usable_percent = 80

// The seconds that a job takes on one core. The most is more than any machine could do in time.
type Work = Int where 1 <= it <= max_work
const max_work = 10_000_000_000_000

pub data Estimate { cores: Cores, seconds: Seconds, is_uncertain: Bool }

pub fn Estimate.core_hours(self) -> Int {
  claim result == (@cores * @seconds).ceil_div(3600) and result >= 1

  core_hours(@cores, @seconds)
}

// A calculation is missing if its method has no timings, or if it couldn't finish in time.
pub type Estimates = Map<Calculation, Estimate>

// Whether a job by the same method has run to its end on a molecule that's at least as large.
pub spec fn is_within_timings(lab: Lab, calculation: Calculation) -> Bool {
  any timing in lab.timings {
    timing.run.ran_to_end()
      and timing.run.calculation.method == calculation.method
      and lab.electrons(timing.run.calculation.molecule) >= lab.electrons(calculation.molecule)
  }
}

// By Amdahl's law, a job on c cores takes (100 - p + p / c)% of its time on one. This compares two
// jobs by that time, with the fractions multiplied out.
spec fn is_more_work(run: Run, seconds: Int, cores: Int, p: Percent) -> Bool {
  run.seconds * run.cores * ((100 - p) * cores + p) > seconds * cores * ((100 - p) * run.cores + p)
}

// The calculation has never taken more work than this, unless it hung.
pub spec fn covers_timings(lab: Lab, calculation: Calculation, estimate: Estimate) -> Bool {
  parallel = lab.method(calculation.method).parallel_percent
  every timing in lab.timings {
    if timing.run.calculation == calculation and timing.run.outcome != :hung {
      not is_more_work(timing.run, estimate.seconds, estimate.cores, parallel)
    }
  }
}

// The job fits on the machine, and ends before it's killed or the allowance expires.
pub spec fn can_run(lab: Lab, estimate: Estimate, hours_left: Int) -> Bool {
  estimate.cores <= lab.budget.max_cores
    and estimate.seconds < min(lab.budget.max_job_hours, hours_left) * 3600
}

// Its method has been timed, and on all the cores it would end in four fifths of the time there is.
pub spec fn could_finish(lab: Lab, molecule: MoleculeId, method: Method, hours_left: Int) -> Bool {
  Curve.fit(samples(lab, method), F64(method.power)) is some(curve)
    and seconds_on(
      lab.budget.max_cores,
      work_of(curve, lab.electrons(molecule)),
      method.parallel_percent,
    ) * 5 <= min(lab.budget.max_job_hours, hours_left) * 3600 * 4
}

// No calculation that could finish goes without an estimate, and so is kept out of the plan.
pub spec fn are_complete(lab: Lab, estimates: Estimates, hours_left: Int) -> Bool {
  every method in lab.methods {
    every molecule in lab.molecules {
      if could_finish(lab, molecule.id, method, hours_left) {
        estimates.has(Calculation { molecule: molecule.id, method: method.id })
      }
    }
  }
}

// `hours_left` is the time until the allowance expires.
pub fn estimate_all(lab: Lab, hours_left: Int) -> Estimates {
  claim every calculation, estimate in result {
    estimate.is_uncertain == not is_within_timings(lab, calculation)
  }

  claim every calculation, estimate in result { covers_timings(lab, calculation, estimate) }
  claim every _, estimate in result { can_run(lab, estimate, hours_left) }
  claim are_complete(lab, result, hours_left)

  limit = longest_job(lab, hours_left)
  var estimates = Estimates()
  for method in lab.methods {
    curve = Curve.fit(samples(lab, method), F64(method.power)) else continue
    for molecule in lab.molecules {
      estimate =
        estimate_one(curve, method, lab.electrons(molecule.id), lab.budget.max_cores, limit)
      if estimate is some(found) {
        estimates[Calculation { molecule: molecule.id, method: method.id }] = found
      }
    }
  }

  estimates
}

// The seconds that a job may be planned to take.
fn longest_job(lab: Lab, hours_left: Int) -> Int {
  hours_left.clamp(0, lab.budget.max_job_hours) * 3600 * usable_percent / 100
}

// More cores never cost less, so this takes the fewest that finish in time.
fn estimate_one(
  curve: Curve,
  method: Method,
  electrons: Electrons,
  max_cores: Cores,
  limit: Int,
) -> Estimate? {
  claim if result is some(estimate) {
    estimate.cores <= max_cores
      and estimate.seconds <= limit
      and estimate.is_uncertain == (electrons > curve.largest)
  }

  claim if result is none {
    seconds_on(max_cores, work_of(curve, electrons), method.parallel_percent) > limit
  }

  work = work_of(curve, electrons)
  var cores: Cores = 1
  while seconds_on(cores, work, method.parallel_percent) > limit {
    if cores == max_cores { return none }
    cores = min(cores * 2, max_cores)
  }

  seconds = seconds_on(cores, work, method.parallel_percent)
  Estimate { cores, seconds, is_uncertain: electrons > curve.largest }
}

fn work_of(curve: Curve, electrons: Electrons) -> Work {
  curve.work(electrons).round().to_int_clamped(1, max_work)
}

// This is Amdahl's law, rounded up.
fn seconds_on(cores: Cores, work: Work, parallel_percent: Percent) -> Int {
  (work * (100 - parallel_percent) + (work * parallel_percent).ceil_div(cores)).ceil_div(100)
}
