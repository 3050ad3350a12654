// What each calculation would cost, how many cores it should have, and what a running one holds.
import ./curve { Curve, samples }
import ./formula { Electrons }
import ./lab {
  Calculation, Cores, Lab, MethodId, Molecule, MoleculeId, Percent, Run, Seconds, Submission,
  Timing, core_hours,
}

// A job that hits its time limit is lost, so it's planned to take no more than this much of it.
pub const usable_percent = 80

// The most is more than any machine could do in time.
type WorkSeconds = Int where 1 <= it <= max_work
const max_work = 10_000_000_000_000

// An amount of work, as the time that it takes on some cores. A timing keeps its own cores, since
// rounding its time on one could add an hour to its bill.
data Work { seconds: WorkSeconds, cores: Cores }

// All that one method's estimates go by.
pub type Basis { curve: Curve, parallel: Percent, timings: List<Timing> }

pub data Estimate { cores: Cores, seconds: Seconds, is_uncertain: Bool }

pub fn Estimate.core_hours(self) -> Int {
  claim result == (@cores * @seconds).ceil_div(3600) and result >= 1

  core_hours(@cores, @seconds)
}

// The hours that a running job holds. It `is_cut_off` if its estimate was more than its time limit.
pub data Hold { job: Submission, estimate: Estimate, is_cut_off: Bool }

// A calculation is missing if its method has no timings, or if it couldn't finish in time.
pub type Estimates = Map<Calculation, Estimate>

spec fn is_timed(lab: Lab, method: MethodId) -> Bool {
  any timing in lab.timings {
    timing.run.ran_to_end() and timing.run.calculation.method == method
  }
}

// Whether a job by the same method has run to its end on a molecule that's at least as large.
spec fn is_within_timings(lab: Lab, calculation: Calculation) -> Bool {
  any timing in lab.timings {
    timing.run.ran_to_end()
      and timing.run.calculation.method == calculation.method
      and lab.electrons(timing.run.calculation.molecule) >= lab.electrons(calculation.molecule)
  }
}

// By Amdahl's law, a job on c cores takes (100 - p + p / c)% of its time on one. This compares two
// jobs by that time, with the fractions multiplied out.
spec fn is_more_work(work: Work, seconds: Int, cores: Int, p: Percent) -> Bool {
  work.seconds * work.cores * ((100 - p) * cores + p)
    > seconds * cores * ((100 - p) * work.cores + p)
}

// The calculation has never taken more work than this, unless it hung.
pub spec fn covers_timings(lab: Lab, calculation: Calculation, estimate: Estimate) -> Bool {
  parallel = lab.method(calculation.method).parallel_percent
  every timing in lab.timings {
    if timing.run.calculation == calculation and timing.run.outcome != :hung {
      not is_more_work(work_done(timing.run), estimate.seconds, estimate.cores, parallel)
    }
  }
}

// The run did more work than the curve's figure, and than each completed run of its calculation.
spec fn outran(lab: Lab, run: Run, by_curve: Work) -> Bool {
  parallel = lab.method(run.calculation.method).parallel_percent
  is_more_work(work_done(run), by_curve.seconds, by_curve.cores, parallel)
    and every timing in lab.timings {
      if timing.run.calculation == run.calculation and timing.run.ran_to_end() {
        is_more_work(work_done(run), timing.run.seconds, timing.run.cores, parallel)
      }
    }
}

spec fn is_raised_by_failure(lab: Lab, calculation: Calculation) -> Bool {
  curve_of(lab, calculation.method) is some(curve) and any timing in lab.timings {
    timing.run.calculation == calculation
      and timing.run.outcome == :failed
      and outran(lab, timing.run, work_of(curve, lab.electrons(calculation.molecule)))
  }
}

// Neither of the two reasons for marking an estimate applies.
pub spec fn is_firm(lab: Lab, calculation: Calculation) -> Bool {
  is_within_timings(lab, calculation) and not is_raised_by_failure(lab, calculation)
}

// The job fits on the machine, and ends before it's killed or the allowance expires.
pub spec fn can_run(lab: Lab, estimate: Estimate, hours_left: Int) -> Bool {
  estimate.cores <= lab.budget.max_cores
    and estimate.seconds < min(lab.budget.max_job_hours, hours_left) * 3600
}

// On all the cores, this work would end in four fifths of the time there is.
spec fn is_in_time(lab: Lab, work: Work, method: MethodId, hours_left: Int) -> Bool {
  seconds_on(lab.budget.max_cores, work, lab.method(method).parallel_percent) * 5
    <= min(lab.budget.max_job_hours, hours_left) * 3600 * 4
}

// Its method has been timed, and neither the curve nor a timing of its own says that it's too slow.
spec fn could_finish(lab: Lab, calculation: Calculation, hours_left: Int) -> Bool {
  opaque

  method = calculation.method
  curve_of(lab, method) is some(curve)
    and is_in_time(lab, work_of(curve, lab.electrons(calculation.molecule)), method, hours_left)
    and every timing in lab.timings {
      run = timing.run
      if run.calculation == calculation and run.outcome != :hung {
        is_in_time(lab, work_done(run), method, hours_left)
      }
    }
}

// No calculation that could finish goes without an estimate, and so is kept out of the plan.
pub spec fn are_complete(lab: Lab, estimates: Estimates, hours_left: Int) -> Bool {
  every method in lab.methods {
    has_all_by(lab, estimates, lab.molecules, method.id, hours_left)
  }
}

spec fn has_all_by(
  lab: Lab,
  estimates: Estimates,
  molecules: [Molecule],
  method: MethodId,
  hours_left: Int,
) -> Bool {
  every molecule in molecules {
    calculation = Calculation { molecule: molecule.id, method }
    if could_finish(lab, calculation, hours_left) { estimates.has(calculation) }
  }
}

// `hours_left` is the time until the allowance expires.
pub fn estimate_all(lab: Lab, hours_left: Int) -> Estimates {
  claim every calculation, estimate in result {
    estimate.is_uncertain == not is_firm(lab, calculation)
  }

  claim every calculation, estimate in result { covers_timings(lab, calculation, estimate) }
  claim every _, estimate in result { can_run(lab, estimate, hours_left) }
  claim are_complete(lab, result, hours_left)

  var estimates = Estimates()
  for rank, method in lab.methods {
    invariant every earlier in lab.methods[..rank] {
      has_all_by(lab, estimates, lab.molecules, earlier.id, hours_left)
    }

    basis = Basis.of(lab, method.id) else continue
    for row, molecule in lab.molecules {
      invariant every earlier in lab.methods[..rank] {
        has_all_by(lab, estimates, lab.molecules, earlier.id, hours_left)
      }

      invariant has_all_by(lab, estimates, lab.molecules[..row], method.id, hours_left)

      calculation = Calculation { molecule: molecule.id, method: method.id }
      if estimate_one(lab, basis, calculation, hours_left) is some(found) {
        estimates[calculation] = found
      }
    }
  }

  estimates
}

// On its own cores the job would end in this time, by its curve and by each timing of its own.
spec fn ends_within(lab: Lab, job: Submission, seconds: Int) -> Bool {
  calculation = job.calculation
  parallel = lab.method(calculation.method).parallel_percent
  curve_of(lab, calculation.method) is some(curve)
    and seconds_on(job.cores, work_of(curve, lab.electrons(calculation.molecule)), parallel)
      <= seconds
    and every timing in lab.timings {
      if timing.run.calculation == calculation and timing.run.outcome != :hung {
        seconds_on(job.cores, work_done(timing.run), parallel) <= seconds
      }
    }
}

// A job holds the least time in which it would end, or else its whole limit.
spec fn Hold.is_right(self, lab: Lab) -> Bool {
  limit = @job.limit_hours * 3600
  @estimate.cores == @job.cores
    and @estimate.seconds <= limit
    and (@estimate.seconds == limit or ends_within(lab, @job, @estimate.seconds))
    and not ends_within(lab, @job, @estimate.seconds - 1)
    and @is_cut_off
      == (is_timed(lab, @job.calculation.method) and not ends_within(lab, @job, limit))
    and @estimate.is_uncertain == not is_firm(lab, @job.calculation)
}

// Each running job has one hold.
pub spec fn are_held(lab: Lab, holds: [Hold]) -> Bool {
  holds.size == lab.running.size
    and every i, hold in holds { hold.job == lab.running[i] and hold.is_right(lab) }
}

pub fn hold_all(lab: Lab) -> List<Hold> {
  claim are_held(lab, result)

  // Fitting is the slow part, so it's done once for each method, and only if there's a job.
  if lab.running.is_empty() { return [] }
  bases = lab.methods.map(method => Basis.of(lab, method.id))
  lab.running.map(job => hold_one(lab, bases[lab.rank(job.calculation.method)], job))
}

fn hold_one(lab: Lab, known: Basis?, job: Submission) -> Hold {
  proved require if known is some(basis) {
    basis.is_of(lab, job.calculation.method)
  } else {
    curve_of(lab, job.calculation.method) is none
  }

  proved require (known is not none) == is_timed(lab, job.calculation.method)
  claim result.job == job and result.is_right(lab)

  (cores, limit) = (job.cores, job.limit_hours * 3600)
  basis = known else {
    estimate = Estimate { cores, seconds: limit, is_uncertain: true }
    return Hold { job, estimate, is_cut_off: false }
  }

  needed = longest_on(cores, basis.works(lab, job.calculation), basis.parallel)
  is_uncertain = basis.is_uncertain(lab, job.calculation)
  estimate = Estimate { cores, seconds: min(needed, limit), is_uncertain }
  Hold { job, estimate, is_cut_off: needed > limit }
}

fn curve_of(lab: Lab, id: MethodId) -> Curve? {
  method = lab.method(id)
  Curve.fit(samples(lab, method), F64(method.power))
}

// There's none for a method that has no completed timing.
pub fn Basis.of(lab: Lab, id: MethodId) -> Basis? {
  claim if result is some(basis) { basis.is_of(lab, id) } else { curve_of(lab, id) is none }
  claim (result is not none) == is_timed(lab, id)

  Basis {
    curve: try curve_of(lab, id),
    parallel: lab.method(id).parallel_percent,
    timings: lab.timings.filter(it => it.run.calculation.method == id and it.run.outcome != :hung),
  }
}

spec fn Basis.is_of(self, lab: Lab, id: MethodId) -> Bool {
  identical(curve_of(lab, id), some(@curve))
    and @parallel == lab.method(id).parallel_percent
    and @timings
      == lab.timings.filter(it => it.run.calculation.method == id and it.run.outcome != :hung)
}

// If a calculation took the most in a job that failed, nobody knows how much more it needs.
pub fn Basis.is_uncertain(self, lab: Lab, calculation: Calculation) -> Bool {
  proved require @is_of(lab, calculation.method)
  claim result == not is_firm(lab, calculation)

  electrons = lab.electrons(calculation.molecule)
  prove (electrons <= @curve.largest) == is_within_timings(lab, calculation)
  prove curve_of(lab, calculation.method) is some(curve)
    and work_of(curve, electrons) == work_of(@curve, electrons)
  prove every timing in @timings {
    lab.timings.has(timing) and timing.run.calculation.method == calculation.method
  }

  prove every timing in lab.timings {
    if timing.run.calculation == calculation and timing.run.outcome != :hung {
      @timings.has(timing)
    }
  }

  electrons > @curve.largest
    or @timings.any(
      it => it.run.calculation == calculation
        and it.run.outcome == :failed
        and @is_outrun_by(lab, it.run)
    )
}

fn Basis.is_outrun_by(self, lab: Lab, run: Run) -> Bool {
  proved require @is_of(lab, run.calculation.method)
  claim result == outran(lab, run, work_of(@curve, lab.electrons(run.calculation.molecule)))

  work = work_done(run)
  prove every timing in @timings { lab.timings.has(timing) }
  prove every timing in lab.timings {
    if timing.run.calculation == run.calculation and timing.run.outcome != :hung {
      @timings.has(timing)
    }
  }

  work.exceeds(work_of(@curve, lab.electrons(run.calculation.molecule)), @parallel)
    and @timings.all(
      it => it.run.calculation != run.calculation
        or not it.run.outcome.is_complete
        or work.exceeds(work_done(it.run), @parallel)
    )
}

// A molecule needs as much as the largest of these: its curve's figure, and what it has taken.
fn Basis.works(self, lab: Lab, calculation: Calculation) -> List<Work> {
  proved require @is_of(lab, calculation.method)
  claim every timing in lab.timings {
    if timing.run.calculation == calculation and timing.run.outcome != :hung {
      result.has(work_done(timing.run))
    }
  }

  claim every work in result {
    work == work_of(@curve, lab.electrons(calculation.molecule)) or any timing in lab.timings {
      timing.run.calculation == calculation
        and timing.run.outcome != :hung
        and work == work_done(timing.run)
    }
  }

  molecule = calculation.molecule
  own = @timings.filter(it => it.run.calculation.molecule == molecule)
  [work_of(@curve, lab.electrons(molecule))] + own.map(it => work_done(it.run))
}

// The seconds that a job may be planned to take.
fn longest_job(lab: Lab, hours_left: Int) -> Int {
  hours_left.clamp(0, lab.budget.max_job_hours) * 3600 * usable_percent / 100
}

// More cores never cost less, so this takes the fewest that finish in time.
fn estimate_one(lab: Lab, basis: Basis, calculation: Calculation, hours_left: Int) -> Estimate? {
  proved require basis.is_of(lab, calculation.method)
  claim if result is some(estimate) {
    can_run(lab, estimate, hours_left)
      and covers_timings(lab, calculation, estimate)
      and estimate.is_uncertain == not is_firm(lab, calculation)
  }

  claim if result is none { not could_finish(lab, calculation, hours_left) }

  works = basis.works(lab, calculation)
  limit = longest_job(lab, hours_left)
  var cores: Cores = 1
  while longest_on(cores, works, basis.parallel) > limit {
    if cores == lab.budget.max_cores { return none }
    cores = min(cores * 2, lab.budget.max_cores)
  }

  seconds = longest_on(cores, works, basis.parallel)
  Estimate { cores, seconds, is_uncertain: basis.is_uncertain(lab, calculation) }
}

fn longest_on(cores: Cores, works: [Work], parallel: Percent) -> Int {
  claim every work in works { not is_more_work(work, result, cores, parallel) }
  claim every work in works { seconds_on(cores, work, parallel) <= result }
  claim any work in works { result == seconds_on(cores, work, parallel) }

  works.map(work => seconds_on(cores, work, parallel)).max() else panic("the curve gives one")
}

fn work_of(curve: Curve, electrons: Electrons) -> Work {
  Work { seconds: curve.work(electrons).round().to_int_clamped(1, max_work), cores: 1 }
}

fn work_done(run: Run) -> Work {
  claim result.seconds == run.seconds and result.cores == run.cores

  Work { seconds: run.seconds, cores: run.cores }
}

// This is Amdahl's law: the core-seconds that these cores use to do 100 seconds of one core's work.
fn cost_on(cores: Cores, parallel: Percent) -> Int { (100 - parallel) * cores + parallel }

fn Work.exceeds(self, other: Work, parallel: Percent) -> Bool {
  claim result == is_more_work(self, other.seconds, other.cores, parallel)

  i128(@seconds) * @cores * cost_on(other.cores, parallel)
    > i128(other.seconds) * other.cores * cost_on(@cores, parallel)
}

fn seconds_on(cores: Cores, work: Work, parallel: Percent) -> Int {
  // It's rounded up to a whole second.
  claim not is_more_work(work, result, cores, parallel)
    and is_more_work(work, result - 1, cores, parallel)

  divisor = cost_on(work.cores, parallel) * cores
  Int((i128(work.seconds) * work.cores * cost_on(cores, parallel) + divisor - 1) / divisor)
}
