// The plan: a method for each comparison, and the jobs that they need. Whatever the search
// proposes, a comparison only gets in if it fits, and only stays out if it doesn't. So the claims
// here don't depend on the search.
import ./estimate {
  Estimate, Estimates, Hold, are_complete, are_held, can_run, covers_timings, estimate_all,
  hold_all, is_firm,
}
import ./lab { Calculation, Comparison, Lab, MethodId, MoleculeId, Standing }
import ./search { Need, Problem, Proposal }

pub data Job { calculation: Calculation, estimate: Estimate }

pub type Plan {
  pub readonly standings: List<Standing>,  // There's one for each comparison, in the lab's order.
  pub readonly jobs: List<Job>,            // These are left to submit.
  pub readonly holds: List<Hold>,          // These are running.
  pub readonly estimates: Estimates,
  pub readonly is_exact: Bool,
}

// What a plan has to work with. The running jobs hold `held` hours.
pub data Planner { lab: read Lab, estimates: read Estimates, held: Int }

// The hours for planned jobs. It's negative once the spent and held hours reach into the reserve.
pub fn Planner.available(self) -> Int { @lab.available() - @held }

// `hours_left` is the time until the allowance expires.
pub fn Plan.new(lab: Lab, hours_left: Int, steps_per_wish: Int = search.usual_steps) -> Plan {
  claim result.standings.size == lab.comparisons.size

  // All the molecules in one comparison are computed by the same method.
  claim are_served(lab, result.standings, result.jobs)

  // A shared calculation is charged exactly once: it's in the plan once, and only until it's
  // submitted or done.
  claim are_new(lab, result.jobs)

  // No replan drops a running job.
  claim are_held(lab, result.holds)

  // Estimated hours plus the reserve stay within the allowance. If the spent and held hours already
  // break that, nothing more is planned.
  claim result.jobs.is_empty()
    or lab.billed() + held_by(result.holds) + hours_in(result.jobs) + lab.budget.reserve
      <= lab.budget.allowance

  // An estimate is marked as uncertain just when its molecule is larger than any that its method
  // has been timed on, or a failed job has raised it, whether it's in the plan or not.
  claim result.has_true_marks(lab)

  // No job is planned at less work than that same calculation has already taken, unless it hung.
  claim every job in result.jobs { covers_timings(lab, job.calculation, job.estimate) }

  // No job is expected to be cut off by its time limit, or by the end of the allowance.
  claim every job in result.jobs { can_run(lab, job.estimate, hours_left) }

  // No hours go to a job that no planned comparison needs.
  claim are_needed(lab, result.standings, result.jobs)

  // No comparison is planned below its roughest useful method.
  claim are_useful(lab, result.standings)

  // A comparison is only dropped if there's no room beside the plan for any method that would do.
  claim none_left_out(lab, result.estimates, held_by(result.holds), result.standings, result.jobs)
  claim are_complete(lab, result.estimates, hours_left)
  claim every job in result.jobs { result.estimates.get(job.calculation) == job.estimate }

  estimates = estimate_all(lab, hours_left)
  holds = hold_all(lab)
  planner = Planner { lab, estimates, held: held_hours(holds) }
  proposal = planner.propose(steps_per_wish: steps_per_wish)
  var standings = List<Standing>(), jobs = List<Job>()
  for i in 0..lab.comparisons.size {
    invariant standings.size == i
    invariant are_served(lab, standings, jobs)
    invariant are_new(lab, jobs)
    invariant are_useful(lab, standings)
    invariant jobs.is_empty() or hours_in(jobs) <= planner.available()
    invariant every job in jobs { estimates.get(job.calculation) == job.estimate }

    if proposal.ranks[i] is some(rank) and planner.place(jobs, i, rank) is some(found) {
      jobs.append(found.added)
      standings.push(:planned(found.method))
    } else {
      standings.push(:dropped)
    }
  }

  // No proof says that the search takes everything that fits, so anything it left out is put in.
  while planner.overlooked(standings, jobs) is some(found) {
    invariant standings.size == lab.comparisons.size
    invariant are_served(lab, standings, jobs)
    invariant are_new(lab, jobs)
    invariant are_needed(lab, standings, jobs)
    invariant are_useful(lab, standings)
    invariant jobs.is_empty() or hours_in(jobs) <= planner.available()
    invariant every job in jobs { estimates.get(job.calculation) == job.estimate }

    jobs.append(found.added)

    // This step keeps the proof quick.
    prove are_served(lab, standings, jobs)
    standings[found.index] = :planned(found.method)
  }

  Plan { standings, jobs, holds, estimates, is_exact: proposal.is_exact }
}

pub spec fn Plan.has_true_marks(self, lab: Lab) -> Bool {
  @jobs.all(job => job.estimate.is_uncertain != is_firm(lab, job.calculation))
    and @holds.all(hold => hold.estimate.is_uncertain != is_firm(lab, hold.job.calculation))
    and every calculation, estimate in @estimates {
      estimate.is_uncertain != is_firm(lab, calculation)
    }
}

spec fn is_covered(lab: Lab, jobs: [Job], calculation: Calculation) -> Bool {
  lab.has_result(calculation)
    or lab.is_running(calculation)
    or jobs.any(job => job.calculation == calculation)
}

spec fn are_served(lab: Lab, standings: [Standing], jobs: [Job]) -> Bool {
  every i, standing in standings {
    if standing is :planned(method) {
      every molecule: MoleculeId {
        if lab.comparisons[i].involves(molecule) {
          is_covered(lab, jobs, Calculation { molecule, method })
        }
      }
    }
  }
}

// The methods are listed with the most accurate first.
spec fn is_useful(lab: Lab, comparison: Comparison, method: MethodId) -> Bool {
  any rank, it in lab.methods {
    it.id == method and every better in lab.methods[..rank] { better.id != comparison.lowest }
  }
}

spec fn are_useful(lab: Lab, standings: [Standing]) -> Bool {
  every i, standing in standings {
    if standing is :planned(method) { is_useful(lab, lab.comparisons[i], method) }
  }
}

// What a comparison would add to the hours of `jobs`.
spec fn added_hours(
  lab: Lab,
  estimates: Estimates,
  jobs: [Job],
  molecules: [MoleculeId],
  method: MethodId,
) -> Int {
  molecules.sum(molecule => {
    calculation = Calculation { molecule, method }
    if is_covered(lab, jobs, calculation) {
      0
    } else {
      estimates.get(calculation)?.core_hours() else 0
    }
  })
}

// Each of the comparison's calculations is done, is running, is among `jobs`, or can be run.
spec fn can_supply(
  lab: Lab,
  estimates: Estimates,
  jobs: [Job],
  comparison: Comparison,
  method: MethodId,
) -> Bool {
  every molecule: MoleculeId {
    calculation = Calculation { molecule, method }
    if comparison.involves(molecule) {
      is_covered(lab, jobs, calculation) or estimates.has(calculation)
    }
  }
}

// A comparison that adds no hours fits even when the allowance is overspent.
spec fn has_room(
  lab: Lab,
  estimates: Estimates,
  held: Int,
  jobs: [Job],
  comparison: Comparison,
  method: MethodId,
) -> Bool {
  added = added_hours(lab, estimates, jobs, comparison.molecules(), method)
  left = lab.budget.allowance - lab.budget.reserve - lab.billed() - held - hours_in(jobs)
  can_supply(lab, estimates, jobs, comparison, method) and added <= max(left, 0)
}

spec fn none_left_out(
  lab: Lab,
  estimates: Estimates,
  held: Int,
  standings: [Standing],
  jobs: [Job],
) -> Bool {
  every i, standing in standings {
    every method in lab.methods {
      if standing == :dropped and is_useful(lab, lab.comparisons[i], method.id) {
        not has_room(lab, estimates, held, jobs, lab.comparisons[i], method.id)
      }
    }
  }
}

spec fn are_new(lab: Lab, jobs: [Job]) -> Bool {
  every later, job in jobs {
    not lab.has_result(job.calculation)
      and not lab.is_running(job.calculation)
      and every earlier in 0..later { jobs[earlier].calculation != job.calculation }
  }
}

spec fn are_needed(lab: Lab, standings: [Standing], jobs: [Job]) -> Bool {
  every job in jobs {
    any i, standing in standings {
      standing == :planned(job.calculation.method)
        and lab.comparisons[i].involves(job.calculation.molecule)
    }
  }
}

pub spec fn hours_in(jobs: [Job]) -> Int { jobs.sum(job => job.estimate.core_hours()) }

pub fn Plan.core_hours(self) -> Int { total_hours(@jobs) }

pub fn total_hours(jobs: [Job]) -> Int {
  claim result == hours_in(jobs)

  jobs.sum(job => job.estimate.core_hours())
}

pub spec fn held_by(holds: [Hold]) -> Int { holds.sum(hold => hold.estimate.core_hours()) }

pub fn held_hours(holds: [Hold]) -> Int {
  claim result == held_by(holds)

  holds.sum(hold => hold.estimate.core_hours())
}

// A method for one of the comparisons, and the jobs that it adds to the plan.
data Place { index: Size, method: MethodId, added: List<Job> }

// A comparison goes in whole or not at all, since half of one can't be compared with anything.
fn Planner.place(self, jobs: [Job], index: Size, rank: Size) -> Place? {
  claim if result is none and rank <= @lab.lowest_rank(@lab.comparisons[index]) {
    not has_room(@lab, @estimates, @held, jobs, @lab.comparisons[index], @lab.methods[rank].id)
  }

  claim if result is some(found) { is_useful(@lab, @lab.comparisons[index], found.method) }

  comparison = @lab.comparisons[index]
  if rank > @lab.lowest_rank(comparison) { return none }
  method = @lab.methods[rank].id
  added = try @missing_jobs(jobs, comparison, method)
  if not added.is_empty() and total_hours(jobs) + total_hours(added) > @available() { return none }
  Place { index, method, added }
}

// The first dropped comparison that fits after all, by the method that adds the fewest hours.
fn Planner.overlooked(self, standings: [Standing], jobs: [Job]) -> Place? {
  proved require standings.size == @lab.comparisons.size
  claim if result is none { none_left_out(@lab, @estimates, @held, standings, jobs) }
  claim if result is some(found) {
    standings[found.index] == :dropped
      and is_useful(@lab, @lab.comparisons[found.index], found.method)
      and (found.added.is_empty() or hours_in(jobs) + hours_in(found.added) <= @available())
      and @missing_jobs(jobs, @lab.comparisons[found.index], found.method) == found.added
  }

  for index, standing in standings {
    invariant none_left_out(@lab, @estimates, @held, standings[..index], jobs)

    if standing != :dropped { continue }
    places = List.filled_by(@lab.methods.size, rank => @place(jobs, index, rank))
    if places.filter_map(it => it).min_by(it => total_hours(it.added)) is some(found) {
      return found
    }
  }

  none
}

// The jobs that a comparison needs beyond `planned`, the running jobs and the results, or none if
// one can't be run.
pub fn Planner.missing_jobs(
  self,
  planned: [Job],
  comparison: Comparison,
  method: MethodId,
) -> List<Job>? {
  claim if result is none {
    not can_supply(@lab, @estimates, planned, comparison, method)
  }

  claim if result is some(jobs) {
    every molecule: MoleculeId {
      if comparison.involves(molecule) {
        is_covered(@lab, planned, Calculation { molecule, method })
          or jobs.any(job => job.calculation == Calculation { molecule, method })
      }
    }
  }

  claim if result is some(jobs) {
    hours_in(jobs) == added_hours(@lab, @estimates, planned, comparison.molecules(), method)
  }

  claim if result is some(jobs) { are_new(@lab, jobs) }
  claim if result is some(jobs) {
    every job in jobs {
      job.calculation.method == method
        and comparison.involves(job.calculation.molecule)
        and not is_covered(@lab, planned, job.calculation)
        and @estimates.get(job.calculation) == job.estimate
    }
  }

  molecules = comparison.molecules()
  var missing = List<Job>()
  for i, molecule in molecules {
    invariant hours_in(missing) == added_hours(@lab, @estimates, planned, molecules[..i], method)
    invariant every job in missing { molecules[..i].has(job.calculation.molecule) }

    calculation = Calculation { molecule, method }
    if not @lab.needs_job(calculation) or planned.any(job => job.calculation == calculation) {
      continue
    }

    missing.push(Job { calculation, estimate: try @estimates.get(calculation) })
  }

  missing
}

fn Planner.propose(self, steps_per_wish: Int = search.usual_steps) -> Proposal {
  if @lab.methods.is_empty() {
    return Proposal { ranks: @lab.comparisons.map(_ => none), is_exact: true }
  }

  costs = @lab.molecules.map(molecule => @lab.methods.map(method => {
    calculation = Calculation { molecule: molecule.id, method: method.id }
    if @lab.needs_job(calculation) { @estimates.get(calculation)?.core_hours() } else { some(0) }
  }))

  rows = Map.of(List.filled_by(@lab.molecules.size, i => Size(i)), i => (@lab.molecules[i].id, i))
  needs = @lab.comparisons.map(comparison => Need {
    molecules: comparison.molecules().map(id => rows[id]),
    lowest: @lab.lowest_rank(comparison),
    pin: comparison.pin.map(id => @lab.rank(id)),
  })

  problem = Problem { costs, needs, available: @available(), strategy: @lab.strategy }
  search.propose(problem, steps_per_wish: steps_per_wish)
}
