// The plan: a method for each comparison, and the jobs that they need. Whatever the search
// proposes, a comparison only gets in by the test in `Plan.new`, so the claims here don't depend on
// the search.
import ./estimate { Estimate, Estimates, can_run, estimate_all, is_within_timings }
import ./lab { Calculation, Comparison, Lab, MethodId, MoleculeId, Standing }
import ./search { Need, Problem, Proposal }

pub data Job { calculation: Calculation, estimate: Estimate }

pub type Plan {
  pub readonly standings: List<Standing>,  // There's one for each comparison, in the lab's order.
  pub readonly jobs: List<Job>,
  pub readonly estimates: Estimates,
  pub readonly is_exact: Bool,
}

// `hours_left` is the time until the allowance expires.
pub fn Plan.new(lab: Lab, hours_left: Int) -> Plan {
  claim result.standings.size == lab.comparisons.size

  // All the molecules in one comparison are computed by the same method.
  claim are_served(lab, result.standings, result.jobs)

  // A shared calculation is charged exactly once: it's in the plan once, and only until it's done.
  claim are_new(lab, result.jobs)

  // Estimated hours plus the reserve stay within the allowance. If the hours that have been spent
  // already break that, nothing more is planned.
  claim result.jobs.is_empty()
    or lab.billed() + total_hours(result.jobs) + lab.budget.reserve <= lab.budget.allowance

  // An estimate is marked as uncertain just when its molecule is larger than any that its method
  // has been timed on, whether it's in the plan or not.
  claim result.has_true_marks(lab)

  // No job is expected to be cut off by its time limit, or by the end of the allowance.
  claim every job in result.jobs { can_run(lab, job.estimate, hours_left) }

  // No hours go to a job that no planned comparison needs.
  claim are_needed(lab, result.standings, result.jobs)

  estimates = estimate_all(lab, hours_left)
  proposal = propose(lab, estimates)
  var standings = List<Standing>(), jobs = List<Job>()
  for i, comparison in lab.comparisons {
    invariant standings.size == i
    invariant are_served(lab, standings, jobs)
    invariant are_new(lab, jobs)
    invariant are_needed(lab, standings, jobs)
    invariant jobs.is_empty() or total_hours(jobs) <= lab.available()
    invariant every job in jobs { estimates.get(job.calculation) == job.estimate }

    // A comparison goes in whole or not at all, since half of one can't be compared with anything.
    if proposal.ranks[i].map(rank => lab.methods[rank].id) is some(method)
        and missing_jobs(lab, estimates, jobs, comparison, method) is some(added)
        and (added.is_empty() or total_hours(jobs) + total_hours(added) <= lab.available()) {
      jobs.append(added)
      standings.push(:planned(method))
    } else {
      standings.push(:dropped)
    }
  }

  Plan { standings, jobs, estimates, is_exact: proposal.is_exact }
}

pub spec fn Plan.has_true_marks(self, lab: Lab) -> Bool {
  (every job in @jobs {
    job.estimate.is_uncertain == not is_within_timings(lab, job.calculation)
  })
    and every calculation, estimate in @estimates {
      estimate.is_uncertain == not is_within_timings(lab, calculation)
    }
}

spec fn is_covered(lab: Lab, jobs: [Job], calculation: Calculation) -> Bool {
  lab.has_result(calculation) or jobs.any(job => job.calculation == calculation)
}

spec fn are_served(lab: Lab, standings: [Standing], jobs: [Job]) -> Bool {
  every i, standing in standings {
    if standing is :planned(method) {
      every molecule: MoleculeId {
        if lab.comparisons[i].involves(molecule) {
          is_covered(lab, jobs, Calculation { molecule, method })
        }
      }
    }
  }
}

spec fn are_new(lab: Lab, jobs: [Job]) -> Bool {
  every later, job in jobs {
    not lab.has_result(job.calculation)
      and every earlier in 0..later { jobs[earlier].calculation != job.calculation }
  }
}

spec fn are_needed(lab: Lab, standings: [Standing], jobs: [Job]) -> Bool {
  every job in jobs {
    any i, standing in standings {
      standing == :planned(job.calculation.method)
        and lab.comparisons[i].involves(job.calculation.molecule)
    }
  }
}

pub fn Plan.core_hours(self) -> Int { total_hours(@jobs) }

pub fn total_hours(jobs: [Job]) -> Int { jobs.sum(job => job.estimate.core_hours()) }

// The jobs that a comparison needs beyond `planned` and the results, or none if one can't be run.
pub fn missing_jobs(
  lab: Lab,
  estimates: Estimates,
  planned: [Job],
  comparison: Comparison,
  method: MethodId,
) -> List<Job>? {
  claim if result is some(jobs) {
    every molecule: MoleculeId {
      if comparison.involves(molecule) {
        is_covered(lab, planned, Calculation { molecule, method })
          or jobs.any(job => job.calculation == Calculation { molecule, method })
      }
    }
  }

  claim if result is some(jobs) { are_new(lab, jobs) }
  claim if result is some(jobs) {
    every job in jobs {
      job.calculation.method == method
        and comparison.involves(job.calculation.molecule)
        and not is_covered(lab, planned, job.calculation)
        and estimates.get(job.calculation) == job.estimate
    }
  }

  var missing = List<Job>()
  for molecule in comparison.molecules() {
    calculation = Calculation { molecule, method }
    if lab.has_result(calculation) or planned.any(job => job.calculation == calculation) {
      continue
    }

    missing.push(Job { calculation, estimate: try estimates.get(calculation) })
  }

  missing
}

fn propose(lab: Lab, estimates: Estimates) -> Proposal {
  if lab.methods.is_empty() {
    return Proposal { ranks: lab.comparisons.map(_ => none), is_exact: true }
  }

  costs = lab.molecules.map(molecule => lab.methods.map(method => {
    calculation = Calculation { molecule: molecule.id, method: method.id }
    if lab.has_result(calculation) { some(0) } else { estimates.get(calculation)?.core_hours() }
  }))

  rows = Map.of(List.filled_by(lab.molecules.size, i => Size(i)), i => (lab.molecules[i].id, i))
  needs = lab.comparisons.map(comparison => Need {
    molecules: comparison.molecules().map(id => rows[id]),
    lowest: lab.lowest_rank(comparison),
    pin: comparison.pin.map(id => lab.rank(id)),
  })

  search.propose(Problem { costs, needs, available: lab.available(), strategy: lab.strategy })
}
