// The changes that can be made to a lab. One that's refused leaves the lab as it was. A `save`
// function adds a record if it's given no id, and otherwise replaces that record.
import ./former_names
import ./formula { Formula }
import ./lab {
  Budget, Calculation, Comparison, ComparisonId, Lab, Method, MethodId, Molecule, MoleculeId,
  Percent, Power, Reaction, Run, Submission, TimingId, max_next_id,
}
import ./names { checked_name, has_signs }
import ./refusal { Refusal }

fn check_ids_left(lab: Lab) {
  if lab.next_id >= max_next_id { fail Refusal.out_of_ids }
}

// A form saves all its fields, so it would put back whatever another tab has changed since it
// opened.
pub fn check_unchanged<T: Equal>(opened: T, newest: T) {
  if opened != newest { fail Refusal.changed_elsewhere }
}

pub fn set_budget(edit lab: Lab, budget: Budget) {
  if budget.reserve > budget.allowance { fail Refusal.reserve_too_large }
  lab.budget = budget
}

spec fn jobs_of(lab: Lab, id: MoleculeId) -> Int {
  lab.timings.count(it => it.run.calculation.molecule == id)
    + lab.running.count(it => it.calculation.molecule == id)
}

// `agreed` is how many of its timings and running jobs the group has agreed to count for other
// atoms or another charge.
pub fn save_molecule(
  edit lab: Lab,
  id: MoleculeId?,
  typed: Str,
  formula: Formula,
  agreed: Size = 0,
) -> MoleculeId {
  claim if fails { identical(lab, old lab) }

  // No timing or running job comes to stand for something else unless that was agreed.
  claim every at, was in old lab.molecules {
    lab.molecules[at].formula.makeup == was.formula.makeup or jobs_of(lab, was.id) <= agreed
  }

  // A new name, another spelling or a molecule without any jobs needs no agreement.
  claim if fails :moves_timings {
    any was in lab.molecules {
      was.id == id and formula.makeup != was.formula.makeup and jobs_of(lab, was.id) > agreed
    }
  }

  name = checked_name(typed, lab.molecules.filter(it => it.id != id).map(it => it.name))
  if has_signs(name) { fail Refusal.name_has_signs }

  if id is some(known) {
    at = lab.molecules.find_where(it => it.id == known) else fail Refusal.gone
    jobs = lab.times_timed(known) + lab.times_running(known)
    if formula.makeup != lab.molecules[at].formula.makeup and jobs > agreed {
      fail Refusal.moves_timings
    }

    changed = Molecule { id: known, name, formula }
    former_names.keep_molecule(edit lab, copy lab.molecules[at], changed)
    lab.molecules[at] = changed
    return known
  }

  check_ids_left(lab)
  added = MoleculeId(lab.new_id())
  lab.molecules.push(Molecule { id: added, name, formula })
  added
}

pub fn remove_molecule(edit lab: Lab, id: MoleculeId) {
  if lab.running.any(it => it.calculation.molecule == id) { fail Refusal.has_running_job }
  if lab.comparisons.any(it => it.molecules().has(id)) { fail Refusal.in_comparison }
  if lab.timings.any(it => it.run.calculation.molecule == id) { fail Refusal.has_timings }
  if lab.molecules.first_where(it => it.id == id) is some(was) {
    former_names.keep_molecule(edit lab, was, none)
  }

  lab.molecules.retain(it => it.id != id)
}

// A new method is ranked last.
pub fn save_method(edit lab: Lab, id: MethodId?, typed: Str, power: Power, parallel: Percent) {
  name = checked_name(typed, lab.methods.filter(it => it.id != id).map(it => it.name))
  if id is some(known) {
    at = lab.methods.find_where(it => it.id == known) else fail Refusal.gone
    changed = Method { id: known, name, power, parallel_percent: parallel }
    former_names.keep_method(edit lab, copy lab.methods[at], changed)
    lab.methods[at] = changed
  } else {
    check_ids_left(lab)
    added = MethodId(lab.new_id())
    lab.methods.push(Method { id: added, name, power, parallel_percent: parallel })
  }
}

pub fn remove_method(edit lab: Lab, id: MethodId) {
  if lab.running.any(it => it.calculation.method == id) { fail Refusal.has_running_job }
  if lab.comparisons.any(it => it.pin == id or it.lowest == id) { fail Refusal.in_comparison }
  if lab.timings.any(it => it.run.calculation.method == id) { fail Refusal.has_timings }
  if lab.methods.first_where(it => it.id == id) is some(was) {
    former_names.keep_method(edit lab, was, none)
  }

  lab.methods.retain(it => it.id != id)
  for edit comparison in lab.comparisons {
    if comparison.accepted == some(:planned(id)) { comparison.accepted = none }
  }
}

// A new comparison goes last. One that's changed keeps its place and its pin.
pub fn save_comparison(
  edit lab: Lab,
  id: ComparisonId?,
  typed: Str,
  reactions: List<Reaction>,
  lowest: MethodId?,
) {
  name = checked_name(typed, lab.comparisons.filter(it => it.id != id).map(it => it.name))
  if reactions.is_empty() { fail Refusal.no_reactions }
  if reactions.any(it => it.reactants.is_empty() or it.products.is_empty()) {
    fail Refusal.empty_side
  }

  if not reactions.all(it => lab.knows_reaction(it)) or not lab.knows_method(lowest) {
    fail Refusal.gone
  }

  if id is some(known) {
    at = lab.comparisons.find_where(it => it.id == known) else fail Refusal.gone
    lab.comparisons[at] = Comparison { ..lab.comparisons[at], name, reactions, lowest }
  } else {
    check_ids_left(lab)
    added = ComparisonId(lab.new_id())
    lab.comparisons.push(Comparison { id: added, name, reactions, lowest })
  }
}

pub fn set_pin(edit lab: Lab, id: ComparisonId, pin: MethodId?) {
  at = lab.comparisons.find_where(it => it.id == id) else fail Refusal.gone
  if not lab.knows_method(pin) { fail Refusal.gone }
  lab.comparisons[at].pin = pin
}

// A calculation can fail many times, but has one result, so entering it twice can't charge it
// twice.
pub fn save_timing(edit lab: Lab, id: TimingId?, run: Run) {
  claim if fails { identical(lab, old lab) }

  // A new timing is charged once, and a corrected one is charged in place of what it was.
  claim if succeeds and id is none { lab.billed() == old lab.billed() + run.bill() }
  claim every timing in old lab.timings {
    if succeeds and timing.id == id {
      lab.billed() == old lab.billed() - timing.run.bill() + run.bill()
    }
  }

  // A calculation's first result is never refused as a second, and nor is a job that left none.
  claim if fails :has_result { run.left_result() and old lab.has_result(run.calculation) }

  // A job stops running just when a new timing charges it, and no timing brings one back.
  claim every job: Submission {
    if succeeds {
      lab.running.has(job) == ((old lab.running).has(job) and not (id is none and run.ends(job)))
    }
  }

  // A timing that would end a job, or leave no result, is never refused because a job is running.
  claim if fails :still_running {
    old lab.is_running(run.calculation)
      and (run.outcome == :earlier or (run.outcome == :finished and id is not none))
  }

  if not lab.knows_calculation(run.calculation) { fail Refusal.gone }
  if lab.would_repeat(run, id) { fail Refusal.has_result }
  if lab.would_bypass_job(run, id) { fail Refusal.still_running }

  if id is some(known) {
    at = lab.timings.find_where(it => it.id == known) else fail Refusal.gone
    lab.correct_timing(at, run)
  } else {
    check_ids_left(lab)
    lab.add_timing(run)
  }
}

// The job is on the machine already, so it's taken whether or not it fits.
pub fn submit(edit lab: Lab, job: Submission) {
  claim succeeds
    == (old lab.knows_calculation(job.calculation)
      and not old lab.is_running(job.calculation)
      and not old lab.has_result(job.calculation))
  claim if fails { identical(lab, old lab) } else { lab.running == old lab.running + [job] }
  claim lab.timings == old lab.timings

  if not lab.knows_calculation(job.calculation) { fail Refusal.gone }
  if lab.is_running(job.calculation) { fail Refusal.already_running }
  if lab.has_result(job.calculation) { fail Refusal.already_done }
  lab.add_running(job)
}

// Another tab may have ended the job, or taken it back.
pub fn check_running(lab: Lab, job: Submission) {
  if not lab.running.has(job) { fail Refusal.not_running }
}

pub fn take_back(edit lab: Lab, job: Submission) {
  // Just that job goes, and nothing is charged.
  claim every other: Submission {
    lab.running.has(other) == ((old lab.running).has(other) and other != job)
  }

  claim lab.timings == old lab.timings

  check_running(lab, job)
  lab.remove_running(job.calculation)
}
