// Merging a molecule into another, when the group finds that the two are the same one.
import ./edits
import ./former_names
import ./lab {
  Calculation, Comparison, Lab, MethodId, Molecule, MoleculeId, Reaction, Run, Submission, Term,
}
import ./refusal { Refusal }

// What the group is asked to agree to: the two molecules, and how much would move.
pub data Merge { from: Molecule, into: Molecule, timings: Int, running: Int, reactions: Int }

pub fn Merge.new(lab: Lab, from: Molecule, into: Molecule) -> Merge {
  claim result.timings == lab.timings.count(it => it.run.calculation.molecule == from.id)
  claim result.running == lab.running.count(it => it.calculation.molecule == from.id)
  claim result.reactions
    == lab.comparisons.sum(it => it.reactions.count(reaction => reaction.involves(from.id)))

  Merge {
    from,
    into,
    timings: lab.times_timed(from.id),
    running: lab.times_running(from.id),
    reactions: lab.comparisons.sum(
      it => it.reactions.count(reaction => reaction.terms().any(term => term.molecule == from.id))
    ),
  }
}

spec fn Merge.moved(self, id: MoleculeId) -> MoleculeId {
  if id == @from.id { @into.id } else { id }
}

spec fn Merge.moved_calculation(self, was: Calculation) -> Calculation {
  Calculation { ..was, molecule: @moved(was.molecule) }
}

spec fn Merge.has_moved_terms(self, was: [Term], now: [Term]) -> Bool {
  now.size == was.size
    and every i, term in was { now[i] == Term { ..term, molecule: @moved(term.molecule) } }
}

spec fn Merge.has_moved_reactions(self, was: [Reaction], now: [Reaction]) -> Bool {
  now.size == was.size and every i, it in was {
    @has_moved_terms(it.reactants, now[i].reactants)
      and @has_moved_terms(it.products, now[i].products)
  }
}

spec fn are_alike(lab: Lab, one: Molecule, other: Molecule) -> Bool {
  lab.molecules.has(one)
    and lab.molecules.has(other)
    and one.id != other.id
    and one.formula.makeup == other.formula.makeup
}

pub fn apply(edit lab: Lab, agreed: Merge) {
  claim if fails { identical(lab, old lab) }

  // Just two molecules with the same atoms and charge are merged, if the lab is as it was agreed on
  // and no calculation would have two results, two running jobs or one of each.
  claim succeeds
    == (are_alike(old lab, agreed.from, agreed.into)
      and agreed == Merge(old lab, agreed.from, agreed.into)
      and every method: MethodId {
        not (old lab).has_both(agreed.from.id, agreed.into.id, method)
      })

  claim if succeeds {
    lab.molecules == (old lab.molecules).filter(it => it.id != agreed.from.id)
  }

  // Nothing refers to the molecule that's gone, and no hours are charged or given back.
  claim if succeeds {
    (every it in lab.timings { it.run.calculation.molecule != agreed.from.id })
      and (every it in lab.timings { not it.past.refers_to(agreed.from.id) })
      and (every it in lab.running { it.calculation.molecule != agreed.from.id })
      and (every it in lab.comparisons { not it.involves(agreed.from.id) })
  }

  claim lab.billed() == old lab.billed()

  // Each timing, running job and comparison is as it was, with one molecule in place of the other.
  claim lab.timings.size == old lab.timings.size and lab.running.size == old lab.running.size
  claim lab.comparisons.size == old lab.comparisons.size
  claim every i, was in old lab.timings {
    run = Run { ..was.run, calculation: agreed.moved_calculation(was.run.calculation) }
    if succeeds { lab.timings[i].id == was.id and lab.timings[i].run == run }
  }

  claim every i, was in old lab.running {
    calculation = agreed.moved_calculation(was.calculation)
    if succeeds { lab.running[i] == Submission { ..was, calculation } }
  }

  claim every i, was in old lab.comparisons {
    now = lab.comparisons[i]
    now == Comparison { ..was, reactions: now.reactions }
      and if succeeds { agreed.has_moved_reactions(was.reactions, now.reactions) }
  }

  (from, into) = (agreed.from, agreed.into)
  if not lab.molecules.has(from) or not lab.molecules.has(into) { fail Refusal.changed_elsewhere }
  if not lab.molecules_like(from).has(into) { fail Refusal.not_alike }
  if lab.clashes(from.id, into.id).first() is some(method) {
    prove lab.has_both(from.id, into.id, method)
    fail Refusal.jobs_clash
  }

  edits.check_unchanged(agreed, Merge(lab, from, into))

  former_names.keep_molecule(edit lab, from, none)
  lab.move_jobs(from.id, into.id)
  for edit comparison in lab.comparisons { agreed.move_reactions(edit comparison.reactions) }
  lab.molecules.retain(it => it.id != from.id)
}

fn Merge.move_reactions(self, edit reactions: List<Reaction>) {
  claim @has_moved_reactions(old reactions, reactions)

  for edit reaction in reactions {
    @move_terms(edit reaction.reactants)
    @move_terms(edit reaction.products)
  }
}

fn Merge.move_terms(self, edit terms: List<Term>) {
  claim @has_moved_terms(old terms, terms)

  for edit term in terms {
    if term.molecule == @from.id { term.molecule = @into.id }
  }
}

// What stands in the way by one of `Lab.clashes`, and how to clear it so that the hours which have
// gone stay charged.
pub fn Merge.advice(self, lab: Lab, method: MethodId) -> Text {
  pair = [@from, @into]
  running = pair.filter(it => lab.is_running(Calculation { molecule: it.id, method }))
  earlier = pair.filter(it => has_earlier_result(lab, Calculation { molecule: it.id, method }))
  end_it = "on the machine, and enter its time as Failed, or take it back if it never started."

  words = match running {
    [_, _] => "both are running. If it's one job that was recorded twice, take one back under Jobs. Otherwise cancel one {end_it}"
    [one] => "{one.name} is running, and the other has a result. If that's this job's result, take the job back under Jobs. Otherwise cancel it {end_it}"
    else => if earlier is [one, ..] {
      "both have a result. Under Timings, change the Earlier result of {one.name} to Timing only."
    } else {
      "both have a result. Under Timings, change one from Finished to Failed, which keeps its hours charged. If it's one job that was entered twice, delete one instead."
    }
  }

  "By {lab.method(method).name}, {words}"
}

fn has_earlier_result(lab: Lab, calculation: Calculation) -> Bool {
  lab.timings.any(it => it.run.calculation == calculation and it.run.outcome == :earlier)
}
