// Merging a molecule into another, when the group finds that the two are the same one.
import ./edits { Refusal }
import ./lab { Calculation, Lab, MethodId, Molecule, MoleculeId, Term }

// What the group is asked to agree to: the two molecules, and how much would move.
pub data Merge { from: Molecule, into: Molecule, timings: Int, running: Int, reactions: Int }

pub fn Merge.new(lab: Lab, from: Molecule, into: Molecule) -> Merge {
  Merge {
    from,
    into,
    timings: lab.times_timed(from.id),
    running: lab.times_running(from.id),
    reactions: lab.comparisons.sum(
      it => it.reactions.count(reaction => reaction.terms().any(term => term.molecule == from.id))
    ),
  }
}

pub fn apply(edit lab: Lab, agreed: Merge) {
  (from, into) = (agreed.from, agreed.into)
  if not lab.molecules.has(from) or not lab.molecules.has(into) { fail Refusal.changed_elsewhere }
  if not lab.molecules_like(from).has(into) { fail Refusal.not_alike }
  if not lab.clashes(from.id, into.id).is_empty() { fail Refusal.jobs_clash }
  edits.check_unchanged(agreed, Merge(lab, from, into))

  lab.move_jobs(from.id, into.id)
  for edit comparison in lab.comparisons {
    for edit reaction in comparison.reactions {
      replace_in(edit reaction.reactants, from.id, into.id)
      replace_in(edit reaction.products, from.id, into.id)
    }
  }

  lab.molecules.retain(it => it.id != from.id)
}

fn replace_in(edit terms: List<Term>, from: MoleculeId, into: MoleculeId) {
  for edit term in terms {
    if term.molecule == from { term.molecule = into }
  }
}

// What stands in the way by one of `Lab.clashes`, and how to clear it so that the hours which have
// gone stay charged.
pub fn Merge.advice(self, lab: Lab, method: MethodId) -> Text {
  pair = [@from, @into]
  running = pair.filter(it => lab.is_running(Calculation { molecule: it.id, method }))
  earlier = pair.first_where(it => has_earlier_result(lab, Calculation { molecule: it.id, method }))
  end_it = "on the machine, and enter its time as Failed, or take it back if it never started."

  words = match running {
    [_, _] => "both are running. If it's one job that was recorded twice, take one back under Jobs. Otherwise cancel one {end_it}"
    [one] => "{one.name} is running, and the other has a result. If that's this job's result, take the job back under Jobs. Otherwise cancel it {end_it}"
    else => if earlier is some(one) {
      "both have a result. Under Timings, change the Earlier result of {one.name} to Timing only."
    } else {
      "both have a result. Under Timings, change one from Finished to Failed, which keeps its hours charged. If it's one job that was entered twice, delete one instead."
    }
  }

  "By {lab.method(method).name}, {words}"
}

fn has_earlier_result(lab: Lab, calculation: Calculation) -> Bool {
  lab.timings.any(it => it.run.calculation == calculation and it.run.outcome == :earlier)
}
