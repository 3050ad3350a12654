// How the plan differs from the one that the group last accepted.
import ./lab { Comparison, ComparisonId, Lab, Standing }
import ./plan { Plan }

pub table Shift | label: Str   | is_loss: Bool {
  dropped       | "Dropped"    | true
  downgraded    | "Downgraded" | true
  upgraded      | "Upgraded"   | false
  restored      | "Restored"   | false
}

pub data Change {
  key id: ComparisonId,
  name: Text,
  shift: Shift,
  before: Standing,
  after: Standing,
}

// The losses come first.
pub fn changes(lab: Lab, plan: Plan) -> List<Change> {
  require plan.standings.size == lab.comparisons.size

  // Nothing that was accepted is dropped or downgraded without being listed.
  claim every i, comparison in lab.comparisons {
    if change_of(lab, comparison, plan.standings[i]) is some(change) { result.has(change) }
  }

  var found = List<Change>()
  for i, comparison in lab.comparisons {
    if change_of(lab, comparison, plan.standings[i]) is some(change) { found.push(change) }
  }

  found.sorted_by(change => Int(change.shift))
}

pub fn change_of(lab: Lab, comparison: Comparison, after: Standing) -> Change? {
  claim (result is none) == (comparison.accepted is none or comparison.accepted == after)
  claim if result is some(change) {
    change.id == comparison.id
      and change.before == comparison.accepted
      and change.after == after
      and (change.shift == :dropped) == (after == :dropped)
      and (change.shift == :downgraded)
        == (change.before is :planned(was)
          and after is :planned(now)
          and lab.rank(was) < lab.rank(now))
  }

  before = try comparison.accepted
  if before == after { return none }
  shift: Shift = match (before, after) {
    (_, :dropped) => :dropped
    (:dropped, _) => :restored
    (:planned(was), :planned(now)) => if lab.rank(now) > lab.rank(was) {
      :downgraded
    } else {
      :upgraded
    }
  }

  Change { id: comparison.id, name: comparison.name, shift, before, after }
}

pub fn accept(edit lab: Lab, hours_left: Int) {
  for i, standing in Plan(lab, hours_left).standings { lab.comparisons[i].accepted = standing }
}

// A comparison's first method counts as accepted, so that losing it later is reported.
pub fn accept_newcomers(edit lab: Lab, hours_left: Int) {
  if lab.comparisons.all(comparison => comparison.accepted is not none) { return }
  keep_first_methods(edit lab, newcomers(lab, Plan(lab, hours_left)))
}

// The comparisons to which a plan gives their first method, each with that as accepted.
pub fn newcomers(lab: Lab, plan: Plan) -> List<Comparison> {
  var found = List<Comparison>()
  for i, standing in plan.standings {
    if lab.comparisons[i].accepted is none and standing != :dropped {
      found.push(Comparison { ..lab.comparisons[i], accepted: standing })
    }
  }

  found
}

// The lab may be an earlier version, which lacks the method. It may even be one that was replaced,
// where the same id is another comparison's.
pub fn keep_first_methods(edit lab: Lab, shown: [Comparison]) {
  for it in shown {
    some(:planned(method)) = it.accepted else continue
    if not lab.methods.any(known => known.id == method) { continue }
    for edit comparison in lab.comparisons {
      is_same = comparison.id == it.id
        and (comparison.name == it.name or comparison.reactions == it.reactions)
      if is_same and comparison.accepted is none { comparison.accepted = it.accepted }
    }
  }
}
