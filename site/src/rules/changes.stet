// How the plan differs from the one that the group last accepted.
import ./lab { Comparison, ComparisonId, Lab, Standing }
import ./plan { Plan }

pub table Shift | label: Str   | is_loss: Bool {
  dropped       | "Dropped"    | true
  downgraded    | "Downgraded" | true
  upgraded      | "Upgraded"   | false
  restored      | "Restored"   | false
}

pub data Change {
  key id: ComparisonId,
  name: Text,
  shift: Shift,
  before: Standing,
  after: Standing,
}

// The losses come first.
pub fn changes(lab: Lab, plan: Plan) -> List<Change> {
  require plan.standings.size == lab.comparisons.size

  // Nothing that was accepted is dropped or downgraded without being listed.
  claim every i, comparison in lab.comparisons {
    if change_of(lab, comparison, plan.standings[i]) is some(change) { result.has(change) }
  }

  var found = List<Change>()
  for i, comparison in lab.comparisons {
    if change_of(lab, comparison, plan.standings[i]) is some(change) { found.push(change) }
  }

  found.sorted_by(change => Int(change.shift))
}

pub fn change_of(lab: Lab, comparison: Comparison, after: Standing) -> Change? {
  claim (result is none) == (comparison.accepted is none or comparison.accepted == after)
  claim if result is some(change) {
    change.id == comparison.id
      and change.before == comparison.accepted
      and change.after == after
      and (change.shift == :dropped) == (after == :dropped)
      and (change.shift == :downgraded)
        == (change.before is :planned(was)
          and after is :planned(now)
          and lab.rank(was) < lab.rank(now))
  }

  before = try comparison.accepted
  if before == after { return none }
  shift: Shift = match (before, after) {
    (_, :dropped) => :dropped
    (:dropped, _) => :restored
    (:planned(was), :planned(now)) => if lab.rank(now) > lab.rank(was) {
      :downgraded
    } else {
      :upgraded
    }
  }

  Change { id: comparison.id, name: comparison.name, shift, before, after }
}

pub fn accept(edit lab: Lab, hours_left: Int) {
  for i, standing in Plan(lab, hours_left).standings { lab.comparisons[i].accepted = standing }
}
