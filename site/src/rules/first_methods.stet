// The first method that a new comparison gets counts as accepted, so that losing it is listed.
import ./lab { Comparison, ComparisonId, Lab, MethodId, Reaction }
import ./plan { Plan }

// It has enough of its comparison to know that again in another version of the lab.
pub data FirstMethod { id: ComparisonId, name: Text, reactions: List<Reaction>, method: MethodId }

fn FirstMethod.new(comparison: Comparison, method: MethodId) -> FirstMethod {
  FirstMethod { id: comparison.id, name: comparison.name, reactions: comparison.reactions, method }
}

// Those that this plan gives, which are yet to be accepted.
pub fn in_plan(lab: Lab, plan: Plan) -> List<FirstMethod> {
  var found = List<FirstMethod>()
  for i, comparison in lab.comparisons {
    if comparison.accepted is none and plan.standings[i] is :planned(method) {
      found.push(FirstMethod(comparison, method))
    }
  }

  found
}

// The same for a lab that hasn't been planned yet. That's slow, so it's only done if need be.
pub fn once_planned(lab: Lab, hours_left: Int) -> List<FirstMethod> {
  if lab.comparisons.all(it => it.accepted is not none) { return [] }
  in_plan(lab, Plan(lab, hours_left))
}

// Those that have been accepted since an earlier version of the lab.
pub fn accepted_since(earlier: Lab, lab: Lab) -> List<FirstMethod> {
  were_new = Set.of(earlier.comparisons.filter(it => it.accepted is none).map(it => it.id))
  var found = List<FirstMethod>()
  for comparison in lab.comparisons {
    if were_new.has(comparison.id) and comparison.accepted is some(:planned(method)) {
      found.push(FirstMethod(comparison, method))
    }
  }

  found
}

// The lab may be an earlier version, which lacks the method. It may even be one that was replaced,
// where the same id is another comparison's.
pub fn accept(edit lab: Lab, found: [FirstMethod]) {
  for it in found {
    if not lab.knows_method(it.method) { continue }
    for edit comparison in lab.comparisons {
      is_same = comparison.id == it.id
        and (comparison.name == it.name or comparison.reactions == it.reactions)
      if is_same and comparison.accepted is none { comparison.accepted = some(:planned(it.method)) }
    }
  }
}
