import ./changes { changes }
import ./helpers { ample_time, water_lab }

test "a comparison that was added before it could be planned is measured from its first method" {
  var lab = water_lab(0)
  accept(edit lab, once_planned(lab, ample_time))
  lab.budget.allowance = 150
  accept(edit lab, once_planned(lab, ample_time))
  expect changes(lab, Plan(lab, ample_time)).is_empty()

  lab.budget.allowance = 149
  accept(edit lab, once_planned(lab, ample_time))
  expect changes(lab, Plan(lab, ample_time)).map(it => (it.name, it.shift))
    == [("Swap", :downgraded)]
}

test "a first method is kept in an earlier version, unless that lacks the method or the comparison" {
  lab = water_lab(150)
  shown = in_plan(lab, Plan(lab, ample_time))
  var earlier = copy lab, no_high = copy lab
  earlier.comparisons[0].name = "Renamed since"
  earlier.comparisons[1].accepted = some(:dropped)
  earlier.comparisons[2] = Comparison { ..lab.comparisons[0], id: lab.comparisons[2].id }
  accept(edit earlier, shown)
  expect earlier.comparisons.map(it => it.accepted)
    == [some(:planned(lab.methods[0].id)), some(:dropped), none]

  no_high.methods.remove(0)
  accept(edit no_high, shown)
  expect no_high.comparisons == lab.comparisons
}
