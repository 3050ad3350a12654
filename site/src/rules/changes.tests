import ./helpers { water_lab }

test "a comparison that was added before it could be planned is measured from its first method" {
  var lab = water_lab(0)
  accept_newcomers(edit lab, 999)
  lab.budget.allowance = 150
  accept_newcomers(edit lab, 999)
  expect changes(lab, Plan(lab, 999)).is_empty()

  lab.budget.allowance = 149
  accept_newcomers(edit lab, 999)
  expect changes(lab, Plan(lab, 999)).map(it => (it.name, it.shift)) == [("Swap", :downgraded)]
}
