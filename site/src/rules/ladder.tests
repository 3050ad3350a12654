import ./edits
import ./helpers { add_running, add_timing, ample_time, method_named, water_lab }

// Best comes above High and Low, and by it the dimer takes 400 hours.
fn three_method_lab(allowance: Int) -> Lab {
  var lab = water_lab(allowance)
  lab.comparisons.truncate(1)
  lab.budget.max_job_hours = 1000
  edits.save_method(edit lab, none, "Best", 2, 90)
  add_timing(edit lab, "dimer", "Best", 400)
  lab.methods = lab.methods[2..] + lab.methods[..2]
  lab
}

fn explained(lab: Lab, plan: Plan) -> (Text, Price)? {
  shortfall(lab, plan, 0).map(it => (it.method.name, it.extra))
}

test "a broken pin is explained by what it would take to keep it" {
  var lab = three_method_lab(2)
  lab.comparisons[0].pin = method_named(lab, "High")
  expect explained(lab, Plan(lab, ample_time)) == some(("High", :hours(48, false)))
}

test "a method that can't be run is passed over for a better one that could" {
  var lab = three_method_lab(3)
  lab.remove_timing(lab.timings[0].id)
  expect explained(lab, Plan(lab, ample_time)) == some(("Best", :hours(497, false)))
}

test "hours aren't blamed for an upgrade that a search missed by giving up" {
  plan = Plan(three_method_lab(49), ample_time)
  expect explained(three_method_lab(49), plan) == some(("High", :hours(1, false)))
  expect explained(three_method_lab(50), plan) is none
}

test "the extra hours count every running job, and are marked if one is uncertain" {
  var lab = three_method_lab(49)
  add_running(edit lab, "water", "High")
  expect explained(lab, Plan(lab, ample_time)) == some(("High", :hours(1, false)))
  add_running(edit lab, "trimer", "Low")
  expect explained(lab, Plan(lab, ample_time)) == some(("High", :hours(4, true)))
}

fn trimer_price(lab: Lab) -> Price {
  rungs(lab, Plan(lab, ample_time), lab.comparisons[1])[0].price
}

test "a price counts what's left to submit, and then says that it's running until it's done" {
  var lab = water_lab(1000)
  add_running(edit lab, "trimer", "High")
  expect trimer_price(lab) == :hours(10, false)
  add_timing(edit lab, "water", "High", 10, outcome: :finished)
  expect trimer_price(lab) == :running
  add_timing(edit lab, "trimer", "High", 90, outcome: :finished)
  expect trimer_price(lab) == :done
}
