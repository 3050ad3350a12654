import ./helpers { add_comparison, add_timing, method_named, water_lab }
import ./lab { Outcome, Strategy }

fn plan_for(lab: Lab, hours_left: Int = 999) -> Plan { Plan(lab, hours_left) }

fn methods_in(lab: Lab, hours_left: Int = 999) -> List<Text> {
  plan_for(lab, hours_left: hours_left).standings.map(standing => match standing {
    :planned(id) => lab.method(id).name
    :dropped => "dropped"
  })
}

test "water is charged once, however many comparisons need it" {
  lab = water_lab(150)
  expect methods_in(lab) == ["High", "High", "High"]
  expect plan_for(lab).jobs.map(job => job.estimate.core_hours()) == [40, 10, 90, 10]
}

test "the reserve is kept to the hour" {
  expect plan_for(water_lab(170, reserve: 20)).core_hours() == 150
  lab = water_lab(170, reserve: 21)
  expect methods_in(lab) == ["High", "High", "Low"] and plan_for(lab).core_hours() == 142
}

test "a comparison is dropped when even its lowest method doesn't fit" {
  var lab = water_lab(50)
  lab.comparisons[1].lowest = method_named(lab, "High")
  expect methods_in(lab) == ["Low", "dropped", "High"]
}

test "a pin is paid for by the comparisons above it" {
  var lab = water_lab(104)
  expect methods_in(lab) == ["High", "Low", "High"]
  lab.comparisons[1].pin = method_named(lab, "High")
  expect methods_in(lab) == ["Low", "High", "Low"]
}

test "a finished job is charged as spent, and isn't planned again" {
  var lab = water_lab(150)
  add_timing(edit lab, "dimer", "High", 40, outcome: :finished)
  expect methods_in(lab) == ["High", "High", "High"]
  expect lab.spent() == 40 and plan_for(lab).core_hours() == 110
}

test "results that are in hand stand when the hours are overspent or have expired" {
  var lab = water_lab(1)
  add_timing(edit lab, "dimer", "Low", 2, outcome: :finished)
  add_timing(edit lab, "water", "Low", 1, outcome: :earlier)
  expect methods_in(lab) == ["Low", "dropped", "dropped"] and plan_for(lab).jobs.is_empty()
  lab.budget.allowance = 1000
  expect methods_in(lab, hours_left: 0) == ["Low", "dropped", "dropped"]
}

test "with no methods, everything is dropped" {
  var lab = water_lab(150)
  for timing in copy lab.timings { lab.remove_timing(timing.id) }
  lab.methods.clear()
  expect methods_in(lab) == ["dropped"; 3]
}

// Without searching, Twin can't have High while Dimer has Low. Then Dimer goes up by itself.
test "a search that gives up doesn't drop a comparison whose jobs are in the plan anyway" {
  var lab = water_lab(50)
  lab.comparisons.truncate(1)
  add_comparison(edit lab, "Twin", ["dimer", "water"], lowest: "High")
  plan = Plan(lab, 999, steps_per_wish: -9)
  expect not plan.is_exact and plan.core_hours() == 50
  expect plan.standings == [Standing.planned(method_named(lab, "High")); 2]
}

test "whatever the search proposes is admitted" (
  allowance: u8,
  strategy: Strategy,
  runs: List<(Size, Bool, u8, Outcome)>,
) {
  var lab = water_lab(allowance, reserve: 5)
  lab.strategy = strategy
  for (molecule, is_high, hours, outcome) in runs {
    name = copy lab.molecules[molecule % 4].name
    add_timing(
      edit lab,
      name,
      if is_high { "High" } else { "Low" },
      hours % 40 + 1,
      outcome: outcome,
    ) catch :has_result {
      continue
    }
  }

  proposed = propose(lab, estimate_all(lab, 999)).ranks
  expect methods_in(lab)
    == proposed.map(rank => rank.map(it => lab.methods[it].name) else "dropped")
}
