import ./equation
import ./helpers {
  add_comparison, add_molecule, add_running, add_timing, merge_of, method_named, water_lab,
}
import ./lab { Outcome, Reaction }

fn vesi_lab() -> Lab {
  var lab = water_lab(1000)
  add_molecule(edit lab, "vesi", "OH2")
  lab
}

test "terms keep their counts and order, and a reaction counts once" {
  var lab = vesi_lab()
  var reactions = List<Reaction>()
  for line in ["vesi + water -> dimer", "2 water -> dimer", "dimer + 2 vesi -> trimer + vesi"] {
    reactions.push(equation.read_reaction(edit lab, line))
  }

  edits.save_comparison(edit lab, none, "Mixed", reactions, method_named(lab, "Low"))
  lab.comparisons[3].pin = method_named(lab, "High")
  before = copy lab.comparisons
  agreed = merge_of(lab, "vesi", "water")
  expect agreed.reactions == 2
  apply(edit lab, agreed)
  expect lab.comparisons[3].reactions.map(it => equation.write_reaction(lab, it))
    == ["water + water → dimer", "2 water → dimer", "dimer + 2 water → trimer + water"]
  expect lab.comparisons.map(it => (it.name, it.pin, it.lowest))
    == before.map(it => (it.name, it.pin, it.lowest))
  expect lab.molecules == water_lab(1000).molecules
}

test "a molecule isn't merged into itself, an ion of it, or another with as many electrons" {
  var lab = vesi_lab()
  add_molecule(edit lab, "cation", "H2O+")
  before = copy lab
  into = each("vesi", "cation", "ammonia")
  expect apply(edit lab, merge_of(lab, "vesi", into)) fails :not_alike
  expect lab == before
}

// None stands for a running job.
fn add_job(edit lab: Lab, molecule: Str, method: Str, outcome: Outcome?) {
  if outcome is some(it) {
    add_timing(edit lab, molecule, method, 5, outcome: it)
  } else {
    add_running(edit lab, molecule, method)
  }
}

test "a merge is refused just when each has a result or a running job by one method" {
  kinds = Outcome.all.map(it => some(it)) + [none]
  (first, second, method) = (each(kinds), each(kinds), each("High", "Low"))
  var lab = vesi_lab(), one_name = water_lab(1000)
  add_job(edit lab, "vesi", "High", first)
  add_job(edit lab, "water", method, second)
  before = copy lab
  if method == "High" and [first, second].all(it => it is none | some(:finished | :earlier)) {
    expect apply(edit lab, merge_of(lab, "vesi", "water")) fails :jobs_clash
    expect lab == before
    return
  }

  // It's as if both had been entered under water, with the timings first.
  apply(edit lab, merge_of(lab, "vesi", "water"))
  jobs = [("High", first), (method, second)]
  for (by, outcome) in jobs.sorted_by(it => it.1 is none) {
    add_job(edit one_name, "water", by, outcome)
  }

  expect lab.timings.map(it => it.run) == one_name.timings.map(it => it.run)
  expect lab.running == one_name.running and lab.spent() == before.spent()
}

test "a merge is refused if the lab no longer has what was agreed to" {
  var lab = vesi_lab()
  agreed = merge_of(lab, "vesi", "water")
  match each(0..5) {
    0 => add_timing(edit lab, "vesi", "Low", 1)
    1 => add_running(edit lab, "vesi", "Low")
    2 => add_comparison(edit lab, "Same", ["vesi", "water"])
    3 => lab.molecules[0].name = "ice"
    else => edits.remove_molecule(edit lab, agreed.from.id)
  }

  before = copy lab
  expect apply(edit lab, agreed) fails :changed_elsewhere
  expect lab == before
}
