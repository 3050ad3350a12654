import ./chart { Chart }
import ./edits
import ./formula { Electrons }
import ./helpers {
  add_comparison, add_molecule, add_running, add_timing, ample_time, empty_lab, method_named,
  no_steps, water_lab,
}
import ./job_list
import ./lab { Budget, Cores, JobHours, Outcome, Percent, Power, Run, Seconds, Strategy }
import ./ladder
import ./tally { Tally }

fn plan_for(lab: Lab, hours_left: Int = ample_time) -> Plan { Plan(lab, hours_left) }

fn methods_in(lab: Lab, hours_left: Int = ample_time) -> List<Text> {
  plan_for(lab, hours_left: hours_left).standings.map(standing => match standing {
    :planned(id) => lab.method(id).name
    :dropped => "dropped"
  })
}

test "water is charged once, however many comparisons need it" {
  lab = water_lab(150)
  expect methods_in(lab) == ["High", "High", "High"]
  expect plan_for(lab).jobs.map(job => job.estimate.core_hours()) == [40, 10, 90, 10]
}

test "the reserve is kept to the hour" {
  expect plan_for(water_lab(170, reserve: 20)).core_hours() == 150
  lab = water_lab(170, reserve: 21)
  expect methods_in(lab) == ["High", "High", "Low"] and plan_for(lab).core_hours() == 142
}

test "a comparison is dropped when even its lowest method doesn't fit" {
  var lab = water_lab(50)
  lab.comparisons[1].lowest = method_named(lab, "High")
  expect methods_in(lab) == ["Low", "dropped", "High"]
}

test "a pin is paid for by the comparisons above it" {
  var lab = water_lab(104)
  expect methods_in(lab) == ["High", "Low", "High"]
  lab.comparisons[1].pin = method_named(lab, "High")
  expect methods_in(lab) == ["Low", "High", "Low"]
}

test "a pin at a rough method doesn't put a comparison first for the better ones" {
  var lab = water_lab(104)
  lab.comparisons[1].pin = method_named(lab, "Low")
  expect methods_in(lab) == ["High", "Low", "High"]
}

test "a finished job is charged as spent, and isn't planned again" {
  var lab = water_lab(150)
  add_timing(edit lab, "dimer", "High", 40, outcome: :finished)
  expect methods_in(lab) == ["High", "High", "High"]
  expect lab.spent() == 40 and plan_for(lab).core_hours() == 110
}

test "results that are in hand stand when the hours are overspent or have expired" {
  var lab = water_lab(1)
  add_timing(edit lab, "dimer", "Low", 2, outcome: :finished)
  add_timing(edit lab, "water", "Low", 1, outcome: :earlier)
  expect methods_in(lab) == ["Low", "dropped", "dropped"] and plan_for(lab).jobs.is_empty()
  lab.budget.allowance = 1000
  expect methods_in(lab, hours_left: 0) == ["Low", "dropped", "dropped"]
}

test "the best results in hand are used, though there's no time left to run them again" {
  var lab = water_lab(100)
  add_timing(edit lab, "dimer", "High", 40, outcome: :earlier)
  add_timing(edit lab, "water", "High", 10, outcome: :earlier)
  expect methods_in(lab, hours_left: 5) == ["High", "Low", "High"]
}

test "a running job's hours come off before a pin, though nothing needs it" {
  var lab = water_lab(139)
  lab.comparisons.remove(0)
  lab.comparisons[0].pin = method_named(lab, "High")
  expect methods_in(lab) == ["High", "High"]
  add_running(edit lab, "dimer", "High")
  expect methods_in(lab) == ["Low", "High"]
}

test "a comparison counts on running jobs with no hours, no time and no timing of their method" {
  var lab = water_lab(1)
  lab.remove_timing(lab.timings[0].id)
  for name in ["dimer", "water"] { add_running(edit lab, name, "High") }
  expect methods_in(lab, hours_left: 0) == ["High", "dropped", "dropped"]
  expect plan_for(lab).jobs.is_empty()
}

test "with no methods, everything is dropped" {
  var lab = water_lab(150)
  for timing in copy lab.timings { lab.remove_timing(timing.id) }
  lab.methods.clear()
  expect methods_in(lab) == ["dropped"; 3]
}

// Without searching, Twin can't have High while Dimer has Low. Then Dimer goes up by itself.
test "a search that gives up doesn't drop a comparison whose jobs are in the plan anyway" {
  var lab = water_lab(50)
  lab.comparisons.truncate(1)
  add_comparison(edit lab, "Twin", ["dimer", "water"], lowest: "High")
  plan = Plan(lab, ample_time, steps_per_wish: no_steps)
  expect not plan.is_exact and plan.core_hours() == 50
  expect plan.standings == [Standing.planned(method_named(lab, "High")); 2]
}

// There's room for Twin's 3 hours by Low, but by High it shares all of Dimer's jobs.
test "a comparison that the search overlooked takes the method that adds the fewest hours" {
  var lab = water_lab(53)
  lab.comparisons.truncate(1)
  jobs = plan_for(lab).jobs
  add_comparison(edit lab, "Twin", ["dimer", "water"])
  standings: List<Standing> = [:planned(method_named(lab, "High")), :dropped]
  estimates = estimate_all(lab, ample_time)
  found = Planner { lab, estimates, held: 0 }.overlooked(standings, jobs)
  expect found == Place { index: 1, method: method_named(lab, "High"), added: [] }
}

test "whatever the search proposes is admitted" (
  allowance: u8,
  strategy: Strategy,
  runs: List<(Size, Bool, u8, Outcome)>,
  running: List<(Size, Bool)>,
) {
  var lab = water_lab(allowance, reserve: 5)
  lab.strategy = strategy
  for (molecule, is_high, hours, outcome) in runs {
    name = copy lab.molecules[molecule % 4].name
    add_timing(
      edit lab,
      name,
      if is_high { "High" } else { "Low" },
      hours % 40 + 1,
      outcome: outcome,
    ) catch :has_result {
      continue
    }
  }

  for (molecule, is_high) in running {
    name = copy lab.molecules[molecule % 4].name
    add_running(edit lab, name, if is_high { "High" } else { "Low" }) catch _ { continue }
  }

  estimates = estimate_all(lab, ample_time)
  proposed = Planner { lab, estimates, held: held_hours(hold_all(lab)) }.propose().ranks
  expect methods_in(lab)
    == proposed.map(rank => rank.map(it => lab.methods[it].name) else "dropped")
}

type Third = Int where 0 <= it <= 2

test "a lab at the limits of what the forms take is planned, explained and charted" (
  budget: Budget,
  sizes: [Electrons; 3],
  methods: [(Power, Percent); 3],
  runs: List<(Third, Third, Cores, Seconds, Outcome)>,
  running: [(Third, Third, Cores, JobHours)?; 3],
  wanted: [(Third?, Third?); 3],
  hours_left: u16,
) {
  var lab = Lab(Budget { ..budget, reserve: min(budget.reserve, budget.allowance) })
  for i, size in sizes { add_molecule(edit lab, "m{i}", "H{size}") }
  for i, (power, parallel) in methods { edits.save_method(edit lab, none, "M{i}", power, parallel) }
  for (row, rank, cores, seconds, outcome) in runs {
    calculation = Calculation { molecule: lab.molecules[row].id, method: lab.methods[rank].id }
    run = Run { calculation, cores, seconds, outcome }
    edits.save_timing(edit lab, none, run) catch :has_result { continue }
  }

  for job in running {
    (row, rank, cores, limit) = job else continue
    add_running(edit lab, "m{row}", "M{rank}", cores: cores, limit: limit) catch _ { continue }
  }

  for i, (pin, lowest) in wanted {
    add_comparison(edit lab, "C{i}", ["m{i}", "m{(i + 1) % 3}"])
    lab.comparisons[i].pin = pin.map(rank => lab.methods[rank].id)
    lab.comparisons[i].lowest = lowest.map(rank => lab.methods[rank].id)
  }

  plan = Plan(lab, hours_left)
  expect job_list.job_rows(lab, plan).all(row => not row.job.comparisons.is_empty())
  expect (Tally(lab, plan).cushion_percent() else 0) >= 0
  for i, standing in plan.standings {
    if standing == :dropped or ladder.is_pin_broken(lab, lab.comparisons[i], standing) {
      expect ladder.shortfall(lab, plan, i) is not none
    }
  }

  for series in Chart.of(lab)?.series else [] {
    points = series.dots.map(it => it.point) + [series.start, series.last_timed, series.end]
    expect points.all(it => 0.0 <= it.x <= 100.0 and 0.0 <= it.y <= 100.0)
  }
}

// # The plan against the costs in `water_lab`'s table, with none of the planner's arithmetic

type Level = high | low
data Wanted { pin: Level?, lowest: Level? }

// What it costs to give each comparison its level. A result or a running job that's in hand is a
// molecule's row and a level.
fn cost_of(levels: [Level?], in_hand: Set<(Int, Level)>) -> Int {
  hours = [[10, 1], [10, 1], [40, 2], [90, 3]]
  var jobs = Set<(Int, Level)>()
  for i, own_molecule in [2, 3, 1] {
    level = levels[i] else continue
    jobs.add((0, level))
    jobs.add((own_molecule, level))
  }

  var total = 0
  for (molecule, level) in jobs {
    if not in_hand.has((molecule, level)) { total += hours[molecule][Int(level)] }
  }

  total
}

test "the first pin is kept if it can be, and no comparison could go up by itself" (
  allowance: u8,
  strategy: Strategy,
  wanted: [Wanted; 3],
  dimer_done: Level?,
  water_running: Level?,
) {
  var lab = water_lab(allowance), in_hand = Set<(Int, Level)>()
  lab.strategy = strategy
  for i, it in wanted {
    lab.comparisons[i].pin = it.pin.map(level => lab.methods[Int(level)].id)
    lab.comparisons[i].lowest = it.lowest.map(level => lab.methods[Int(level)].id)
  }

  if dimer_done is some(level) {
    (method, hours) = if level == :high { ("High", 40) } else { ("Low", 2) }
    add_timing(edit lab, "dimer", method, hours, outcome: :earlier)
    in_hand.add((2, level))
  }

  var left = Int(allowance)
  if water_running is some(level) {
    (method, hours) = if level == :high { ("High", 10) } else { ("Low", 1) }
    add_running(edit lab, "water", method)
    in_hand.add((0, level))
    left = max(left - hours, 0)
  }

  levels = methods_in(lab).map(name => Level.from_name(name.lower_ascii()))
  expect plan_for(lab).core_hours() == cost_of(levels, in_hand)
  for i, level in levels {
    var raised = copy levels
    raised[i] = :high
    expect level == :high or cost_of(raised, in_hand) > left
  }

  first = wanted.find_where(it => it.pin is not none) else return
  var alone: List<Level?> = [none, none, none]
  alone[first] = if wanted[first].lowest == :high { Level.high } else { wanted[first].pin }
  is_kept = levels[first] == :high or levels[first] == alone[first]

  // High keeps any pin, and is the cheaper way if its jobs are in hand.
  var by_high = copy alone
  by_high[first] = :high
  expect is_kept == (min(cost_of(alone, in_hand), cost_of(by_high, in_hand)) <= left)
}
