import ./edits
import ./helpers { add_molecule, add_running, add_timing, ample_time, calculation_of, empty_lab }
import ./lab { MoleculeId, Outcome }

// By DFT, 20 electrons take 40 hours on one core, and twice the size takes eight times as long.
fn timed_lab() -> Lab {
  var lab = empty_lab()
  for size in [10, 20, 21, 40, 50, 80] { add_molecule(edit lab, "H{size}", "H{size}") }
  edits.save_method(edit lab, none, "CC", 7, 90)
  edits.save_method(edit lab, none, "DFT", 3, 90)
  add_timing(edit lab, "H20", "DFT", 13, cores: 4)  // Four cores take 32.5% of the time of one.
  lab
}

fn estimate_of(
  lab: Lab,
  molecule: Str,
  method: Str = "DFT",
  hours_left: Int = ample_time,
) -> Estimate? {
  estimate_all(lab, hours_left).get(calculation_of(lab, molecule, method))
}

test "a job gets the fewest cores that finish in four fifths of the time limit" {
  lab = timed_lab()
  expect estimate_of(lab, "H10") == Estimate { cores: 1, seconds: 5 * 3600, is_uncertain: false }

  // 320 hours of work take 104 hours on four cores, and 68 on eight.
  expect estimate_of(lab, "H40") == Estimate { cores: 8, seconds: 68 * 3600, is_uncertain: true }
  expect estimate_of(lab, "H40")?.core_hours() == 544

  // 625 hours of work take 80.1 hours on 32 cores, so they need all 40.
  expect estimate_of(lab, "H50")?.cores == 40
  expect estimate_of(lab, "H80") is none
}

test "jobs need more cores as the allowance's end comes near, and none can run after it" {
  lab = timed_lab()
  expect estimate_of(lab, "H20", hours_left: 50)?.cores == 1
  expect estimate_of(lab, "H20", hours_left: 49)?.cores == 2
  expect estimate_all(lab, 0).is_empty() and estimate_all(lab, -500).is_empty()
}

test "one electron more than the largest timed is uncertain" {
  lab = timed_lab()
  expect estimate_of(lab, "H20")?.is_uncertain == false
  expect estimate_of(lab, "H21")?.is_uncertain == true
}

test "a failed job, or one by another method, doesn't make an estimate certain" {
  var lab = timed_lab()
  before = estimate_of(lab, "H40")
  add_timing(edit lab, "H50", "DFT", 1, outcome: :failed)
  add_timing(edit lab, "H50", "CC", 1)
  expect estimate_of(lab, "H40") == before
  add_timing(edit lab, "H50", "DFT", 600, outcome: :finished)
  expect estimate_of(lab, "H40")?.is_uncertain == false
}

test "a method with no timings has no estimates" {
  expect estimate_of(timed_lab(), "H10", method: "CC") is none
}

test "a job that hung changes no estimate, nor lets its method be planned" (
  cores: Cores,
  hours: u8,
) {
  var lab = timed_lab()
  add_timing(
    edit lab,
    each("H10", "H20", "H40"),
    each("CC", "DFT"),
    Int(hours) + 1,
    cores: cores,
    outcome: :hung,
  )
  expect estimate_all(lab, ample_time) == estimate_all(timed_lab(), ample_time)
}

test "a job that's run again on the same cores is planned at its own time, to the second" {
  var lab = timed_lab()
  add_timing(edit lab, "H10", "DFT", 80, cores: 4, outcome: :failed)
  expect estimate_of(lab, "H10") == Estimate { cores: 4, seconds: 80 * 3600, is_uncertain: true }
}

test "a failure that only equals the curve, or a completed timing, leaves no mark" {
  var lab = timed_lab()
  add_timing(edit lab, "H10", "DFT", 5, outcome: :failed)
  expect estimate_of(lab, "H10") == Estimate { cores: 1, seconds: 5 * 3600, is_uncertain: false }
  add_timing(edit lab, "H10", "DFT", 80, cores: 4, outcome: :failed)
  add_timing(edit lab, "H10", "DFT", 80, cores: 4)
  expect estimate_of(lab, "H10") == Estimate { cores: 4, seconds: 80 * 3600, is_uncertain: false }
}

test "a failed job moves no other estimate, and doesn't let its method be planned" {
  var lab = timed_lab()
  for method in ["CC", "DFT"] { add_timing(edit lab, "H10", method, 70, outcome: :failed) }
  var expected = estimate_all(timed_lab(), ample_time)
  expected[calculation_of(lab, "H10", "DFT")] = Estimate {
    cores: 1,
    seconds: 70 * 3600,
    is_uncertain: true,
  }

  expect estimate_all(lab, ample_time) == expected
}

// # Running jobs

// The core-hours that a job holds, whether they're marked, and whether it's cut off.
fn held(take lab: Lab, molecule: Str, method: Str, cores: Cores, limit: Int) -> (Int, Bool, Bool) {
  add_running(edit lab, molecule, method, cores: cores, limit: limit)
  holds = hold_all(lab)
  (holds[0].estimate.core_hours(), holds[0].estimate.is_uncertain, holds[0].is_cut_off)
}

test "a running job holds its estimate on its own cores, up to its own limit" {
  var lab = timed_lab()
  (lab.budget.max_cores, lab.budget.max_job_hours) = (1, 1)
  expect held(lab, "H20", "DFT", 4, 14) == (52, false, false)
  expect held(lab, "H20", "DFT", 4, 13) == (52, false, false)
  expect held(lab, "H20", "DFT", 4, 12) == (48, false, true)
  expect held(lab, "H40", "DFT", 1, 500) == (320, true, false)
  expect held(lab, "H40", "DFT", 1, 10) == (10, true, true)
}

test "a running job whose method has no completed timing holds its whole limit, marked" {
  var lab = timed_lab()
  add_timing(edit lab, "H10", "CC", 1, outcome: :failed)
  expect held(lab, "H10", "CC", 100_000, 8760) == (876_000_000, true, false)
}

// # The estimates against a plain model

// With so few choices, a calculation often has several timings, and they often tie.
type Few = Int where 1 <= it <= 4
data Entry { size: Few, cores: Few, days: Few, outcome: Outcome }

// The seconds on one core, as a fraction.
data Fraction { over: Int, under: Int }

fn Fraction.value(self) -> F64 { F64(@over) / F64(@under) }

fn on_one_core(run: Run, parallel: Percent) -> Fraction {
  Fraction { over: run.seconds * run.cores * 100, under: (100 - parallel) * run.cores + parallel }
}

// The seconds that a molecule takes by the lab's one method, and whether that's uncertain.
fn modeled_time(lab: Lab, molecule: MoleculeId, cores: Cores) -> (Int, Bool)? {
  method = lab.methods[0]
  curve = try Curve.fit(samples(lab, method), F64(method.power))
  var work = Fraction { over: try curve.work(lab.electrons(molecule)).round().to_int(), under: 1 }
  var is_uncertain = lab.electrons(molecule) > curve.largest

  // The failures come last, so that one only counts if it's more than all the rest.
  for outcome in [Outcome.finished, :earlier, :benchmark, :failed] {
    for timing in lab.timings {
      if timing.run.calculation.molecule != molecule or timing.run.outcome != outcome { continue }
      taken = on_one_core(timing.run, method.parallel_percent)
      if taken.value() > work.value() {
        work = taken
        if outcome == :failed { is_uncertain = true }
      }
    }
  }

  share = (100 - method.parallel_percent) * cores + method.parallel_percent
  ((work.over * share).ceil_div(work.under * cores * 100), is_uncertain)
}

// A job may take 80 hours on up to 40 cores.
fn modeled(lab: Lab, molecule: MoleculeId) -> Estimate? {
  choices: List<Cores> = [1, 2, 4, 8, 16, 32, 40]
  for cores in choices {
    (seconds, is_uncertain) = try modeled_time(lab, molecule, cores)
    if seconds <= 80 * 3600 {
      return Estimate { cores, seconds: try Seconds.of(seconds), is_uncertain }
    }
  }

  none
}

fn modeled_hold(lab: Lab, job: Submission) -> Hold {
  limit = job.limit_hours * 3600
  (seconds, is_uncertain) =
    modeled_time(lab, job.calculation.molecule, job.cores) else (limit, true)
  estimate = Estimate { cores: job.cores, seconds: min(seconds, limit), is_uncertain }
  Hold { job, estimate, is_cut_off: seconds > limit }
}

test "an estimate is the most of the curve and its own timings, and is marked if a failure was" (
  parallel: Percent,
  entries: List<Entry>,
  running: List<(Few, Cores, Few)>,
) {
  var lab = empty_lab()
  for size in 1..=4 { add_molecule(edit lab, "m{size}", "H{size * 10}") }
  edits.save_method(edit lab, none, "M", 3, parallel)
  for it in entries {
    add_timing(
      edit lab,
      "m{it.size}",
      "M",
      it.days * 24,
      cores: it.cores,
      outcome: it.outcome,
    ) catch :has_result {
      continue
    }
  }

  for it in lab.molecules {
    expect estimate_of(lab, it.name, method: "M") == modeled(lab, it.id)
  }

  for (size, cores, days) in running {
    add_running(edit lab, "m{size}", "M", cores: cores, limit: days * 24) catch _ { continue }
  }

  expect hold_all(lab) == lab.running.map(job => modeled_hold(lab, job))
}
