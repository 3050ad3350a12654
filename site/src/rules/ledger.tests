// Every kind of change to a lab, against a plain ledger.
import json
import ./changes
import ./edits
import ./equation
import ./helpers { ample_time, water_lab }
import ./lab { Budget, Calculation, Lab, MethodId, Molecule, MoleculeId, Outcome, Run, Submission }
import ./lab_file
import ./merge { Merge }
import ./timing_sheet

// With so few names and rows, steps often clash. Some names are taken, and some can't be used.
table Word  | text: Str {
  water     | "water"
  ice       | "Ice"
  ice_again | " ICE "
  oxygen    | "O2"
  sum       | "a + b"
  low       | "Low"
}

type Row = Int where 0 <= it <= 2
data Entry { molecule: Row, method: Row, hours: Row, outcome: Outcome }

type Step =
  | molecule(Row?, Word)
  | method(Row?, Word)
  | comparison(Row?, Word, Word, lowest: Row?)
  | pin(Row, Row)
  | reserve(u8)
  | accept
  | remove_molecule(Row)
  | remove_method(Row)
  | remove_comparison(Row)
  | enter(Entry)
  | correct(Row, Entry)
  | paste(Entry, Entry)
  | remove_timing(Row)
  | submit(Entry)
  | take_back(Row)
  | merge(Row, into: Row)

data NoSuchRow {}

// Rows are counted from the end, where the newest are.
fn pick<T: Copy>(rows: [T], row: Row) -> T {
  copy (rows.get(rows.size - 1 - row) else fail NoSuchRow {})
}

// It runs on three cores, for a second more than its hours.
fn run_of(lab: Lab, entry: Entry) -> Run {
  calculation = Calculation {
    molecule: pick(lab.molecules, entry.molecule).id,
    method: pick(lab.methods, entry.method).id,
  }

  Run { calculation, cores: 3, seconds: entry.hours * 3600 + 1, outcome: entry.outcome }
}

fn job_of(lab: Lab, entry: Entry) -> Submission {
  Submission { calculation: run_of(lab, entry).calculation, cores: 2, limit_hours: entry.hours + 1 }
}

fn line_of(lab: Lab, run: Run) -> Text {
  (molecule, method) = (lab.molecule(run.calculation.molecule), lab.method(run.calculation.method))
  "{molecule.name},,{method.name},3,{run.seconds / 3600}:00:01,{run.outcome.label}\n"
}

fn apply(edit lab: Lab, step: Step) {
  match step {
    :molecule(row, name) => {
      id = if row is some(it) { some(pick(lab.molecules, it).id) } else { none }
      _ = edits.save_molecule(
        edit lab,
        id,
        name.text,
        pick(lab.molecules, 0).formula,
        agreed: lab.timings.size,
      )
    }
    :method(row, name) => {
      id = if row is some(it) { some(pick(lab.methods, it).id) } else { none }
      edits.save_method(edit lab, id, name.text, 3, 90)
    }
    :comparison(row, name, product, floor) => {
      id = if row is some(it) { some(pick(lab.comparisons, it).id) } else { none }
      lowest = if floor is some(it) { some(pick(lab.methods, it).id) } else { none }
      reaction = equation.read_reaction(edit lab, "2 water -> {product.text}")
      edits.save_comparison(edit lab, id, name.text, [reaction], lowest)
    }
    :pin(row, method) =>
      edits.set_pin(edit lab, pick(lab.comparisons, row).id, pick(lab.methods, method).id)
    :reserve(reserve) => edits.set_budget(edit lab, Budget { ..lab.budget, reserve })
    :accept => changes.accept(edit lab, ample_time)
    :remove_molecule(row) => edits.remove_molecule(edit lab, pick(lab.molecules, row).id)
    :remove_method(row) => edits.remove_method(edit lab, pick(lab.methods, row).id)
    :remove_comparison(row) => {
      id = pick(lab.comparisons, row).id
      lab.comparisons.retain(it => it.id != id)
    }
    :enter(entry) => edits.save_timing(edit lab, none, run_of(lab, entry))
    :correct(row, entry) =>
      edits.save_timing(edit lab, pick(lab.timings, row).id, run_of(lab, entry))
    :paste(first, second) => {
      text = line_of(lab, run_of(lab, first)) + line_of(lab, run_of(lab, second))
      _ = timing_sheet.add_timings(edit lab, text)
    }
    :remove_timing(row) => lab.remove_timing(pick(lab.timings, row).id)
    :submit(entry) => edits.submit(edit lab, job_of(lab, entry))
    :take_back(row) => edits.take_back(edit lab, pick(lab.running, row))
    :merge(row, into) =>
      merge.apply(edit lab, Merge(lab, pick(lab.molecules, row), pick(lab.molecules, into)))
  }
}

// Every run that a timing has been, and each name that their molecules and methods have had since.
data Seen {
  runs: List<Run>,
  molecules: Set<(MoleculeId, Text)> = Set(),
  methods: Set<(MethodId, Text)> = Set(),
}

// `seen` has an item for each of the runs.
data Ledger { runs: List<Run> = [], seen: List<Seen> = [], running: List<Submission> = [] }

fn Ledger.note_names(edit self, lab: Lab) {
  for edit seen in @seen {
    for run in seen.runs {
      for it in lab.molecules.filter(it => it.id == run.calculation.molecule) {
        seen.molecules.add((it.id, it.name.lower_ascii()))
      }

      for it in lab.methods.filter(it => it.id == run.calculation.method) {
        seen.methods.add((it.id, it.name.lower_ascii()))
      }
    }
  }
}

// The positions of the timings that could stand for this run's row.
fn Ledger.choices(self, lab: Lab, row: Run) -> List<Int> {
  molecule = lab.molecule(row.calculation.molecule).name.lower_ascii()
  method = lab.method(row.calculation.method).name.lower_ascii()
  var found = List<Int>()
  for at, seen in @seen {
    for run in seen.runs {
      if row == Run { ..run, calculation: row.calculation }
          and seen.molecules.has((run.calculation.molecule, molecule))
          and seen.methods.has((run.calculation.method, method)) {
        found.push(at)
      }
    }
  }

  found
}

fn Ledger.enter(edit self, run: Run) {
  @runs.push(run)
  @seen.push(Seen { runs: [run] })
  if run.outcome is :finished | :failed | :hung {
    @running.retain(it => it.calculation != run.calculation)
  }
}

fn Ledger.merge(edit self, from: Molecule, into: Molecule) {
  (one, other) = (from.formula.makeup, into.formula.makeup)
  if Set.of(one.atoms) != Set.of(other.atoms) or one.charge != other.charge { return }

  for edit run in @runs {
    if run.calculation.molecule == from.id { run.calculation.molecule = into.id }
  }

  for edit seen in @seen {
    for edit run in seen.runs {
      if run.calculation.molecule == from.id { run.calculation.molecule = into.id }
    }

    for (id, name) in copy seen.molecules {
      if id == from.id { seen.molecules.add((into.id, name)) }
    }
  }

  for edit job in @running {
    if job.calculation.molecule == from.id { job.calculation.molecule = into.id }
  }
}

// No calculation has two results, two running jobs or one of each.
fn Ledger.is_sound(self) -> Bool {
  results = @runs.filter(it => it.outcome is :finished | :earlier).map(it => it.calculation)
  taken = results + @running.map(it => it.calculation)
  Set.of(taken).size == taken.size
}

// What the ledger holds after a step. One does nothing if it, or a row of it, would be unsound.
fn ledger_after(lab: Lab, ledger: Ledger, step: Step) -> Ledger {
  var after = copy ledger
  (runs, running) = (ledger.runs, ledger.running)
  match step {
    :enter(entry) => after.enter(run_of(lab, entry))
    :correct(row, entry) if row < runs.size => {
      after.runs[runs.size - 1 - row] = run_of(lab, entry)
      after.seen[runs.size - 1 - row].runs.push(run_of(lab, entry))
    }
    :paste(first, second) => {
      (upper, lower) = (run_of(lab, first), run_of(lab, second))
      (above, below) = (ledger.choices(lab, upper), ledger.choices(lab, lower))
      if above.is_empty() { after.enter(upper) }
      if not after.is_sound() { return copy ledger }
      if not below.any(it => above.is_empty() or above.any(other => other != it)) {
        after.enter(lower)
      }
    }
    :remove_timing(row) if row < runs.size => {
      after.runs.remove(runs.size - 1 - row)
      after.seen.remove(runs.size - 1 - row)
    }
    :submit(entry) => after.running.push(job_of(lab, entry))
    :take_back(row) if row < running.size => after.running.remove(running.size - 1 - row)
    :merge(row, into) => after.merge(pick(lab.molecules, row), pick(lab.molecules, into))
    else => {}
  }

  if after.is_sound() { after } else { copy ledger }
}

test "after any changes the hours spent match a ledger, and the saved file can be opened" (
  steps: List<Step>,
) {
  var lab = water_lab(100)
  var ledger = Ledger {}
  for timing in lab.timings { ledger.enter(timing.run) }
  for step in steps {
    ledger.note_names(lab)
    ledger = ledger_after(lab, ledger, step) catch _ { continue }

    // As on the page, a change that's refused is thrown away.
    var changed = copy lab
    apply(edit changed, step) catch _ { changed = copy lab }
    lab = changed

    expect lab.timings.map(it => it.run) == ledger.runs and lab.running == ledger.running
    expect lab.spent() == ledger.runs
      .filter(it => it.outcome is :finished | :failed | :hung)
      .sum(it => it.seconds / 3600 * 3 + 1)
    expect lab_file.read(json.encode(lab)) == lab
  }
}
