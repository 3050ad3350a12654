import json
import ./helpers {
  add_molecule, add_running, add_timing, calculation_of, empty_lab, merge_of, method_named,
  molecule_named, water_lab,
}
import ./lab_file
import ./merge { Merge }

test "rows are read with any separator, with or without a header" {
  for text in [
    "Molecule,Formula,Method,Cores,Time\nozone, O3, high, 4, 2:30, Finished\n",
    "ozone;O3;High;4;2,5;finished",
    "ozone\tO3\tHigh\t4\t0-02:30:00\tFinished\r\n\t\t\t\t\t\r\n",
  ] {
    var lab = water_lab(100)
    expect add_timings(edit lab, text).added == 1
    calculation = calculation_of(lab, "ozone", "High")
    expect lab.timings[2].run == Run { calculation, cores: 4, seconds: 9000, outcome: :finished }
  }
}

test "a Finnish sheet is read when only its later rows have an outcome" {
  var lab = water_lab(100)
  expect add_timings(edit lab, "water;;High;2;2,5\nozone;O3;High;2;2,5;Finished").added == 2
  expect lab.spent() == 5
}

data Line { has_comma_in_name: Bool, has_decimal_comma: Bool, has_outcome: Bool }

test "a sheet is read whatever its separator, and wherever else it has commas" (lines: List<Line>) {
  for separator in [",", ";", "\t", "|"] {
    var lab = water_lab(100), sheet = "", expected = List<Run>()
    edits.save_method(edit lab, none, "HF/6-31G(d,p)", 4, 90)
    for line in lines {
      method = if line.has_comma_in_name { "HF/6-31G(d,p)" } else { "High" }
      var cells: List<Text> = ["water", "", method, "2"]
      cells.push(if line.has_decimal_comma { "2,5" } else { "2:30" })
      if line.has_outcome { cells.push("Failed") }
      quoted = cells.map(cell => if cell.contains(separator) { "\"{cell}\"" } else { cell })
      sheet.add("{quoted.join(separator)}\n")

      outcome: Outcome = if line.has_outcome { :failed } else { :benchmark }
      calculation = calculation_of(lab, "water", method)
      expected.push(Run { calculation, cores: 2, seconds: 9000, outcome })
    }

    _ = add_timings(edit lab, sheet)
    expect lab.timings[2..].map(it => it.run) == expected
  }
}

// `column` is where it belongs, if anywhere. `cell` is what a sheet has under it, for 5 h on 2
// cores.
table Title | text: Str   | column: Int? | cell: Str {
  molecule  | "Molecule"  | 1            | "water"
  name      | "NAME"      | 1            | "water"
  formula   | "formula"   | 2            | "H2O"
  method    | "Method"    | 3            | "High"
  cores     | "CORES"     | 4            | "2"
  wall_time | "Wall Time" | 5            | "5"
  time      | "time"      | 5            | "5"
  hours     | "Hours"     | 5            | "5"
  outcome   | "Outcome"   | 6            | "Failed"
  state     | "State"     | 6            | "Failed"
  minutes   | "Minutes"   | none         | "300"
  nodes     | "Nodes"     | none         | "1"
}

type Column = Int where 0 <= it <= 5
type Slip = swap(Column, Column) | replace(Column, Title) | insert(Column, Title) | remove(Column)
type Slips = List<Slip> where it.size <= 3

test "a sheet is read as its header says, or refused for the first heading that's out of place" (
  slips: Slips,
) {
  var header: List<Title> = [:molecule, :formula, :method, :cores, :wall_time, :outcome]
  for slip in slips {
    match slip {
      :swap(one, other) => header.swap(one % header.size, other % header.size)
      :replace(at, title) => header[at % header.size] = title
      :insert(at, title) => header.insert(at % header.size + 1, title)
      :remove(at) => header.remove(at % header.size)
    }
  }

  separator = each(",", ";", "\t")
  lines = [header.map(it => it.text).join(separator), header.map(it => it.cell).join(separator)]
  var right = 0
  while header.get(right)?.column == right + 1 { right += 1 }

  var lab = water_lab(100)
  _ = add_timings(edit lab, lines.join("\n")) catch bad {
    expect right < max(header.size, 5) and lab == water_lab(100)
    named =
      header.get(right)?.text else ["Molecule", "Formula", "Method", "Cores", "Wall time"][right]
    expect bad.row == 1 and bad.reason.starts_with("“{named}” is")
    return
  }

  outcome: Outcome = if header.size == 6 { :failed } else { :benchmark }
  calculation = calculation_of(lab, "water", "High")
  expect lab.timings[2..].map(it => it.run)
    == [Run { calculation, cores: 2, seconds: 18_000, outcome }]
  expect right == header.size
}

test "a header is checked wherever it starts, in any language, and whatever it leaves blank" {
  for (header, row, problem) in [
    ("Molekyyli,Kaava,Menetelmä,Ytimet,Aika", 1, "“Molekyyli” is the wrong heading for column 1."),
    (
      ",,,,\nName,Formula,Method,Cores,Time (min)",
      2,
      "“Time (min)” is the wrong heading for column 5.",
    ),
    ("Name,,Method,Cores,Time", 1, "“Formula” is missing from column 2."),
    ("Name,Formula,Method,Cores", 1, "“Wall time” is missing from column 5."),
    ("Name,Formula,Method,Cores,Time,,Notes", 1, "“Notes” is the wrong heading for column 7."),
  ] {
    var lab = water_lab(100)
    _ = add_timings(edit lab, "{header}\nwater,,High,2,5") catch bad {
      expect bad.row == row and bad.reason.starts_with(problem)
      continue
    }

    panic("that header should have been refused")
  }

  var lab = water_lab(100)
  expect add_timings(edit lab, "Name,Formula,Method,Cores,Time,\nwater,,High,2,5,Hung").added == 1
}

test "a first row is a job even if a heading is its molecule's name, and its 14:30 is in hours" {
  var lab = water_lab(100)
  expect add_timings(edit lab, "{each("Cores", "state")},O3,High,2,14:30,Failed").added == 1
  expect lab.spent() == 29
  expect add_timings(edit lab, "water,,High,two,five") fails BadRow {
    row: 1,
    reason: "“two” isn't a number of cores.",
  }
}

test "pasting twice charges nothing twice" {
  var lab = water_lab(100)
  text = "water,,High,2,5,Failed\nwater,,High,2,5,Failed\nwater,OH2,Low,1,1"
  expect add_timings(edit lab, text).added == 3 and lab.spent() == 20
  expect add_timings(edit lab, text).added == 0 and lab.spent() == 20
}

test "a job that's cut off at its time limit again is charged again" {
  var lab = water_lab(1000)
  row = "water,,High,2,72:00:00,Failed\n"
  expect add_timings(edit lab, row).added == 1
  expect add_timings(edit lab, row + row).added == 1 and lab.spent() == 288
}

test "a paste counts each job that it ended once" {
  var lab = water_lab(1000)
  for name in ["water", "dimer", "trimer"] { add_running(edit lab, name, "High") }
  receipt = add_timings(edit lab, """
    water,,High,1,5,TIMEOUT
    water,,High,1,9,completed
    dimer,,High,1,3,Hung
    trimer,,High,1,80
    trimer,,Low,1,3,COMPLETED
    """)
  expect receipt.ended == 2 and lab.spent() == 20
  expect lab.running.map(it => it.calculation) == [calculation_of(lab, "trimer", "High")]
  expect add_timings(edit lab, "trimer,,High,1,80,Earlier result") fails BadRow { row: 1, .. }
}

test "a running calculation can have an earlier result only below the row that ends its job" {
  var lab = water_lab(1000)
  add_running(edit lab, "water", "High")
  (earlier, failed) = ("water,,High,1,9,Earlier result\n", "water,,High,1,5,Failed\n")
  expect add_timings(edit lab, earlier + failed) fails BadRow { row: 1, .. }
  expect add_timings(edit lab, failed + earlier).ended == 1
}

test "a bad row is named, and then no row is added" {
  for (row, reason) in [
    ("water,,High,2", "It needs five or six columns."),
    ("water,,HF,2,5", "There's no method called “HF”."),
    ("water,,High,0,5", "“0” isn't a number of cores."),
    ("water,,High,2,soon", wall_time.expected),
    ("water,,High,2,5,maybe", "“maybe” isn't an outcome."),
    ("water,NH3,High,2,5", "water is H2O, and not NH3."),
    ("water,H2O+,High,2,5", "water is H2O, and not H2O+."),
    ("water,,High,cores,5", "“cores” isn't a number of cores."),
    ("argon,,High,2,5", "The new molecule “argon” needs a formula."),
    ("ozone,,Low,1,2,Finished", Refusal.has_result.message),
  ] {
    var lab = water_lab(100)
    _ = add_timings(edit lab, "ozone,O3,Low,1,1,Finished\n{row}") catch e {
      expect e == BadRow { row: 2, reason } and lab == water_lab(100)
      continue
    }

    panic("that row should have been refused")
  }
}

// With so few jobs to choose from, a log often has the same one twice.
data Logged { is_high: Bool, is_long: Bool, has_failed: Bool, is_pasted_after: Bool }

test "however often a growing log is pasted, each job in it is charged once" (log: List<Logged>) {
  var lab = water_lab(1000), sheet = "", burned = 0
  for i, job in log {
    (method, hours) = (if job.is_high { "High" } else { "Low" }, if job.is_long { 72 } else { 5 })
    sheet.add("water,,{method},2,{hours},{if job.has_failed { "Failed" } else { "" }}\n")
    if job.has_failed { burned += 2 * hours }
    if job.is_pasted_after {
      _ = add_timings(edit lab, sheet)
      expect lab.spent() == burned and lab.timings[2..].size == i + 1
    }
  }
}

test "a row that calls water H2O gives water its result" {
  var lab = water_lab(100)
  _ = add_timings(edit lab, "H2O,H2O,High,2,5,Finished")
  expect lab.has_result(calculation_of(lab, "water", "High")) and lab.molecules.size == 4
}

test "cobalt's result isn't given to carbon monoxide" {
  var lab = water_lab(100)
  add_molecule(edit lab, "CO", "CO")
  add_molecule(edit lab, "cobalt", "Co")
  _ = add_timings(edit lab, "Co,,High,2,5,Finished")
  expect lab.timings[2].run.calculation == calculation_of(lab, "cobalt", "High")
}

test "a row whose formula could be either of two isomers is refused" {
  var lab = water_lab(100)
  add_molecule(edit lab, "1-butene", "C4H8")
  add_molecule(edit lab, "2-butene", "C4H8")
  expect add_timings(edit lab, "C4H8,C4H8,High,2,5") fails BadRow {
    row: 1,
    reason: "“C4H8” could be more than one molecule, so use its name.",
  }
}

// Some are names and some are formulas, and some differ only in their capitals.
const words: [Str] = ["CO", "Co", "co", "HF", "Hf", "H2O", "h2o", "Water", "NH3", "Ice"]
const formulas: [Str] = ["CO", "Co", "HF", "Hf", "H2O"]

test "a word means the same molecule in a pasted row as in an equation" (known: List<(u8, u8)>) {
  var lab = water_lab(100)
  for (name, formula) in known {
    add_molecule(
      edit lab,
      words[Int(name) % words.size],
      formulas[Int(formula) % formulas.size],
    ) catch :name_taken {
      continue
    }
  }

  for word in words {
    var typed = copy lab, pasted = copy lab
    named = some(
      equation.read_reaction(edit typed, "{word} -> dimer").reactants[0].molecule
    ) catch _ {
      none
    }

    _ = (add_timings(edit pasted, "{word},,High,2,5").added) catch _ { 0 }

    // With no formula, a row can't add a molecule as an equation can.
    expect pasted.timings.get(2)?.run.calculation.molecule
      == if typed == lab { named } else { none }
  }
}

test "a bad row's number counts the blank rows above it" {
  var lab = water_lab(100)
  expect add_timings(
    edit lab,
    "\nMolecule,Formula,Method,Cores,Time\n\nwater,,High,2",
  ) fails BadRow { row: 4, reason: "It needs five or six columns." }
}

// Those of one kind have the same atoms and charge. The lab has water, of kind 1, already.
table Isomer | formula: Str | kind: Int {
  plain      | "H2O"        | 1
  reversed   | "OH2"        | 1
  cation     | "H2O+"       | 2
  peroxide   | "H2O2"       | 3
  bracketed  | "(OH)2"      | 3
}

test "each new molecule comes with the three oldest like it, and a count of the rest" (
  isomers: List<Isomer>,
) {
  var lab = water_lab(100), everyone: List<(Text, Int)> = [("water", 1)], sheet = ""
  for n, it in isomers {
    everyone.push(("conf {n}", it.kind))
    sheet.add("conf {n},{it.formula},Low,1,2\n")
  }

  listed = add_timings(edit lab, sheet).new_molecules
  expect listed.size == isomers.size
  for n, it in listed {
    others = everyone.filter(((name, kind)) => kind == isomers[n].kind and name != "conf {n}")
    expect it.alike == others[..min(others.size, 3)].map(other => other.0)
    expect it.more_alike == max(others.size - 3, 0)
  }
}

// # Rows whose timings have changed

fn rename(edit lab: Lab, was: Str, name: Str, formula: Str) {
  read = Formula.read(formula) else panic("that's a formula")
  _ = edits.save_molecule(edit lab, molecule_named(lab, was), name, read, agreed: lab.timings.size)
}

fn correct_last(edit lab: Lab, molecule: Str, method: Str, hours: Int) {
  last = copy lab.timings[lab.timings.size - 1]
  calculation = calculation_of(lab, molecule, method)
  edits.save_timing(edit lab, last.id, Run { ..last.run, calculation, seconds: hours * 3600 })
}

fn is_skipped(lab: Lab, rows: Str) -> Bool {
  var pasted = copy lab
  add_timings(edit pasted, rows).added == 0
}

test "a row is known as it was or is, under any of its names, but not as a mix that it never was" {
  var lab = water_lab(1000)
  _ = add_timings(edit lab, "iso,O3,High,2,5,Failed")
  correct_last(edit lab, "iso", "Low", 6)
  rename(edit lab, "iso", "isomer", "O4")
  edits.save_method(edit lab, method_named(lab, "High"), "Best", 2, 90)
  molecule = "{each("iso", "Iso", "isomer")},{each("", "O3", "OO2", "O4")}"
  for job in ["High,2,5", "best,2,5:00", "Low,2,6"] {
    expect is_skipped(lab, "{molecule},{job},TIMEOUT")
  }

  for row in ["isomer,,Best,2,6", "isomer,,Low,2,5", "water,,Low,2,6", "iso,O5,Low,2,6"] {
    expect not is_skipped(lab, "{row},Failed")
  }
}

test "a row is known after its timing is moved off a molecule and a method that are then deleted" {
  var lab = water_lab(1000)
  edits.save_method(edit lab, none, "Hihg", 2, 90)
  row = "watr,OH2,Hihg,2,5,Finished"
  _ = add_timings(edit lab, row)
  correct_last(edit lab, "water", "High", 5)
  edits.remove_molecule(edit lab, molecule_named(lab, "watr"))
  edits.remove_method(edit lab, method_named(lab, "Hihg"))
  expect is_skipped(lab, row)
}

test "a row that calls its molecule by its formula is known when that comes to mean another" {
  var lab = water_lab(1000)
  row = "H2O,H2O,High,2,5,Failed"
  if each(false, true) {
    add_timing(edit lab, "water", "High", 5, cores: 2, outcome: :failed)
  }

  _ = add_timings(edit lab, row)
  add_molecule(edit lab, each("H2O", "vesi"), "H2O")
  expect is_skipped(lab, row)
}

test "a row that goes by a formula is known though its own paste makes an isomer" {
  var lab = water_lab(1000)
  (row, isomer) = ("H2O,,High,2,5,Failed\n", "vesi,H2O,High,2,6,Failed\n")
  is_entered = each(false, true)
  if is_entered {
    add_timing(edit lab, "water", "High", 5, cores: 2, outcome: :failed)
  }

  // Below the isomer, a new row could mean either molecule.
  sheet = if is_entered { isomer + row } else { row + isomer }
  _ = add_timings(edit lab, sheet)
  expect lab.spent() == 22 and is_skipped(lab, sheet)
}

test "a row that goes by a formula is known after a respelling or a merge, even if never pasted" {
  var lab = water_lab(1000)
  add_molecule(edit lab, "vesi", "OH2")
  add_timing(edit lab, "vesi", "High", 5, outcome: :failed)
  if each(false, true) {
    rename(edit lab, "vesi", "vesi", "HOH")
  } else {
    merge.apply(edit lab, merge_of(lab, "vesi", "water"))
  }

  expect is_skipped(lab, "OH2,OH2,High,1,5,Failed")
}

test "an old name only stands for the timings that had it, and not for one that's deleted" {
  var lab = water_lab(1000)
  _ = add_timings(edit lab, "water,,High,2,5,Failed\nvesi,OH2,High,2,6,Failed")
  merge.apply(edit lab, merge_of(lab, "vesi", "water"))
  add_timing(edit lab, "water", "High", 7, cores: 2, outcome: :failed)
  expect [5, 6, 7].map(hours => is_skipped(lab, "vesi,OH2,High,2,{hours},Failed"))
    == [false, true, false]
  expect is_skipped(lab, "vesi,,High,2,7,Failed") fails BadRow { row: 1, .. }

  lab.remove_timing(lab.timings[3].id)
  expect not is_skipped(lab, "vesi,OH2,High,2,6,Failed")
}

test "a timing that could stand for either of two rows leaves the one that another can take" {
  var lab = water_lab(1000)
  (short, long) = ("water,,High,2,5,Failed\n", "water,,High,2,6,Failed\n")
  _ = add_timings(edit lab, short)
  correct_last(edit lab, "water", "High", 6)
  expect add_timings(edit lab, short + short).added == 1
  expect is_skipped(lab, short + long) and is_skipped(lab, long + short)

  // Of two rows that it could stand for, the lower is the new one.
  expect add_timings(edit lab, short + short + long).added == 1 and lab.spent() == 34
}

// # One growing sheet, whatever is changed between its pastes

// With so few of each, names are often reused or swapped, and jobs are often just alike. H2 is both
// a name and a formula.
const molecule_names: [Str] = ["alpha", "beta", "H2", "gamma"]
const method_names: [Str] = ["M", "N", "O"]
const spellings: [Str] = ["H2", "HH", "He"]

type Few = Int where 0 <= it <= 3
data Job { molecule: Few, method: Few, is_long: Bool, has_hung: Bool }

type Step =
  | log(Job, is_by_formula: Bool, has_formula: Bool)
  | log_new_molecule(Job, formula: Few)
  | correct(Few, Job)
  | delete(Few)
  | save_molecule(Few, name: Few, formula: Few)
  | merge(Few, into: Few)
  | rename_method(Few, name: Few)
  | remove_molecule(Few)
  | remove_method(Few)
  | update_row(Few)
  | reorder

// `timing` is the one that its row was added as.
data SheetRow { timing: Size, cells: List<Text> }
data NothingToPick {}

fn pick<T: Copy>(items: [T], at: Few) -> T {
  if items.is_empty() { fail NothingToPick {} }
  copy items[at % items.size]
}

fn Job.run(self, lab: Lab) -> Run {
  calculation = Calculation {
    molecule: pick(lab.molecules, @molecule).id,
    method: pick(lab.methods, @method).id,
  }

  outcome: Outcome = if @has_hung { :hung } else { :failed }
  Run { calculation, cores: 2, seconds: if @is_long { 72 * 3600 } else { 3600 }, outcome }
}

fn cells_of(lab: Lab, run: Run) -> List<Text> {
  molecule = lab.molecule(run.calculation.molecule)
  [
    molecule.name,
    molecule.formula.text,
    lab.method(run.calculation.method).name,
    "{run.cores}",
    wall_time.write(run.seconds),
    run.outcome.label,
  ]
}

fn text_of(sheet: [SheetRow]) -> Text { sheet.map(row => row.cells.join(",")).join("\n") }

// A new row at the end of the sheet does just what it would by itself in a lab with no timings.
fn log_job(edit lab: Lab, edit sheet: List<SheetRow>, cells: List<Text>) {
  var untimed = copy lab
  for timing in lab.timings { untimed.remove_timing(timing.id) }
  _ = add_timings(edit untimed, cells.join(",")) catch _ { return }

  before = lab.timings.map(it => it.run)
  sheet.push(SheetRow { timing: before.size, cells })
  _ = add_timings(edit lab, text_of(sheet)) catch bad { panic("{bad.reason}") }
  expect lab.timings.map(it => it.run) == before + [untimed.timings[0].run]
  expect lab.molecules == untimed.molecules
}

fn take_step(edit lab: Lab, edit sheet: List<SheetRow>, step: Step) {
  match step {
    :log(job, is_by_formula, has_formula) => {
      var cells = cells_of(lab, job.run(lab))
      if is_by_formula { cells[0] = copy cells[1] }
      if not has_formula { cells[1] = "" }
      log_job(edit lab, edit sheet, cells)
    }
    :log_new_molecule(job, formula) => {
      var cells = cells_of(lab, job.run(lab))
      (cells[0], cells[1]) = (molecule_names[job.molecule], spellings[formula % 3])
      log_job(edit lab, edit sheet, cells)
    }
    :correct(at, job) => edits.save_timing(edit lab, pick(lab.timings, at).id, job.run(lab))
    :delete(at) => {
      gone = pick(sheet, at).timing
      lab.remove_timing(lab.timings[gone].id)
      sheet.retain(row => row.timing != gone)
      for edit row in sheet {
        if row.timing > gone { row.timing -= 1 }
      }
    }
    :save_molecule(at, name, spelling) => {
      formula = Formula.read(spellings[spelling % 3]) else panic("that's a formula")
      id = lab.molecules.get(at)?.id
      _ = edits.save_molecule(edit lab, id, molecule_names[name], formula, agreed: lab.timings.size)
    }
    :merge(at, into) =>
      merge.apply(edit lab, Merge(lab, pick(lab.molecules, at), pick(lab.molecules, into)))
    :rename_method(at, name) =>
      edits.save_method(edit lab, lab.methods.get(at)?.id, method_names[name % 3], 3, 90)
    :remove_molecule(at) => edits.remove_molecule(edit lab, pick(lab.molecules, at).id)
    :remove_method(at) => edits.remove_method(edit lab, pick(lab.methods, at).id)
    :update_row(at) => {
      row = pick(sheet, at)
      sheet[at % sheet.size].cells = cells_of(lab, lab.timings[row.timing].run)
    }
    :reorder => sheet.reverse()
  }
}

test "a growing sheet charges each job once, whatever is corrected, renamed or merged meanwhile" (
  steps: [Step; 30],
) {
  var lab = empty_lab(), sheet = List<SheetRow>()
  add_molecule(edit lab, "alpha", "H2")
  add_molecule(edit lab, "beta", "HH")
  for name in ["M", "N"] { edits.save_method(edit lab, none, name, 3, 90) }
  for step in steps {
    take_step(edit lab, edit sheet, step) catch _ { continue }
    lab = lab_file.read(json.encode(lab))

    // Every calculation is running, so any row that's taken for a new one would end a job.
    var busy = copy lab
    for molecule in lab.molecules {
      for method in lab.methods { add_running(edit busy, molecule.name, method.name) }
    }

    receipt = add_timings(edit busy, text_of(sheet))
    expect receipt == Receipt { added: 0, skipped: sheet.size, ended: 0, new_molecules: [] }
    expect busy.spent() == lab.spent()
  }
}
