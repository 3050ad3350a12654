// Timings that are pasted from a spreadsheet or a script, with a row for each job.
import csv
import unicode
import ./edits
import ./equation
import ./former_names
import ./formula { Formula, Makeup }
import ./known_rows { Figures, Row }
import ./lab { Calculation, Cores, Lab, Molecule, MoleculeId, Outcome, Run }
import ./names { is_same_name }
import ./refusal { Refusal }
import ./sheet_header
import ./wall_time

pub data BadRow { row: Int, reason: Text }
data Unreadable { reason: Text }

// A row with the number that a spreadsheet shows beside it.
data Numbered { row: Int, cells: List<Text> }

// A row's cells, by their columns. The formula and the outcome may be blank.
data Columns { molecule: Str, formula: Str, method: Str, cores: Str, time: Str, outcome: Str }

fn Columns.of(cells: [Text]) -> Columns? {
  if cells.size > 6 { return none }
  [molecule, formula, method, cores, time, ..] = cells else return none
  Columns { molecule, formula, method, cores, time, outcome: cells.get(5) else "" }
}

// What a row comes to. It has no run if it's skipped. `by_formula` is its molecule, if it calls
// that by a formula and not by a name.
data Pasted { row: Int, run: Run?, by_formula: MoleculeId? }

// What a paste did. A row is skipped if the lab has its job already. `ended` counts running jobs.
pub data Receipt { added: Int, skipped: Int, ended: Int, new_molecules: List<NewMolecule> }

// `alike` names the three oldest of the other molecules that have its atoms and charge, which it
// may be a slip for. `more_alike` counts the rest.
pub data NewMolecule { molecule: Molecule, alike: List<Text>, more_alike: Int }

// New molecules are added too. Nothing is added if any row is bad.
pub fn add_timings(edit lab: Lab, text: Str) -> Receipt {
  claim if fails { identical(lab, old lab) }
  claim lab.timings.size >= old lab.timings.size
  claim every i, was in old lab.timings {
    lab.timings[i].id == was.id and lab.timings[i].run == was.run
  }

  // The receipt counts the new timings, and no molecule is made without being listed in it.
  claim if succeeds { result.added == lab.timings.size - old lab.timings.size }
  claim if succeeds {
    lab.molecules == old lab.molecules + result.new_molecules.map(it => it.molecule)
  }

  // However many are alike, the receipt only grows in step with the sheet.
  claim if succeeds {
    every it in result.new_molecules { it.alike.size <= 3 }
  }

  rows = job_rows(text)
  is_known = known_rows.find(lab, rows.map(it => row_of(it.cells)))
  var changed = copy lab, pasted = List<Pasted>()
  for i, it in rows {
    pasted.push(if is_known[i] { read_skipped(lab, it) } else { read_new(edit changed, it) })
  }

  add_new(edit changed, pasted)
  former_names.keep_formulas(edit changed, Set.of(pasted.filter_map(it => it.by_formula)))

  added = changed.timings.size - lab.timings.size
  ended = lab.running.size - changed.running.size
  new_molecules = describe_new(changed.molecules, lab.molecules.size)
  lab = changed
  Receipt { added, skipped: rows.size - added, ended, new_molecules }
}

// The molecules are in the order in which they were made, and those from `first_new` on are new.
fn describe_new(molecules: [Molecule], first_new: Size) -> List<NewMolecule> {
  claim result.map(it => it.molecule) == molecules[first_new..]
  claim every it in result { it.alike.size <= 3 }

  var groups = Map<Makeup, List<Size>>()
  for at, it in molecules { groups.get_or_insert(it.formula.makeup, []).push(at) }
  molecules[first_new..].map(molecule => {
    group = groups.get(molecule.formula.makeup) else panic("each molecule is in a group")
    oldest = group[..min(group.size, 4)].filter(at => molecules[at].id != molecule.id)
    alike = oldest[..min(oldest.size, 3)].map(at => molecules[at].name)
    NewMolecule { molecule, alike, more_alike: group.size - 1 - alike.size }
  })
}

fn add_new(edit lab: Lab, rows: [Pasted]) {
  claim (old lab.timings).is_prefix_of(lab.timings) and lab.molecules == old lab.molecules

  // Each row that the lab lacks is charged once.
  claim if succeeds {
    lab.timings.map(it => it.run)
      == (old lab.timings).map(it => it.run) + rows.filter_map(it => it.run)
  }

  for pasted in rows {
    run = pasted.run else continue
    edits.save_timing(edit lab, none, run) catch refusal {
      fail BadRow { row: pasted.row, reason: refusal.message }
    }
  }
}

// A skipped row was matched before the paste made any molecules, so it's read in that lab.
fn read_skipped(before: Lab, numbered: Numbered) -> Pasted {
  columns = Columns.of(numbered.cells) else panic("only a row that can be read is skipped")
  by_formula = names.molecule_by_formula(before, columns.molecule)
  Pasted { row: numbered.row, run: none, by_formula }
}

// A new row can name the molecules that the rows above it have made, and can make its own.
fn read_new(edit lab: Lab, numbered: Numbered) -> Pasted {
  claim lab.timings == old lab.timings and (old lab.molecules).is_prefix_of(lab.molecules)
  claim if succeeds { result.run is not none }

  columns = Columns.of(numbered.cells)
    else fail BadRow { row: numbered.row, reason: "It needs five or six columns." }
  run = read_run(edit lab, columns) catch e {
    reason = match e {
      Unreadable(it) => it.reason
      Refusal(it) => Text(it.message)
      equation.Mistake(it) => it.message()
    }

    fail BadRow { row: numbered.row, reason }
  }

  Pasted { row: numbered.row, run, by_formula: names.molecule_by_formula(lab, columns.molecule) }
}

// The rows that aren't blank or a header.
fn job_rows(text: Str) -> List<Numbered> {
  rows = split_rows(text).filter(it => not it.cells.all(cell => cell.is_empty()))
  first = rows.first() else return []
  if row_of(first.cells) is not none or not sheet_header.is_header(first.cells) { return rows }
  if sheet_header.problem(first.cells) is some(reason) { fail BadRow { row: first.row, reason } }
  rows[1..]
}

fn split_rows(text: Str) -> List<Numbered> {
  var reader = csv.reader(text, separator_of(text)), rows = List<Numbered>()
  {
    while reader.next() {
      cells = reader.row.map(cell => Text(unicode.trim(cell)))
      rows.push(Numbered { row: reader.row_number, cells })
    }
  } catch e {
    fail BadRow { row: e.line, reason: "Its quotation marks or its line break can't be read." }
  }

  rows
}

// A row has five columns or more. csv's guess expects a header, so by itself it can take decimal
// commas for separators when the first row is shorter than the others.
fn separator_of(text: Str) -> csv.Separator {
  first_row = text.lines().first_where(line => not line.is_blank()) else ""
  usual: List<csv.Separator> = ['\t', ';', '|', ',']
  usual.first_where(it => first_row.bytes.count(byte => byte == it) >= 4)
    else csv.guess_separator(text)
}

fn read_run(edit lab: Lab, columns: Columns) -> Run {
  claim lab.timings == old lab.timings and (old lab.molecules).is_prefix_of(lab.molecules)

  method = names.method_called(lab, columns.method)
    else fail Unreadable { reason: "There's no method called “{columns.method}”." }
  Figures { cores, seconds, outcome } = read_figures(columns)
  molecule = find_or_add(edit lab, columns.molecule, columns.formula)
  Run { calculation: Calculation { molecule, method }, cores, seconds, outcome }
}

// A row that can't be read matches no timing, so it's refused when it's read as a new one.
fn row_of(cells: [Text]) -> Row? {
  columns = try Columns.of(cells)
  figures = read_figures(columns) catch _ { return none }
  Row { molecule: columns.molecule, formula: columns.formula, method: columns.method, figures }
}

fn read_figures(columns: Columns) -> Figures {
  cores = Cores.of(columns.cores.to_int() else 0)
    else fail Unreadable { reason: "“{columns.cores}” isn't a number of cores." }
  seconds = wall_time.read(columns.time) else fail Unreadable { reason: wall_time.expected }
  Figures { cores, seconds, outcome: read_outcome(columns.outcome) }
}

fn read_outcome(cell: Str) -> Outcome {
  if cell.is_empty() { return :benchmark }

  // These two are Slurm's words.
  if is_same_name(cell, "COMPLETED") { return :finished }
  if is_same_name(cell, "TIMEOUT") { return :failed }

  Outcome.all.first_where(it => is_same_name(it.label, cell))
    else fail Unreadable { reason: "“{cell}” isn't an outcome." }
}

// The formula may be left blank for a molecule that the lab has.
fn find_or_add(edit lab: Lab, name: Str, typed_formula: Str) -> MoleculeId {
  formula = Formula.read(typed_formula)
  if equation.find_molecule(lab, name) is some(id) {
    known = lab.molecule(id)
    is_same = formula is some(it) and it.makeup == known.formula.makeup
    if is_same or typed_formula.is_empty() { return known.id }
    fail Unreadable { reason: "{known.name} is {known.formula.text}, and not {typed_formula}." }
  }

  new_formula = formula
    else fail Unreadable { reason: "The new molecule “{name}” needs a formula." }
  edits.save_molecule(edit lab, none, name, new_formula)
}
