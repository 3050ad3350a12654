// Which of a sheet's rows the lab has already. A timing stands for its row as it is now, or as it
// was before any correction, under any names that its molecule and its method have had meanwhile.
import ./formula { Formula }
import ./lab { Calculation, Cores, Lab, MoleculeId, Outcome, Past, Seconds }
import ./names { is_same_name }
import ./pairing

pub data Figures { cores: Cores, seconds: Seconds, outcome: Outcome }

// The names are as the sheet has them, and the formula may be blank.
pub data Row { molecule: Text, formula: Text, method: Text, figures: Figures }

// A run that the timing at this position has or had.
data Candidate { at: Size, calculation: Calculation }

// Says of each row whether a timing stands for it. None is a row that can't be read. Each timing
// stands for one row, since a job can fail twice in just the same way.
pub fn find(lab: Lab, rows: [Row?]) -> List<Bool> {
  candidates = candidates_by_figures(lab)
  var kinds = List<Size>(), kind_of = Map<Row?, Size>(), choices = List<List<Size>>()
  for row in rows {
    kind = kind_of.get_or_insert(row, choices.size)
    kinds.push(kind)
    if kind < choices.size { continue }
    if row is some(it) and candidates.get(it.figures) is some(alike) {
      choices.push(timings_for(lab, it, alike))
    } else {
      choices.push([])
    }
  }

  pairing.pair(kinds, choices, lab.timings.size).is_paired
}

fn candidates_by_figures(lab: Lab) -> Map<Figures, List<Candidate>> {
  var found = Map<Figures, List<Candidate>>()
  for at, timing in lab.timings {
    for run in timing.past.runs + [timing.run] {
      figures = Figures { cores: run.cores, seconds: run.seconds, outcome: run.outcome }
      found.get_or_insert(figures, []).push(Candidate { at, calculation: run.calculation })
    }
  }

  found
}

fn timings_for(lab: Lab, row: Row, candidates: [Candidate]) -> List<Size> {
  molecule_now = names.molecule_called(lab, row.molecule)
  method_now = names.method_called(lab, row.method)
  (name_as_formula, formula) = (Formula.read(row.molecule), Formula.read(row.formula))

  matches = candidates.filter(candidate => {
    (molecule, method) = (candidate.calculation.molecule, candidate.calculation.method)
    past = lab.timings[candidate.at].past
    (molecule == molecule_now
        or past.molecules.any(
          it => it.id == molecule and is_name(row.molecule, name_as_formula, it.name)
        ))
      and (method == method_now
        or past.methods.any(it => it.id == method and is_same_name(it.name, row.method)))
      and (row.formula.is_empty() or (formula is some(it) and has_had(lab, past, molecule, it)))
  })

  matches.map(it => it.at)
}

// As in an equation, the capitals only count in a word that's a formula, so that Co isn't CO.
fn is_name(word: Str, as_formula: Formula?, name: Str) -> Bool {
  if as_formula is some(it) { name == word or name == it.text } else { is_same_name(name, word) }
}

// A name may since have gone to a molecule with other atoms, whose rows are other jobs.
fn has_had(lab: Lab, past: Past, id: MoleculeId, formula: Formula) -> Bool {
  past.molecules.any(
    it => it.id == id and Formula.read(it.formula) is some(was) and was.has_same_makeup(formula)
  ) or lab.molecules.any(it => it.id == id and it.formula.has_same_makeup(formula))
}
