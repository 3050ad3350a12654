// Which of a sheet's rows the lab has already. A timing stands for its row as it is now, or as it
// was before any correction, under any names that its molecule and its method have had meanwhile.
import ./former_names { RowNames }
import ./lab { Calculation, Cores, Lab, Outcome, Seconds }
import ./pairing

pub data Figures { cores: Cores, seconds: Seconds, outcome: Outcome }

// The names are as the sheet has them, and the formula may be blank.
pub data Row { molecule: Text, formula: Text, method: Text, figures: Figures }

// A run that the timing at this position has or had.
data Candidate { at: Size, calculation: Calculation }

// Says of each row whether a timing stands for it. None is a row that can't be read. Each timing
// stands for one row, since a job can fail twice in just the same way.
pub fn find(lab: Lab, rows: [Row?]) -> List<Bool> {
  candidates = candidates_by_figures(lab)
  var kinds = List<Size>(), kind_of = Map<Row?, Size>(), choices = List<List<Size>>()
  for row in rows {
    kind = kind_of.get_or_insert(row, choices.size)
    kinds.push(kind)
    if kind < choices.size { continue }
    if row is some(it) and candidates.get(it.figures) is some(alike) {
      choices.push(timings_for(lab, it, alike))
    } else {
      choices.push([])
    }
  }

  pairing.pair(kinds, choices, lab.timings.size).is_paired
}

fn candidates_by_figures(lab: Lab) -> Map<Figures, List<Candidate>> {
  var found = Map<Figures, List<Candidate>>()
  for at, timing in lab.timings {
    for run in timing.past.runs + [timing.run] {
      figures = Figures { cores: run.cores, seconds: run.seconds, outcome: run.outcome }
      found.get_or_insert(figures, []).push(Candidate { at, calculation: run.calculation })
    }
  }

  found
}

fn timings_for(lab: Lab, row: Row, candidates: [Candidate]) -> List<Size> {
  written = RowNames(lab, row.molecule, row.formula, row.method)
  candidates
    .filter(it => written.could_mean(lab, it.calculation, lab.timings[it.at].past))
    .map(it => it.at)
}
