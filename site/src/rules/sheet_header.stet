// A sheet's columns are read by their positions, so a header has to agree with those.
import ./names { is_same_name }

// What each column may be headed, with its usual heading first. The last may be left out.
const columns: List<List<Text>> = [
  ["Molecule", "Name"],
  ["Formula"],
  ["Method"],
  ["Cores"],
  ["Wall time", "Time", "Hours"],
  ["Outcome", "State"],
]

const advice = "The order is Molecule, Formula, Method, Cores, Wall time and perhaps Outcome, and times are in hours."

// Whether a first row that isn't a job was meant as a header. One in another language has none of
// these headings, but is all words.
pub fn is_header(cells: [Text]) -> Bool {
  cells.any(cell => columns.any(headings => is_among(cell, headings)))
    or (cells.size >= 5 and cells[..5].all(is_words))
}

// Names the first heading that's wrong or missing. A spreadsheet may add blank ones at the end.
pub fn problem(cells: [Text]) -> Text? {
  for at in 0..max(cells.size, columns.size) {
    (heading, allowed) = (cells.get(at) else "", columns.get(at) else [])
    if heading.is_empty() {
      if at < columns.size - 1 {
        return "“{allowed[0]}” is missing from column {at + 1}. {advice}"
      }
    } else if not is_among(heading, allowed) {
      return "“{heading}” is the wrong heading for column {at + 1}. {advice}"
    }
  }

  none
}

fn is_among(cell: Str, headings: [Text]) -> Bool { headings.any(it => is_same_name(it, cell)) }

fn is_words(cell: Text) -> Bool {
  not cell.is_empty() and not cell.bytes.any(c => c.is_digit())
}
