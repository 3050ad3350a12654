// Pairs a sheet's rows with the lab's timings. A timing that has been changed could stand for
// several different rows, but only ever stands for one, so it matters which it's given.
//
// Rows that are just alike are of one kind. `choices` has the timings that could stand for each
// kind.

// `stands_for` has the kind of row that each timing was given, and `is_paired` says of each row
// whether it has a timing.
pub data Pairing { stands_for: List<Size?>, is_paired: List<Bool> }

// The rows have their turns from the top, since a sheet grows at its end.
pub fn pair(kinds: [Size], choices: [List<Size>], timings: Size) -> Pairing {
  var stands_for = List.filled<Size?>(timings, none), is_paired = List<Bool>()
  for kind in kinds {
    var tried = Set<Size>()
    is_paired.push(find_timing(kind, choices, edit stands_for, edit tried))
  }

  Pairing { stands_for, is_paired }
}

// Gives a row of this kind a free timing, or else one whose row can be given another.
fn find_timing(
  kind: Size,
  choices: [List<Size>],
  edit stands_for: List<Size?>,
  edit tried: Set<Size>,
) -> Bool {
  tried.add(kind)
  if choices[kind].first_where(timing => stands_for[timing] is none) is some(free) {
    stands_for[free] = kind
    return true
  }

  for timing in choices[kind] {
    if stands_for[timing] is some(other)
        and not tried.has(other)
        and find_timing(other, choices, edit stands_for, edit tried) {
      stands_for[timing] = kind
      return true
    }
  }

  false
}
