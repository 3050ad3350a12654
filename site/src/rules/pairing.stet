// Pairs a sheet's rows with the lab's timings. A timing that has been changed could stand for
// several different rows, but only ever stands for one, so it matters which it's given.
//
// Rows that are just alike are of one kind. `choices` has the timings that could stand for each
// kind.

// `stands_for` has the kind of row that each timing was given, and `is_paired` says of each row
// whether it has a timing.
pub data Pairing { stands_for: List<Size?>, is_paired: List<Bool> }

// Each timing is given a kind of row that it could stand for, or none.
spec fn is_allowed(stands_for: [Size?], choices: [List<Size>]) -> Bool {
  every timing, given in stands_for {
    if given is some(kind) { kind < choices.size and choices[kind].has(timing) }
  }
}

// How many timings have been given to a group of kinds. A group may have just one.
spec fn given_to(stands_for: [Size?], group: Set<Size>) -> Int {
  stands_for.count(it => it is some(kind) and group.has(kind))
}

// Each of these timings has been given to a kind in the group.
spec fn is_used_up(timings: [Size], stands_for: [Size?], group: Set<Size>) -> Bool {
  every timing in timings { stands_for[timing] is some(kind) and group.has(kind) }
}

// There's a timing of its own for each row.
spec fn is_full(stands_for: [Size?], kinds: [Size], choices: [List<Size>]) -> Bool {
  is_allowed(stands_for, choices) and every group: Set<Size> {
    given_to(stands_for, group) >= kinds.count(it => group.has(it))
  }
}

// The rows have their turns from the top, since a sheet grows at its end.
pub fn pair(kinds: [Size], choices: [List<Size>], timings: Size) -> Pairing {
  require every kind in kinds { kind < choices.size }
  require every list in choices {
    every timing in list { timing < timings }
  }

  claim result.stands_for.size == timings and result.is_paired.size == kinds.size

  // No new job goes uncharged: each row that's paired has a timing of its own.
  claim is_allowed(result.stands_for, choices)
  claim every group: Set<Size> {
    given_to(result.stands_for, group)
      == range_list(0, kinds.size).count(i => result.is_paired[i] and group.has(kinds[i]))
  }

  // No job is charged again: if there's any way to give every row a timing, every row is paired.
  claim every way: List<Size?> {
    if way.size == timings and is_full(way, kinds, choices) { result.is_paired.all(it => it) }
  }

  var stands_for = List.filled<Size?>(timings, none), is_paired = List<Bool>()
  for at, kind in kinds {
    invariant stands_for.size == timings
      and is_paired.size == at
      and is_allowed(stands_for, choices)

    invariant every group: Set<Size> {
      if is_paired.all(it => it) {
        given_to(stands_for, group) == kinds[..at].count(it => group.has(it))
      }
    }

    var tried = Set<Size>()
    is_found = find_timing(kind, choices, edit stands_for, edit tried)

    // If none was found, no way could give the kinds that were tried more timings than they have.
    prove every way: List<Size?> {
      if not is_found and way.size == timings and is_allowed(way, choices) {
        given_to(way, tried) <= given_to(stands_for, tried)
      }
    }

    // They have more rows than that, so no way gives every row a timing.
    prove if not is_found and is_paired.all(it => it) {
      given_to(stands_for, tried) < kinds.count(it => tried.has(it))
    }

    is_paired.push(is_found)
  }

  Pairing { stands_for, is_paired }
}

// Gives a row of this kind a free timing, or else one whose row can be given another.
fn find_timing(
  kind: Size,
  choices: [List<Size>],
  edit stands_for: List<Size?>,
  edit tried: Set<Size>,
) -> Bool {
  proved require kind < choices.size and is_allowed(stands_for, choices)
  proved require every list in choices {
    every timing in list { timing < stands_for.size }
  }

  proved require not tried.has(kind)
  claim stands_for.size == old stands_for.size and is_allowed(stands_for, choices)
  claim tried.has(kind) and every it in old tried { tried.has(it) }
  claim every group: Set<Size> {
    given_to(stands_for, group) == given_to(old stands_for, group) + Int(result and group.has(kind))
  }

  // A timing isn't taken from a kind that's being tried.
  claim every timing, given in old stands_for {
    if given is some(it) and (it == kind or (old tried).has(it)) { stands_for[timing] == given }
  }

  // If there's none to be had, the kinds that were tried have all of their timings already.
  claim if not result {
    stands_for == old stands_for and every it in tried {
      (old tried).has(it) or (it < choices.size and is_used_up(choices[it], stands_for, tried))
    }
  }

  tried.add(kind)
  if choices[kind].first_where(timing => stands_for[timing] is none) is some(free) {
    stands_for[free] = kind
    return true
  }

  for at, timing in choices[kind] {
    invariant stands_for == old stands_for
    invariant tried.has(kind) and every it in old tried { tried.has(it) }
    invariant is_used_up(choices[kind][..at], stands_for, tried)
    invariant every it in tried {
      it == kind
        or (old tried).has(it)
        or (it < choices.size and is_used_up(choices[it], stands_for, tried))
    }

    if stands_for[timing] is some(other)
        and not tried.has(other)
        and find_timing(other, choices, edit stands_for, edit tried) {
      stands_for[timing] = kind
      return true
    }
  }

  false
}
