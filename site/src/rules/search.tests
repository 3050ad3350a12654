import random
import ./helpers { no_steps }

// Each molecule costs 100 hours by the best method, 10 by the next and 1 by the last.
fn problem_of(needs: List<Need>, available: Int, strategy: Strategy = :evenly) -> Problem {
  row: List<Int?> = [100, 10, 1]
  Problem { costs: List.filled(4, row), needs, available, strategy }
}

fn need(molecules: List<Size>, lowest: Rank = 2, pin: Rank? = none) -> Need {
  Need { molecules, lowest, pin }
}

test "spare hours go round evenly, or to the top first" {
  needs: List<Need> = [need([0]), need([1]), need([2])]
  expect propose(problem_of(needs, 102)).ranks == [1, 1, 1]
  expect propose(problem_of(needs, 102, strategy: :top_first)).ranks == [0, 2, 2]
}

test "comparisons move up together when neither could afford to alone" {
  expect propose(problem_of([need([0, 1]), need([0, 1])], 200)).ranks == [0, 0]
  expect propose(problem_of([need([0, 1]), need([0, 1])], 199)).ranks == [1, 1]
}

test "a pin comes before the comparisons above it" {
  expect propose(problem_of([need([0]), need([1], pin: 0)], 100)).ranks == [none, 0]
}

test "a pin that can't be kept gets as near as it can, ahead of the rest" {
  expect propose(problem_of([need([0]), need([1], pin: 0)], 10)).ranks == [none, 1]
}

test "of two pins that can't be kept, the higher gets a place first, though it costs more" {
  needs: List<Need> = [need([0], lowest: 1, pin: 0), need([1], pin: 0)]
  expect propose(problem_of(needs, 10)).ranks == [1, none]
}

// The first pin could have the second method, but only by leaving the other at the fourth.
test "pins that can't be kept go up evenly, however the spare hours are spent" (
  strategy: Strategy,
) {
  row: List<Int?> = [1000, 100, 10, 1]
  needs: List<Need> = [need([0], lowest: 3, pin: 0), need([1], lowest: 3, pin: 0)]
  tight = Problem { costs: [row, row], needs, available: 101, strategy }
  expect propose(tight).ranks == [2, 2]
  expect propose(Problem { ..tight, available: 110 }).ranks == [1, 2]
}

test "a comparison that doesn't fit is passed over for one that does" {
  expect propose(problem_of([need([0], lowest: 0), need([1])], 99)).ranks == [none, 1]
}

test "a search that runs out of steps says so, and still places what plainly fits" {
  tight = problem_of([need([0, 1]), need([0, 1])], 21)
  expect propose(tight) == Proposal { ranks: [1, 1], is_exact: true }
  expect propose(tight, steps_per_wish: no_steps) == Proposal { ranks: [2, 2], is_exact: false }
}

// # A slow model, which tries every plan and keeps the one that scores best

fn cost_of(problem: Problem, ranks: Ranks) -> Int? {
  var jobs = Set<(Size, Rank)>()
  for i, it in problem.needs {
    rank = ranks[i] else continue
    if rank > it.lowest { return none }
    for molecule in it.molecules { jobs.add((molecule, rank)) }
  }

  var total = 0
  for (molecule, rank) in jobs { total += try problem.costs[molecule][rank] }
  total
}

// Scores are compared as words are, so an earlier answer outweighs all the later ones.
fn score(problem: Problem, ranks: Ranks) -> List<Bool> {
  methods = problem.costs[0].size
  got = ranks.map(rank => rank else methods)
  needs = problem.needs
  var answers = List<Bool>()
  for i, it in needs { answers.push(it.pin is some(pin) and got[i] <= pin) }
  for level in reverse 0..methods {
    for i, it in needs {
      answers.push(it.pin is some(pin) and got[i] <= max(level, pin))
    }
  }

  for rank in got { answers.push(rank < methods) }
  if problem.strategy == :evenly {
    for level in reverse 0..methods { answers.append(got.map(rank => rank <= level)) }
  } else {
    for rank in got {
      for level in reverse 0..methods { answers.push(rank <= level) }
    }
  }

  answers
}

fn every_plan(needs: [Need]) -> List<Ranks> {
  last = needs.last() else return [[]]
  var plans = List<Ranks>()
  for start in every_plan(needs[..needs.size - 1]) {
    plans.push(start + [none])
    for rank in 0..=last.lowest { plans.push(start + [some(rank)]) }
  }

  plans
}

fn best_of_all(problem: Problem) -> Ranks {
  every_plan(problem.needs)
      .filter(ranks => cost_of(problem, ranks) is some(cost) and cost <= max(problem.available, 0))
      .max_by(ranks => score(problem, ranks))
    else panic("dropping everything costs nothing")
}

// A better method usually costs more, but not always.
fn random_problem(seed: u64, methods: Size) -> Problem {
  var rng = random.new(seed)
  costs: List<List<Int?>> = List.filled_by(5, _ => {
    List.filled_by(methods, rank => match rng.below(10) {
      0 => none
      1 => some(0)
      else => some(1 + rng.below(10 * (methods - rank)))
    })
  })

  needs = List.filled_by(rng.below(5), _ => Need {
    molecules: List.filled_by(5, i => Size(i)).filter(_ => rng.below(2) == 0),
    lowest: rng.below(methods),
    pin: if rng.below(3) == 0 { rng.below(methods) } else { none },
  })

  available = rng.below(40 * methods + 10) - 5
  Problem { costs, needs, available, strategy: Strategy.all[rng.below(2)] }
}

test "the search finds the plan that trying every plan would" (seed: u32) {
  for methods in 1..=6 {
    for offset in 0..10 {
      problem = random_problem(u64(seed) * 10 + u64(offset), methods)
      expect propose(problem) == Proposal { ranks: best_of_all(problem), is_exact: true }
    }
  }
}

// Unmet pins seldom compete by chance. Here most pins are at the best method, which can't be run.
test "the search finds the plan that trying every plan would, when several pins can't be kept" (
  seed: u32,
) {
  for methods in 4..=6 {
    var problem = random_problem(seed, methods)
    for edit row in problem.costs { row[0] = none }
    for i, edit it in problem.needs { (it.lowest, it.pin) = (methods - 1, some(i / 3)) }
    expect propose(problem) == Proposal { ranks: best_of_all(problem), is_exact: true }
  }
}

// # When the search gives up

// Thirty pinned comparisons share thirty molecules, which is too many for the search to be sure of.
fn tangled_problem(seed: u64, available: Int) -> Problem {
  var rng = random.new(seed)
  costs: List<List<Int?>> = List.filled_by(30, _ => {
    size = 1 + rng.below(100)
    List.filled_by(5, rank => some(size * (5 - rank).pow(2)))
  })

  needs = List.filled_by(30, _ => Need {
    molecules: Set.of(List.filled_by(4, _ => Size(rng.below(30)))).keys(),
    lowest: 2 + rng.below(3),
    pin: rng.below(4),
  })

  Problem { costs, needs, available, strategy: :evenly }
}

// Whether one comparison could have this rank while the others keep theirs.
fn fits_beside(problem: Problem, ranks: Ranks, need: Size, rank: Rank) -> Bool {
  var moved = copy ranks
  moved[need] = rank
  cost_of(problem, moved) is some(cost) and cost <= max(problem.available, 0)
}

test "a pin isn't left unmet when it fits beside the plan" {
  problem = tangled_problem(101, 36_000)
  proposal = propose(problem)
  expect not proposal.is_exact
  for i, it in problem.needs {
    expect it.pin is some(pin) and proposal.ranks[i] is some(rank) and rank <= pin
  }
}

test "however soon the search gives up, the plan fits, and no comparison could go up by itself" (
  seed: u32,
  strategy: Strategy,
) {
  var tangled = tangled_problem(seed, Int(seed % 40) * 1000)
  tangled.strategy = strategy
  for problem in [random_problem(seed, 4), tangled] {
    for steps in [no_steps, 5] {
      ranks = propose(problem, steps_per_wish: steps).ranks
      expect cost_of(problem, ranks) is some(cost) and cost <= max(problem.available, 0)
      for i, it in problem.needs {
        for better in 0..(ranks[i] else it.lowest + 1) {
          expect not fits_beside(problem, ranks, i, better)
        }
      }
    }
  }
}
