import random

// Each molecule costs 100 hours by the best method, 10 by the next and 1 by the last.
fn problem_of(needs: List<Need>, available: Int, strategy: Strategy = :evenly) -> Problem {
  row: List<Int?> = [100, 10, 1]
  Problem { costs: List.filled(4, row), needs, available, strategy }
}

fn need(molecules: List<Size>, lowest: Rank = 2, pin: Rank? = none) -> Need {
  Need { molecules, lowest, pin }
}

test "spare hours go round evenly, or to the top first" {
  needs: List<Need> = [need([0]), need([1]), need([2])]
  expect propose(problem_of(needs, 102)).ranks == [1, 1, 1]
  expect propose(problem_of(needs, 102, strategy: :top_first)).ranks == [0, 2, 2]
}

test "comparisons move up together when neither could afford to alone" {
  expect propose(problem_of([need([0, 1]), need([0, 1])], 200)).ranks == [0, 0]
  expect propose(problem_of([need([0, 1]), need([0, 1])], 199)).ranks == [1, 1]
}

test "a pin comes before the comparisons above it" {
  expect propose(problem_of([need([0]), need([1], pin: 0)], 100)).ranks == [none, 0]
}

test "a pin that can't be kept gets as near as it can, ahead of the rest" {
  expect propose(problem_of([need([0]), need([1], pin: 0)], 10)).ranks == [none, 1]
}

test "of two pins that can't be kept, the higher gets a place first, though it costs more" {
  needs: List<Need> = [need([0], lowest: 1, pin: 0), need([1], pin: 0)]
  expect propose(problem_of(needs, 10)).ranks == [1, none]
}

test "a comparison that doesn't fit is passed over for one that does" {
  expect propose(problem_of([need([0], lowest: 0), need([1])], 99)).ranks == [none, 1]
}

test "a search that runs out of steps says so, and still places what plainly fits" {
  tight = problem_of([need([0, 1]), need([0, 1])], 21)
  expect propose(tight) == Proposal { ranks: [1, 1], is_exact: true }
  expect propose(tight, steps_per_wish: -9) == Proposal { ranks: [2, 2], is_exact: false }
}

// # A slow model, which tries every plan and keeps the one that scores best

fn cost_of(problem: Problem, ranks: Ranks) -> Int? {
  var jobs = Set<(Size, Rank)>()
  for i, it in problem.needs {
    rank = ranks[i] else continue
    if rank > it.lowest { return none }
    for molecule in it.molecules { jobs.add((molecule, rank)) }
  }

  var total = 0
  for (molecule, rank) in jobs { total += try problem.costs[molecule][rank] }
  total
}

// Scores are compared as words are, so an earlier answer outweighs all the later ones.
fn score(problem: Problem, ranks: Ranks) -> List<Bool> {
  got = ranks.map(rank => rank else 3)
  needs = problem.needs
  var answers = List<Bool>()
  for i, it in needs { answers.push(it.pin is some(pin) and got[i] <= pin) }
  for i, it in needs { answers.push(it.pin is not none and got[i] < 3) }
  for i, it in needs { answers.push(it.pin == 0 and it.lowest == 2 and got[i] <= 1) }
  for i in 0..needs.size { answers.push(got[i] < 3) }
  if problem.strategy == :evenly {
    answers + got.map(rank => rank <= 1) + got.map(rank => rank == 0)
  } else {
    answers + got.flat_map(rank => [rank <= 1, rank == 0])
  }
}

fn best_of_all(problem: Problem) -> Ranks {
  options: Ranks = [0, 1, 2, none]
  count = problem.needs.size
  List
      .filled_by(4.pow(count), n => List.filled_by(count, i => options[n / 4.pow(i) % 4]))
      .filter(ranks => cost_of(problem, ranks) is some(cost) and cost <= max(problem.available, 0))
      .max_by(ranks => score(problem, ranks))
    else panic("dropping everything costs nothing")
}

fn random_problem(seed: u64) -> Problem {
  var rng = random.new(seed)
  costs: List<List<Int?>> = List.filled_by(5, _ => List.filled_by(3, rank => match rng.below(10) {
    0 => none
    1 => some(0)
    else => some(1 + rng.below(30 - 10 * rank))
  }))

  needs = List.filled_by(rng.below(5), _ => Need {
    molecules: List.filled_by(5, i => Size(i)).filter(_ => rng.below(2) == 0),
    lowest: rng.below(3),
    pin: if rng.below(3) == 0 { rng.below(3) } else { none },
  })

  Problem { costs, needs, available: rng.below(130) - 5, strategy: Strategy.all[rng.below(2)] }
}

test "the search finds the plan that trying every plan would" (seed: u32) {
  for offset in 0..10 {
    problem = random_problem(u64(seed) * 10 + u64(offset))
    expect propose(problem) == Proposal { ranks: best_of_all(problem), is_exact: true }
  }
}
