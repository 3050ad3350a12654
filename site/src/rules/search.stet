// Chooses a method for each comparison. It only proposes: plan.stet holds the answer to the rules.
//
// The search goes through a list of wishes, such as "the third comparison by MP2 or better", in
// order of importance. It grants each one that can be afforded together with those granted so far.
// That may mean moving other comparisons up too, since one method for all of them shares more jobs.
import ./lab { Strategy }

// A method's place in the ranking, where 0 is the most accurate.
pub type Rank = Size

// A comparison, with its molecules as rows of the table of costs.
pub data Need { molecules: List<Size>, lowest: Rank, pin: Rank? = none }

// `costs[molecule][rank]` is 0 if the job is done or running, and none if it can't be run.
pub data Problem { costs: List<List<Int?>>, needs: List<Need>, available: Int, strategy: Strategy }

// There's a rank for each comparison, or none for one that's dropped.
pub type Ranks = List<Rank?>

// If it isn't `is_exact`, the search gave up on some wish that it might have granted.
pub data Proposal { ranks: Ranks, is_exact: Bool }

data Wish { need: Size, rank: Rank }

// The problem is NP-hard, so each wish gets a limited number of steps, and the page stays quick.
pub const usual_steps = 400

pub fn propose(problem: Problem, steps_per_wish: Int = usual_steps) -> Proposal {
  var granted: Ranks = problem.needs.map(_ => none)
  var proposal = Proposal { ranks: copy granted, is_exact: true }
  var refused: Ranks = copy granted
  var given_up = List<Wish>()
  for wish in wishes(problem) {
    if granted[wish.need] is some(rank) and rank <= wish.rank { continue }
    if refused[wish.need] is some(rank) and rank >= wish.rank { continue }
    if given_up.any(it => it.need == wish.need and it.rank >= wish.rank) {
      given_up.push(wish)
      continue
    }

    var wanted = copy granted
    wanted[wish.need] = wish.rank
    if moved_alone(problem, proposal.ranks, wish) is some(ranks) {
      (granted, proposal.ranks) = (wanted, ranks)
    } else {
      var search = Search(problem, wanted, steps_per_wish)
      if search.complete(0) {
        (granted, proposal.ranks) = (wanted, search.ranks)
      } else if search.steps_left < 0 {
        proposal.is_exact = false
        given_up.push(wish)
        continue
      } else {
        refused[wish.need] = wish.rank
        continue
      }
    }

    // The plan has changed, and may now have the jobs for a wish that was given up on.
    while first_that_fits(problem, proposal.ranks, given_up) is some((late, ranks)) {
      (granted[late.need], proposal.ranks) = (late.rank, ranks)
      given_up.retain(it => it.need != late.need or it.rank < late.rank)
    }
  }

  proposal
}

fn first_that_fits(problem: Problem, ranks: Ranks, waiting: [Wish]) -> (Wish, Ranks)? {
  for wish in waiting {
    if moved_alone(problem, ranks, wish) is some(moved) { return (wish, moved) }
  }

  none
}

// Most wishes can be granted without moving any other comparison. Trying that first means that a
// search which gives up never drops something that plainly fits.
fn moved_alone(problem: Problem, ranks: Ranks, wish: Wish) -> Ranks? {
  var moved = copy ranks
  for rank in reverse 0..=wish.rank {
    moved[wish.need] = rank
    if total_cost(problem, moved) is some(cost) and cost <= max(problem.available, 0) {
      return moved
    }
  }

  none
}

fn total_cost(problem: Problem, ranks: Ranks) -> Int? {
  var unpaid = copy problem.costs, total = 0
  for i, need in problem.needs {
    rank = ranks[i] else continue
    for molecule in need.molecules { total += try replace(edit unpaid[molecule][rank], 0) }
  }

  total
}

// Pins come first, and one that can't be kept gets as near as it can. Then every comparison gets a
// place, and only then does any get a better method than it needs.
fn wishes(problem: Problem) -> List<Wish> {
  var pins = List<Wish>()
  var pinned_places = List<Wish>()
  var toward_pins = List<Wish>()
  var places = List<Wish>()
  var upgrades = List<Wish>()
  for need, it in problem.needs {
    if it.pin is some(pin) {
      pins.push(Wish { need, rank: min(pin, it.lowest) })
      pinned_places.push(Wish { need, rank: it.lowest })
      for rank in reverse pin + 1..it.lowest { toward_pins.push(Wish { need, rank }) }
    }

    places.push(Wish { need, rank: it.lowest })
    for rank in reverse 0..it.lowest { upgrades.push(Wish { need, rank }) }
  }

  toward_pins.sort_by(wish => -wish.rank)
  if problem.strategy == :evenly { upgrades.sort_by(wish => -wish.rank) }
  pins + pinned_places + toward_pins + places + upgrades
}

// A comparison that has to be placed, and the ranks that would do for it.
data Open { need: Size, molecules: List<Size>, ranks: List<Rank> }

// A depth-first search for any affordable ranks that are at least as good as the wanted ones.
type Search {
  open: List<Open>,
  costs: List<List<Int>>,
  users: List<List<Int>>,  // How many of the comparisons placed so far need each job.
  hours_left: Int,
  steps_left: Int,
  ranks: Ranks,
}

fn Search.new(problem: Problem, wanted: Ranks, steps: Int) -> Search {
  var open = List<Open>()
  for need, it in problem.needs {
    worst = wanted[need] else continue
    ranks: List<Rank> = List
      .filled_by(worst + 1, rank => Size(rank))
      .filter(rank => it.molecules.all(molecule => problem.costs[molecule][rank] is not none))
    open.push(Open { need, molecules: it.molecules, ranks })
  }

  // The jobs that can't be run have been ruled out above, so their costs are never read.
  var search = Search {
    open: [],
    costs: problem.costs.map(row => row.map(cost => cost else 0)),
    users: problem.costs.map(row => row.map(_ => 0)),
    hours_left: max(problem.available, 0),
    steps_left: steps + open.size,
    ranks: wanted.map(_ => none),
  }

  // Placing the dearest first soon shows that a wish is hopeless.
  search.open =
    open.sorted_by(it => -(it.ranks.map(rank => search.extra_cost(it, rank)).min() else 0))
  search
}

// Places the open comparisons from `depth` on, and returns whether it could.
fn Search.complete(edit self, depth: Size) -> Bool {
  if depth == @open.size { return true }
  @steps_left -= 1
  if @steps_left < 0 or (@least_cost(depth) else return false) > @hours_left { return false }

  next = copy @open[depth]
  for (cost, rank) in next.ranks.map(rank => (@extra_cost(next, rank), rank)).sorted() {
    if cost > @hours_left { break }

    @ranks[next.need] = rank
    @book(next, rank, users: 1, cost: cost)
    if @complete(depth + 1) { return true }
    @book(next, rank, users: -1, cost: -cost)

    // If a free choice leads nowhere, then so do the others.
    if cost == 0 { break }
  }

  false
}

fn Search.book(edit self, open: Open, rank: Rank, users: Int = 0, cost: Int = 0) {
  for molecule in open.molecules { @users[molecule][rank] += users }
  @hours_left -= cost
}

fn Search.unpaid(self, molecule: Size, rank: Rank) -> Int {
  if @users[molecule][rank] > 0 { 0 } else { @costs[molecule][rank] }
}

fn Search.extra_cost(self, open: Open, rank: Rank) -> Int {
  open.molecules.sum(molecule => @unpaid(molecule, rank))
}

// The comparisons from `depth` on cost at least this, since each molecule needs a job that suits
// its most demanding comparison. It's none if one of them has no method at all.
fn Search.least_cost(self, depth: Size) -> Int? {
  var least = List.filled(@costs.size, 0)
  for open in @open[depth..] {
    if open.ranks.is_empty() { return none }
    for molecule in open.molecules {
      var cheapest = Int.max_value()
      for rank in open.ranks { cheapest = min(cheapest, @unpaid(molecule, rank)) }
      least[molecule] = max(least[molecule], cheapest)
    }
  }

  least.sum()
}
