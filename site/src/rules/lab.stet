// All that the group has told the page. The plan is worked out from this, and is never stored.
import json { Json }
import time
import ./formula { Electrons, Formula }

pub type MoleculeId = distinct Int
pub type MethodId = distinct Int
pub type ComparisonId = distinct Int
pub type TimingId = distinct Int

// Other programs can't read a larger number from JSON exactly. Only a hand-made file gets near it.
pub const max_next_id = 1 << 53

// These limits are far beyond any real allowance or machine, and keep every sum within an Int.
pub type CoreHours = Int where 0 <= it <= 1_000_000_000, "Give whole core-hours, up to a billion."
pub type Cores = Int where 1 <= it <= 100_000, "Give from 1 to 100,000 cores."
pub type JobHours = Int where 1 <= it <= 8760, "Give from 1 to 8,760 hours."
pub type Seconds = Int where 1 <= it <= 8760 * 3600
pub type Power = Int where 1 <= it <= 10, "Give a whole number from 1 to 10."
pub type Percent = Int where 0 <= it <= 100, "Give a whole number from 0 to 100."
pub type Coefficient = Int where 1 <= it <= 999

pub data Molecule { key id: MoleculeId, name: Text, formula: Formula }

// By the textbook, a method's cost grows as the molecule's size to this `power`. Only
// `parallel_percent` of its work gets faster with more cores.
pub data Method { key id: MethodId, name: Text, power: Power, parallel_percent: Percent }

pub data Term { count: Coefficient, molecule: MoleculeId }
pub data Reaction { reactants: List<Term>, products: List<Term> }

// What a plan does with a comparison.
pub type Standing = dropped | planned(MethodId)

// Reactions whose energies are to be compared, and so have to come from one method.
pub data Comparison {
  key id: ComparisonId,
  name: Text,
  reactions: List<Reaction>,
  lowest: MethodId? = none,    // Below this method, the comparison isn't worth doing.
  pin: MethodId? = none,       // It's essential to have it by this method or a better one.
  accepted: Standing? = none,  // Where it stood in the plan that the group last accepted.
}

// A job that has run is charged to this allowance or not, left a result that can be used or not,
// and ran to its end, so that its time says what such a job costs, or not.
pub table Outcome | label: Str       | is_charged: Bool | has_result: Bool | is_complete: Bool {
  finished        | "Finished"       | true             | true             | true
  failed          | "Failed"         | true             | false            | false
  hung            | "Hung"           | true             | false            | false
  earlier         | "Earlier result" | false            | true             | true
  benchmark       | "Timing only"    | false            | false            | true
}

// One molecule by one method. Every comparison that needs it shares it.
pub data Calculation { molecule: MoleculeId, method: MethodId }

pub data Run { calculation: Calculation, cores: Cores, seconds: Seconds, outcome: Outcome }
pub data Timing { key id: TimingId, run: Run, past: Past = Past {} }

// What a timing was before each correction, and what else the molecules and methods of those runs
// have been called while it was theirs. A sheet may still have its row that way. former_names.stet
// says which names are kept. The ids here may be of records that have since been deleted.
pub data Past {
  runs: List<Run> = [],
  molecules: List<FormerMolecule> = [],
  methods: List<FormerMethod> = [],
}

pub data FormerMolecule { id: MoleculeId, name: Text, formula: Text }
pub data FormerMethod { id: MethodId, name: Text }

// A job that has been sent to the machine. It counts as running even while it queues.
pub data Submission { calculation: Calculation, cores: Cores, limit_hours: JobHours }

pub data Budget {
  allowance: CoreHours,
  reserve: CoreHours,
  last_day: time.Date,
  max_cores: Cores,
  max_job_hours: JobHours,
}

// Who gets the hours that are left once every comparison that fits has a place.
pub type Strategy = evenly | top_first

// Only this file can change the timings and the running jobs, so its claims hold whatever the page
// does. Reading a lab from JSON tests them.
pub type Lab {
  pub budget: Budget,
  pub strategy: Strategy = :evenly,
  pub molecules: List<Molecule> = [],
  pub methods: List<Method> = [],          // The most accurate comes first.
  pub comparisons: List<Comparison> = [],  // The most important comes first.
  pub readonly timings: List<Timing> = [],
  pub readonly running: List<Submission> = [],
  pub readonly next_id: Int = 1,
  pub is_example: Bool = false,
}
  // A calculation never has two results, so it's never charged for finishing twice.
  // allow(slow-guard): a lab with 3,000 timings is still read in some 30 ms.
  claim every later in 0..@timings.size {
    if @timings[later].run.left_result() {
      every earlier in 0..later {
        not @timings[earlier].run.is_result_of(@timings[later].run.calculation)
      }
    }
  }

  // An id names one timing, so correcting or deleting it leaves the other charges alone.
  // allow(slow-guard): as above.
  claim every later in 0..@timings.size {
    every earlier in 0..later { @timings[earlier].id != @timings[later].id }
  }

  claim every timing in @timings { Int(timing.id) < @next_id }

  // No calculation is running twice.
  // allow(slow-guard): as above.
  claim every later in 0..@running.size {
    every earlier in 0..later { @running[earlier].calculation != @running[later].calculation }
  }

  // No calculation is both running and done.
  // allow(slow-guard): as above.
  claim every job in @running {
    every timing in @timings { not timing.run.is_result_of(job.calculation) }
  }

pub Lab is Json
pub Past is Json { omits_defaults = true }

// The claims go by these, and not by Outcome's columns, so that a slip in the table is caught.
pub spec fn Run.left_result(self) -> Bool { @outcome is :finished | :earlier }

pub spec fn Run.ran_to_end(self) -> Bool { @outcome is :finished | :earlier | :benchmark }

pub spec fn Run.is_result_of(self, calculation: Calculation) -> Bool {
  @calculation == calculation and @left_result()
}

pub spec fn Run.ends(self, job: Submission) -> Bool {
  @calculation == job.calculation and @outcome is :finished | :failed | :hung
}

pub spec fn Run.bill(self) -> Int {
  if @outcome is :finished | :failed | :hung { (@cores * @seconds).ceil_div(3600) } else { 0 }
}

pub spec fn Past.refers_to(self, molecule: MoleculeId) -> Bool {
  (any run in @runs { run.calculation.molecule == molecule })
    or (any it in @molecules { it.id == molecule })
}

pub spec fn Lab.billed(self) -> Int { @timings.sum(timing => timing.run.bill()) }

spec fn Lab.is_done_or_running(self, calculation: Calculation) -> Bool {
  (any it in @timings { it.run.is_result_of(calculation) })
    or (any it in @running { it.calculation == calculation })
}

pub spec fn Lab.has_both(self, one: MoleculeId, other: MoleculeId, method: MethodId) -> Bool {
  @is_done_or_running(Calculation { molecule: one, method })
    and @is_done_or_running(Calculation { molecule: other, method })
}

pub fn Lab.new(budget: Budget) -> Lab { Lab { budget } }

pub fn Lab.new_id(edit self) -> Int {
  proved require @next_id < max_next_id
  claim never panics

  @next_id += 1
  @next_id - 1
}

// Whether a run would give its calculation a second result. It may be replacing one of the timings.
pub fn Lab.would_repeat(self, run: Run, replaced: TimingId?) -> Bool {
  run.outcome.has_result
    and @timings.any(
      it => it.id != replaced
        and it.run.calculation == run.calculation
        and it.run.outcome.has_result
    )
}

// Whether a run would give a calculation its result, and leave its job running. Only a new timing
// that's charged ends a job.
pub fn Lab.would_bypass_job(self, run: Run, replaced: TimingId?) -> Bool {
  is_ending = replaced is none and run.outcome.is_charged
  run.outcome.has_result and not is_ending and @is_running(run.calculation)
}

pub fn Lab.add_timing(edit self, run: Run) {
  proved require @next_id < max_next_id and not @would_repeat(run, none)
  proved require not @would_bypass_job(run, none)

  id = TimingId(@new_id())
  if run.outcome.is_charged { @remove_running(run.calculation) }
  @timings.push(Timing { id, run })
}

pub fn Lab.correct_timing(edit self, at: Size, run: Run) {
  proved require at < @timings.size and not @would_repeat(run, @timings[at].id)
  proved require not @would_bypass_job(run, @timings[at].id)

  was = @timings[at].run
  if was != run and not @timings[at].past.runs.has(was) { @timings[at].past.runs.push(was) }
  @timings[at].run = run
}

// Only a chosen timing's past is handed out, so the others aren't copied.
pub fn Lab.change_pasts(edit self, is_chosen: fn(Timing) -> Bool, change: fn(edit Past)) {
  for edit timing in @timings {
    if is_chosen(timing) { change(edit timing.past) }
  }
}

pub fn Lab.remove_timing(edit self, id: TimingId) {
  // Just that timing's hours are given back.
  claim @timings == (old @timings).filter(it => it.id != id)
  claim @running == old @running

  @timings.retain(it => it.id != id)
}

pub fn Lab.add_running(edit self, job: Submission) {
  proved require not @is_running(job.calculation) and not @has_result(job.calculation)

  @running.push(job)
}

pub fn Lab.remove_running(edit self, calculation: Calculation) {
  @running.retain(job => job.calculation != calculation)
}

// Gives one molecule's timings and running jobs to another.
pub fn Lab.move_jobs(edit self, from: MoleculeId, into: MoleculeId) {
  proved require every method: MethodId { not @has_both(from, into, method) }

  prove every one in @running {
    every other in @running {
      not (one.calculation.molecule == from
        and other.calculation.molecule == into
        and one.calculation.method == other.calculation.method)
    }
  } by {
    prove not @has_both(from, into, one.calculation.method)
  }

  for edit timing in @timings {
    if timing.run.calculation.molecule == from { timing.run.calculation.molecule = into }
    timing.past.move(from, into)
  }

  for edit job in @running {
    if job.calculation.molecule == from { job.calculation.molecule = into }
  }
}

fn Past.move(edit self, from: MoleculeId, into: MoleculeId) {
  claim from == into or not @refers_to(from)

  for edit run in @runs {
    if run.calculation.molecule == from { run.calculation.molecule = into }
  }

  for edit molecule in @molecules {
    if molecule.id == from { molecule.id = into }
  }
}

// The methods by which each of two molecules has a result or a running job.
pub fn Lab.clashes(self, one: MoleculeId, other: MoleculeId) -> List<MethodId> {
  claim every method: MethodId { result.has(method) == @has_both(one, other, method) }

  done = @timings.filter(it => it.run.outcome.has_result).map(it => it.run.calculation)
  covered = done + @running.map(it => it.calculation)
  prove every it: Calculation { covered.has(it) == @is_done_or_running(it) }

  covered
    .filter(it => it.molecule == one and covered.has(Calculation { ..it, molecule: other }))
    .map(it => it.method)
}

// The other molecules that have this one's atoms and charge.
pub fn Lab.molecules_like(self, molecule: Molecule) -> List<Molecule> {
  @molecules.filter(it => it.id != molecule.id and it.formula.makeup == molecule.formula.makeup)
}

// These say whether the records that something refers to are still there.
pub fn Lab.knows_method(self, id: MethodId?) -> Bool {
  id is none or @methods.any(it => it.id == id)
}

pub fn Lab.knows_calculation(self, calculation: Calculation) -> Bool {
  @molecules.any(it => it.id == calculation.molecule) and @knows_method(calculation.method)
}

pub fn Lab.knows_reaction(self, reaction: Reaction) -> Bool {
  reaction.terms().all(term => @molecules.any(it => it.id == term.molecule))
}

pub fn Lab.molecule(self, id: MoleculeId) -> read Molecule {
  @molecules.first_where(molecule => molecule.id == id) else panic("no molecule has this id")
}

pub fn Lab.electrons(self, id: MoleculeId) -> Electrons { @molecule(id).formula.electrons }

// A method's place in the ranking, where 0 is the most accurate.
pub fn Lab.rank(self, id: MethodId) -> Size {
  @methods.find_where(method => method.id == id) else panic("no method has this id")
}

pub fn Lab.method(self, id: MethodId) -> read Method { @methods[@rank(id)] }

// The rank of the least accurate method that's any use for a comparison.
pub fn Lab.lowest_rank(self, comparison: Comparison) -> Size {
  if comparison.lowest is some(id) { @rank(id) } else { max(@methods.size, 1) - 1 }
}

pub fn Lab.has_result(self, calculation: Calculation) -> Bool {
  claim result == any timing in @timings { timing.run.is_result_of(calculation) }

  @timings.any(timing => timing.run.calculation == calculation and timing.run.outcome.has_result)
}

pub fn Lab.is_running(self, calculation: Calculation) -> Bool {
  claim result == any job in @running { job.calculation == calculation }

  @running.any(job => job.calculation == calculation)
}

// A comparison can count on a running job as it does on a result.
pub fn Lab.needs_job(self, calculation: Calculation) -> Bool {
  not @has_result(calculation) and not @is_running(calculation)
}

pub fn Lab.times_timed(self, id: MoleculeId) -> Size {
  @timings.count(timing => timing.run.calculation.molecule == id)
}

pub fn Lab.times_running(self, id: MoleculeId) -> Size {
  @running.count(job => job.calculation.molecule == id)
}

// The core-hours that have gone from the allowance already.
pub fn Lab.spent(self) -> Int {
  claim result == @billed()

  @timings.sum(timing => timing.run.charge())
}

// The core-hours for running and planned jobs. It's negative once some of the reserve is spent.
pub fn Lab.available(self) -> Int { @budget.allowance - @budget.reserve - @spent() }

pub fn Run.core_hours(self) -> Int { core_hours(@cores, @seconds) }

pub fn Run.charge(self) -> Int {
  claim result == @bill()

  if @outcome.is_charged { @core_hours() } else { 0 }
}

// A job is billed for all its cores for all its time, rounded up to a whole hour.
pub fn core_hours(cores: Cores, seconds: Seconds) -> Int {
  claim (result - 1) * 3600 < cores * seconds <= result * 3600

  (cores * seconds + 3599) / 3600
}

pub fn Reaction.terms(self) -> List<Term> { @reactants + @products }

pub spec fn Reaction.involves(self, molecule: MoleculeId) -> Bool {
  @reactants.any(term => term.molecule == molecule)
    or @products.any(term => term.molecule == molecule)
}

pub spec fn Comparison.involves(self, molecule: MoleculeId) -> Bool {
  any reaction in @reactions { reaction.involves(molecule) }
}

// Each molecule that's in any of its reactions, once.
pub fn Comparison.molecules(self) -> List<MoleculeId> {
  claim every molecule: MoleculeId { result.has(molecule) == @involves(molecule) }
  claim every later in 0..result.size {
    every earlier in 0..later { result[earlier] != result[later] }
  }

  var found = List<MoleculeId>()
  for reaction in @reactions {
    spec before = found
    terms = reaction.terms()
    for i, term in terms {
      invariant every molecule: MoleculeId {
        found.has(molecule)
          == (before.has(molecule) or terms[..i].any(it => it.molecule == molecule))
      }

      if not found.has(term.molecule) { found.push(term.molecule) }
    }
  }

  found
}
