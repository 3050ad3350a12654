import json
import time
import ./lab { Budget, Outcome, Term }
import ./lab_file { read_stored }

fn water() -> Formula { Formula.read("H2O") else panic("that's a formula") }

// Molecule 1 is water, and method 2 is MP2.
pub fn small_lab() -> Lab {
  last_day = time.Date.of(2027, 2, 28) else panic("that's a date")
  var lab = Lab(Budget { allowance: 1000, reserve: 100, last_day, max_cores: 8, max_job_hours: 10 })
  _ = save_molecule(edit lab, none, "Water", water())
  save_method(edit lab, none, "MP2", 5, 90)
  lab
}

pub fn run_of(outcome: Outcome, molecule: Int = 1, method: Int = 2) -> Run {
  calculation = Calculation { molecule: MoleculeId(molecule), method: MethodId(method) }
  Run { calculation, cores: 4, seconds: 3601, outcome }
}

pub fn reactions_of(molecule: Int) -> List<Reaction> {
  terms: List<Term> = [Term { count: 1, molecule: MoleculeId(molecule) }]
  [Reaction { reactants: terms, products: terms }]
}

test "finished and failed jobs are charged, rounded up, and older ones aren't" {
  var lab = small_lab()
  for outcome in [Outcome.failed, :failed, :benchmark] {
    save_timing(edit lab, none, run_of(outcome))
  }

  expect lab.spent() == 10 and not lab.has_result(run_of(:failed).calculation)
  save_timing(edit lab, none, run_of(:finished))
  expect lab.spent() == 15 and lab.available() == 885
  save_timing(edit lab, TimingId(6), run_of(:earlier))
  expect lab.spent() == 10 and lab.has_result(run_of(:failed).calculation)
}

test "a result can't be entered twice" {
  var lab = small_lab()
  save_timing(edit lab, none, run_of(:finished))
  expect save_timing(edit lab, none, run_of(:finished)) fails :has_result
  expect save_timing(edit lab, none, run_of(:earlier)) fails :has_result
  expect lab.spent() == 5
}

test "a name has to be new, and fit in an equation" {
  var lab = small_lab()
  expect save_molecule(edit lab, none, " WATER ", water()) fails :name_taken
  expect save_molecule(edit lab, none, "  ", water()) fails :no_name
  expect save_molecule(edit lab, none, "acid + water", water()) fails :name_has_signs
  expect save_molecule(edit lab, none, "cis->trans", water()) fails :name_has_signs
  expect save_molecule(edit lab, MoleculeId(1), "water", water()) == MoleculeId(1)
  expect lab.molecules.map(it => it.name) == ["water"]
}

test "what's in use can't be removed, so spent hours never vanish with it" {
  var lab = small_lab()
  save_timing(edit lab, none, run_of(:finished))
  expect remove_molecule(edit lab, MoleculeId(1)) fails :has_timings
  expect remove_method(edit lab, MethodId(2)) fails :has_timings
  save_comparison(edit lab, none, "Nothing", reactions_of(1), MethodId(2))
  expect remove_molecule(edit lab, MoleculeId(1)) fails :in_comparison
  expect remove_method(edit lab, MethodId(2)) fails :in_comparison
}

test "a timing can't be corrected into a second result, by its outcome or by its molecule" {
  var lab = small_lab()
  ice = Int(save_molecule(edit lab, none, "Ice", water()))
  for run in [run_of(:finished), run_of(:failed), run_of(:earlier, molecule: ice)] {
    save_timing(edit lab, none, run)
  }

  for timing in copy lab.timings[1..] {
    expect save_timing(edit lab, timing.id, run_of(:earlier)) fails :has_result
  }

  lab.remove_timing(lab.timings[0].id)
  save_timing(edit lab, lab.timings[0].id, run_of(:finished))
  expect lab.spent() == 5
}

// It's too much for the small lab's machine, and for its allowance.
fn job_of(molecule: Int = 1, method: Int = 2) -> Submission {
  calculation = Calculation { molecule: MoleculeId(molecule), method: MethodId(method) }
  Submission { calculation, cores: 64, limit_hours: 500 }
}

pub fn running_lab() -> Lab {
  var lab = small_lab()
  submit(edit lab, job_of())
  lab
}

test "a calculation that's running or done can't be submitted" {
  var lab = running_lab()
  expect submit(edit lab, Submission { ..job_of(), cores: 1 }) fails :already_running
  save_timing(edit lab, none, run_of(:finished))
  expect submit(edit lab, job_of()) fails :already_done
  expect take_back(edit lab, job_of()) fails :not_running
}

test "a new timing that's charged ends a job, and deleting it doesn't bring the job back" {
  var lab = running_lab()
  save_timing(edit lab, none, run_of(each(Outcome.finished, Outcome.failed, Outcome.hung)))
  expect lab.running.is_empty() and lab.spent() == 5
  lab.remove_timing(lab.timings[0].id)
  expect lab.running.is_empty()
}

test "an uncharged or corrected timing neither ends a job nor gives its calculation a result" {
  var lab = running_lab()
  expect save_timing(edit lab, none, run_of(:earlier)) fails :still_running
  save_timing(edit lab, none, run_of(:benchmark))
  id = lab.timings[0].id
  expect save_timing(edit lab, id, run_of(:finished)) fails :still_running
  expect save_timing(edit lab, id, run_of(:earlier)) fails :still_running
  save_timing(edit lab, id, run_of(:failed))
  expect lab.running == [job_of()]
}

test "a running job's molecule and method can't be removed until it's taken back" {
  var lab = running_lab()
  expect remove_molecule(edit lab, MoleculeId(1)) fails :has_running_job
  expect remove_method(edit lab, MethodId(2)) fails :has_running_job
  take_back(edit lab, job_of())
  expect lab == small_lab()
}

// With so few ids, a step often names a record that exists.
type SomeId = Int where 1 <= it <= 5

type Step =
  | molecule(SomeId?, Text)
  | method(SomeId?, Text)
  | comparison(SomeId?, Text, SomeId, SomeId?)
  | timing(SomeId?, Outcome, SomeId, SomeId)
  | pin(SomeId, SomeId?)
  | submit(SomeId, SomeId)
  | take_back(SomeId, SomeId)
  | remove(SomeId)

fn apply(edit lab: Lab, step: Step) {
  match step {
    :molecule(id, name) => _ = save_molecule(edit lab, id.map(n => MoleculeId(n)), name, water())
    :method(id, name) => save_method(edit lab, id.map(n => MethodId(n)), name, 3, 90)
    :comparison(id, name, molecule, lowest) => save_comparison(
      edit lab,
      id.map(n => ComparisonId(n)),
      name,
      reactions_of(molecule),
      lowest.map(n => MethodId(n)),
    )
    :timing(id, outcome, molecule, method) => save_timing(
      edit lab,
      id.map(n => TimingId(n)),
      run_of(outcome, molecule: molecule, method: method),
    )
    :pin(id, method) => set_pin(edit lab, ComparisonId(id), method.map(n => MethodId(n)))
    :submit(molecule, method) => submit(edit lab, job_of(molecule: molecule, method: method))
    :take_back(molecule, method) => take_back(edit lab, job_of(molecule: molecule, method: method))
    :remove(id) => {
      remove_molecule(edit lab, MoleculeId(id))
      remove_method(edit lab, MethodId(id))
    }
  }
}

test "after any edits a lab can be saved and read, and a refusal changes nothing" (
  steps: List<Step>,
) {
  var lab = small_lab()
  for step in steps {
    before = copy lab
    apply(edit lab, step) catch _ { expect lab == before }
    expect read_stored(json.encode(lab)) == lab
  }
}
