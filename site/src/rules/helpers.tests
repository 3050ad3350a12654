// Builds labs for tests, by names in place of ids.
import time
import ./edits
import ./equation
import ./formula { Formula }
import ./lab {
  Budget, Calculation, Cores, JobHours, Lab, MethodId, MoleculeId, Outcome, Reaction, Run, Seconds,
  Submission, Term,
}
import ./merge { Merge }

// The hours until the allowance expires, where a test isn't about that. No job in one needs so
// long.
pub const ample_time = 999

// As `steps_per_wish`, this has the search give up at once. It also gets a step for each
// comparison, so zero wouldn't do. This cancels those, in any problem that the tests have.
pub const no_steps = -99

// A job may take 80 hours, on up to 40 cores.
pub fn empty_lab(allowance: Int = 1000, reserve: Int = 0) -> Lab {
  last_day = time.Date.of(2099, 12, 31) else panic("that's a date")
  Lab(Budget { allowance, reserve, last_day, max_cores: 40, max_job_hours: 100 })
}

pub fn add_molecule(edit lab: Lab, name: Str, formula: Str) -> ignorable MoleculeId {
  edits.save_molecule(edit lab, none, name, Formula.read(formula) else panic("that's a formula"))
}

pub fn molecule_named(lab: Lab, name: Str) -> MoleculeId {
  lab.molecules.first_where(it => it.name == name)?.id else panic("no such molecule")
}

pub fn method_named(lab: Lab, name: Str) -> MethodId {
  lab.methods.first_where(it => it.name == name)?.id else panic("no such method")
}

pub fn calculation_of(lab: Lab, molecule: Str, method: Str) -> Calculation {
  Calculation { molecule: molecule_named(lab, molecule), method: method_named(lab, method) }
}

pub fn add_timing(
  edit lab: Lab,
  molecule: Str,
  method: Str,
  hours: Int,
  cores: Cores = 1,
  outcome: Outcome = :benchmark,
) {
  seconds: Seconds = hours * 3600
  run = Run { calculation: calculation_of(lab, molecule, method), cores, seconds, outcome }
  edits.save_timing(edit lab, none, run)
}

pub fn add_running(
  edit lab: Lab,
  molecule: Str,
  method: Str,
  cores: Cores = 1,
  limit: JobHours? = none,
) {
  calculation = calculation_of(lab, molecule, method)
  limit_hours = limit else lab.budget.max_job_hours
  edits.submit(edit lab, Submission { calculation, cores, limit_hours })
}

// The first molecule turns into the others.
pub fn add_comparison(edit lab: Lab, name: Str, molecules: [Str], lowest: Str? = none) {
  terms = molecules.map(it => Term { count: 1, molecule: molecule_named(lab, it) })
  reaction = Reaction { reactants: terms[..1], products: terms[1..] }
  edits.save_comparison(edit lab, none, name, [reaction], lowest.map(it => method_named(lab, it)))
}

pub fn merge_of(lab: Lab, from: Str, into: Str) -> Merge {
  Merge(lab, lab.molecule(molecule_named(lab, from)), lab.molecule(molecule_named(lab, into)))
}

// A job may take 57.6 hours, on up to 8 cores. The curve gives H10 1.2 hours, H30 35.2 and H40
// 86.2, so it passes under H30's own timing.
pub fn hydrogen_lab() -> Lab {
  var lab = empty_lab()
  lab.budget.max_cores = 8
  lab.budget.max_job_hours = 72
  edits.save_method(edit lab, none, "M", 3, 100)
  for (name, hours) in [("H10", 1), ("H30", 70), ("H40", 50)] {
    add_molecule(edit lab, name, name)
    add_timing(edit lab, name, "M", hours)
  }

  reaction = equation.read_reaction(edit lab, "H10 + H30 -> H40")
  edits.save_comparison(edit lab, none, "Join", [reaction], none)
  lab
}

// Its jobs all run on one core, and cost these hours. Only the trimer is larger than any timed.
//
//             water   ammonia   dimer   trimer
//     High       10        10      40       90
//     Low         1         1       2        3
//
// "Dimer" needs water and the dimer, "Trimer" needs water and the trimer, and "Swap" needs ammonia
// and water.
pub fn water_lab(allowance: Int, reserve: Int = 0) -> Lab {
  var lab = empty_lab(allowance: allowance, reserve: reserve)
  lab.budget.max_job_hours = 200
  add_molecule(edit lab, "water", "H2O")
  add_molecule(edit lab, "ammonia", "NH3")
  add_molecule(edit lab, "dimer", "(H2O)2")
  add_molecule(edit lab, "trimer", "(H2O)3")
  edits.save_method(edit lab, none, "High", 2, 90)
  edits.save_method(edit lab, none, "Low", 1, 90)
  add_timing(edit lab, "dimer", "High", 40)
  add_timing(edit lab, "dimer", "Low", 2)
  add_comparison(edit lab, "Dimer", ["dimer", "water", "water"])
  add_comparison(edit lab, "Trimer", ["trimer", "water", "water", "water"])
  add_comparison(edit lab, "Swap", ["ammonia", "water"])
  lab
}
