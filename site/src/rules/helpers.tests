// Builds labs for tests, by names in place of ids.
import time
import ./edits
import ./formula { Formula }
import ./lab { Budget, Calculation, Cores, Lab, MethodId, MoleculeId, Outcome, Run, Seconds }

// A job may take 80 hours, on up to 40 cores.
pub fn empty_lab(allowance: Int = 1000, reserve: Int = 0) -> Lab {
  last_day = time.Date.of(2099, 12, 31) else panic("that's a date")
  Lab { budget: Budget { allowance, reserve, last_day, max_cores: 40, max_job_hours: 100 } }
}

pub fn add_molecule(edit lab: Lab, name: Str, formula: Str) -> ignorable MoleculeId {
  edits.save_molecule(edit lab, none, name, Formula.read(formula) else panic("that's a formula"))
}

pub fn molecule_named(lab: Lab, name: Str) -> MoleculeId {
  lab.molecules.first_where(it => it.name == name)?.id else panic("no such molecule")
}

pub fn method_named(lab: Lab, name: Str) -> MethodId {
  lab.methods.first_where(it => it.name == name)?.id else panic("no such method")
}

pub fn calculation_of(lab: Lab, molecule: Str, method: Str) -> Calculation {
  Calculation { molecule: molecule_named(lab, molecule), method: method_named(lab, method) }
}

pub fn add_timing(
  edit lab: Lab,
  molecule: Str,
  method: Str,
  hours: Int,
  cores: Cores = 1,
  outcome: Outcome = :benchmark,
) {
  seconds: Seconds = hours * 3600
  run = Run { calculation: calculation_of(lab, molecule, method), cores, seconds, outcome }
  edits.save_timing(edit lab, none, run)
}
