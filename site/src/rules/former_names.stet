// The names that a timing keeps, so that it still stands for its row in a sheet. For each molecule
// and method that it is or was a job of, it keeps:
//
// - the molecule's name and formula, when either changes or the molecule goes;
// - that formula as a name too, if it's about to go while a word could mean the molecule by it;
// - a formula that a pasted row has used as a name, since an isomer could make it mean another;
// - the method's name, when that changes or the method goes.
import ./formula { Formula }
import ./lab {
  Calculation, FormerMethod, FormerMolecule, Lab, Method, MethodId, Molecule, MoleculeId, Past,
  Timing,
}
import ./names { is_same_name }

// # Keeping them

// Call this before a molecule is changed, or with none before it goes.
pub fn keep_molecule(edit lab: Lab, was: Molecule, now: Molecule?) {
  if now == was { return }
  keep_name(edit lab, was, was.name)
  if now?.formula != was.formula and names.molecule_by_formula(lab, was.formula.text) == was.id {
    keep_name(edit lab, was, was.formula.text)
  }
}

// Call this after a paste, with the molecules that its rows called by their formulas.
pub fn keep_formulas(edit lab: Lab, called: Set<MoleculeId>) {
  for id in called {
    molecule = copy lab.molecule(id)
    keep_name(edit lab, molecule, molecule.formula.text)
  }
}

fn keep_name(edit lab: Lab, molecule: Molecule, name: Str) {
  former = FormerMolecule { id: molecule.id, name, formula: molecule.formula.text }
  lab.change_pasts(
    timing => has_been(timing, it => it.molecule == former.id)
      and not timing.past.molecules.has(former),
    past => past.molecules.push(former),
  )
}

// Call this before a method is changed, or with none before it goes.
pub fn keep_method(edit lab: Lab, was: Method, now: Method?) {
  if now?.name == was.name { return }
  former = FormerMethod { id: was.id, name: was.name }
  lab.change_pasts(
    timing => has_been(timing, it => it.method == former.id)
      and not timing.past.methods.has(former),
    past => past.methods.push(former),
  )
}

fn has_been(timing: Timing, is_it: fn(Calculation) -> Bool) -> Bool {
  is_it(timing.run.calculation) or timing.past.runs.any(run => is_it(run.calculation))
}

// # Knowing a row by them

// The names in a row, with what they mean today. The formula may be blank.
pub type RowNames {
  molecule: Str,
  molecule_as_formula: Formula?,
  molecule_today: MoleculeId?,
  has_formula: Bool,
  formula: Formula?,
  method: Str,
  method_today: MethodId?,
}

pub fn RowNames.new(lab: Lab, molecule: Str, formula: Str, method: Str) -> RowNames {
  RowNames {
    molecule,
    molecule_as_formula: Formula.read(molecule),
    molecule_today: names.molecule_called(lab, molecule),
    has_formula: not formula.is_empty(),
    formula: Formula.read(formula),
    method,
    method_today: names.method_called(lab, method),
  }
}

// Whether they could mean this calculation, for a timing that has this past.
pub fn RowNames.could_mean(self, lab: Lab, calculation: Calculation, past: Past) -> Bool {
  @fits_molecule(calculation.molecule, past)
    and @fits_method(calculation.method, past)
    and @fits_formula(lab, calculation.molecule, past)
}

fn RowNames.fits_molecule(self, id: MoleculeId, past: Past) -> Bool {
  id == @molecule_today or past.molecules.any(it => it.id == id and @calls_molecule(it.name))
}

// As in an equation, the capitals only count in a word that's a formula, so that Co isn't CO.
fn RowNames.calls_molecule(self, name: Str) -> Bool {
  formula = @molecule_as_formula else return is_same_name(name, @molecule)
  name == @molecule or name == formula.text
}

fn RowNames.fits_method(self, id: MethodId, past: Past) -> Bool {
  id == @method_today or past.methods.any(it => it.id == id and is_same_name(it.name, @method))
}

// A name may since have gone to a molecule with other atoms, whose rows are other jobs.
fn RowNames.fits_formula(self, lab: Lab, id: MoleculeId, past: Past) -> Bool {
  formula = @formula else return not @has_formula
  past.molecules.any(
    it => it.id == id and Formula.read(it.formula) is some(was) and was.makeup == formula.makeup
  ) or lab.molecules.any(it => it.id == id and it.formula.makeup == formula.makeup)
}
