// A molecule as a table shows it.
import fields
import ./lab { Molecule, MoleculeId }

// The formula is typeset, and a search also finds it by any of its `spellings`.
pub data MoleculeRow {
  id: MoleculeId,
  name: Text,
  formula: Text,
  spellings: List<Text>,
  electrons: Int,
}

pub MoleculeRow is fields.Fields

pub fn MoleculeRow.new(molecule: Molecule) -> MoleculeRow {
  MoleculeRow {
    id: molecule.id,
    name: molecule.name,
    formula: molecule.formula.typeset(),
    spellings: molecule.formula.spellings(),
    electrons: molecule.formula.electrons,
  }
}
