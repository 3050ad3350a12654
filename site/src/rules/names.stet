// What a name may be, and which molecule or method a typed word stands for.
import unicode
import ./formula { Formula }
import ./lab { Lab, MethodId, MoleculeId }
import ./refusal { Refusal }

// An equation may have any of these, so no molecule's name may.
pub const arrows: List<Text> = ["<=>", "<->", "->", "=>", "→", "⇌"]

pub fn is_same_name(a: Str, b: Str) -> Bool { unicode.name_key(a) == unicode.name_key(b) }

// Trims a name, and refuses one that's empty or taken.
pub fn checked_name(typed: Str, others: [Text]) -> Text {
  name = unicode.trim(typed)
  if name.is_empty() { fail Refusal.no_name }
  if others.any(other => is_same_name(other, name)) { fail Refusal.name_taken }
  name
}

// Whether a molecule's name would read as part of an equation.
pub fn has_signs(name: Str) -> Bool {
  starts_with_count = name.cut(' ').0.parse_digits(10) is not none
  starts_with_count or " {name} ".contains(" + ") or arrows.any(arrow => name.contains(arrow))
}

pub fn method_called(lab: Lab, word: Str) -> MethodId? {
  lab.methods.first_where(it => is_same_name(it.name, word))?.id
}

// The molecules that a name or a formula could stand for. Only a formula can have several. Formulas
// are matched as they're written, so that CH3OCH3 isn't taken for C2H5OH, nor Co for CO.
pub fn molecules_called(lab: Lab, word: Str) -> List<MoleculeId> {
  if lab.molecules.first_where(it => it.name == word) is some(named) { return [named.id] }
  if Formula.read(word) is some(formula) {
    return lab.molecules.filter(it => it.formula.text == formula.text).map(it => it.id)
  }

  named = lab.molecules.first_where(it => is_same_name(it.name, word)) else return []
  [named.id]
}

// There's none for a word that could be several.
pub fn molecule_called(lab: Lab, word: Str) -> MoleculeId? {
  [only] = molecules_called(lab, word) else return none
  only
}

// The molecule that a word stands for as its formula, and not as its name.
pub fn molecule_by_formula(lab: Lab, word: Str) -> MoleculeId? {
  if Formula.read(word) is none { return none }
  id = try molecule_called(lab, word)
  if lab.molecule(id).name == word { none } else { id }
}
