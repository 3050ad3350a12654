// Reactions as a chemist writes them, such as "sulfuric acid + 2 water -> dihydrate".
import unicode
import ./edits
import ./formula { Atoms, Formula, Makeup }
import ./lab { Coefficient, Lab, Molecule, MoleculeId, Reaction, Term }
import ./names { arrows, is_same_name }

pub type Mistake = not_one_arrow | empty_term | bad_count | unknown(Text) | ambiguous(Text)

pub fn Mistake.message(self) -> Text {
  match self {
    :not_one_arrow => "Put one arrow, ->, between the reactants and the products."
    :empty_term => "A molecule is missing beside the arrow or a +."
    :bad_count => "A molecule's count has to be from 1 to 999."
    :unknown(word) => "“{word}” is neither one of your molecules nor a formula."
    :ambiguous(word) => "“{word}” could be more than one molecule, so use its name."
  }
}

// Each molecule is a name or a formula. A formula that the lab doesn't have is added to it.
pub fn read_reaction(edit lab: Lab, typed: Str) -> Reaction {
  var text = Text(typed)
  for arrow in arrows { text = text.replace(arrow, "→") }
  sides = text.split_text("→").list()
  [left, right] = sides else fail Mistake.not_one_arrow
  Reaction { reactants: read_side(edit lab, left), products: read_side(edit lab, right) }
}

// A + only separates molecules if it has a space on each side, since it's also an ion's charge.
fn read_side(edit lab: Lab, side: Str) -> List<Term> {
  var terms = List<Term>()
  padded = " {side} "
  for part in padded.split_text(" + ") { terms.push(read_term(edit lab, unicode.trim(part))) }
  terms
}

fn read_term(edit lab: Lab, text: Str) -> Term {
  if text.is_empty() { fail Mistake.empty_term }

  // A name may begin with a digit, as 2-butene does.
  digits = text.bytes.find_where(c => not c.is_digit()) else 0
  if digits == 0 or lab.molecules.any(it => is_same_name(it.name, text)) {
    return Term { count: 1, molecule: find_or_add(edit lab, text) }
  }

  if text[digits] is '-' | ',' { fail Mistake.unknown(text) }
  count = Coefficient.of(text[..digits].to_int() else 0) else fail Mistake.bad_count
  Term { count, molecule: find_or_add(edit lab, unicode.trim(text[digits..])) }
}

fn find_or_add(edit lab: Lab, word: Str) -> MoleculeId {
  if find_molecule(lab, word) is some(known) { return known }
  formula = Formula.read(word) else fail Mistake.unknown(word)
  edits.save_molecule(edit lab, none, word, formula) catch _ { fail Mistake.ambiguous(word) }
}

// There's none for a word that the lab doesn't know.
pub fn find_molecule(lab: Lab, word: Str) -> MoleculeId? {
  found = names.molecules_called(lab, word)
  if found.size > 1 { fail Mistake.ambiguous(word) }
  found.first()
}

pub fn write_reaction(lab: Lab, reaction: Reaction) -> Text {
  write_with(lab, reaction, molecule => copy molecule.name)
}

fn write_with(lab: Lab, reaction: Reaction, label: fn(Molecule) -> Text) -> Text {
  "{write_side(lab, reaction.reactants, label)} → {write_side(lab, reaction.products, label)}"
}

fn write_side(lab: Lab, terms: [Term], label: fn(Molecule) -> Text) -> Text {
  written = terms.map(term => {
    name = label(lab.molecule(term.molecule))
    if term.count == 1 { name } else { "{term.count} {name}" }
  })

  written.join(" + ")
}

// The energy of a reaction means nothing unless both sides have the same atoms and charge.
pub fn is_balanced(lab: Lab, reaction: Reaction) -> Bool {
  makeup_of(lab, reaction.reactants) == makeup_of(lab, reaction.products)
}

fn makeup_of(lab: Lab, terms: [Term]) -> Makeup {
  var atoms = Atoms(), charge = 0
  for term in terms {
    makeup = lab.molecule(term.molecule).formula.makeup
    for (symbol, count) in makeup.atoms { atoms.get_or_insert(symbol, 0) += count * term.count }
    charge += makeup.charge * term.count
  }

  Makeup(atoms, charge)
}

// What an equation would mean if it were saved.
pub data Reading { formulas: Text, is_balanced: Bool, new_molecules: List<Text> }

pub fn preview(lab: Lab, typed: Str) -> Reading {
  var trial = copy lab
  reaction = read_reaction(edit trial, typed)
  Reading {
    formulas: write_with(trial, reaction, molecule => molecule.formula.typeset()),
    is_balanced: is_balanced(trial, reaction),
    new_molecules: trial.molecules[lab.molecules.size..].map(it => it.name),
  }
}

// A molecule's name, and the equation with that in place of the word that's being typed.
pub data Completion { name: Text, equation: Text }

pub fn completions(lab: Lab, typed: Str) -> List<Completion> {
  var word: Str = typed
  for sign in arrows + [" + "] { word = word.split_text(sign).list().last() else word }
  word = word.trim_start()
  if word.cut(' ') is (count, some(rest)) and count.parse_digits(10) is not none { word = rest }
  if word.is_blank() or lab.molecules.any(it => is_same_name(it.name, word)) { return [] }

  start = typed[..typed.size - word.size]
  lab.molecules
    .filter(it => unicode.lower(it.name).contains(unicode.lower(word)))
    .map(it => Completion { name: it.name, equation: "{start}{it.name}" })
}
