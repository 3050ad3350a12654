import ./helpers { add_molecule, empty_lab }

fn known_lab() -> Lab {
  var lab = empty_lab()
  add_molecule(edit lab, "Water", "H2O")
  add_molecule(edit lab, "1-butene", "C4H8")
  add_molecule(edit lab, "2-butene", "C4H8")
  add_molecule(edit lab, "Ethanol", "C2H5OH")
  lab
}

fn rewritten(typed: Str) -> Text {
  var lab = known_lab()
  reaction = read_reaction(edit lab, typed)
  written = write_reaction(lab, reaction)
  expect read_reaction(edit lab, written) == reaction
  written
}

fn balances(typed: Str) -> Bool {
  var lab = known_lab()
  reaction = read_reaction(edit lab, typed)
  is_balanced(lab, reaction)
}

test "molecules are found by name or by formula, with any arrow" {
  expect rewritten("2 water->(H2O)2") == "2 Water → (H2O)2"
  expect rewritten("CH4 + 2O2 <=> CO2 + 2H2O") == "CH4 + 2 O2 → CO2 + 2 Water"
  expect rewritten("1-Butene ⇌ 2 2-butene") == "1-butene → 2 2-butene"
  expect rewritten("NH4+ + OH- → NH3 + H2O") == "NH4+ + OH- → NH3 + Water"
}

test "a new formula becomes one molecule, and an isomer isn't taken for a known one" {
  var lab = known_lab()
  _ = read_reaction(edit lab, "CH3OCH3 + CH3OCH3 -> 2 C2H5OH")
  expect lab.molecules[3..].map(it => it.name) == ["Ethanol", "CH3OCH3"]
}

test "each mistake is named" {
  expect rewritten("water") fails :not_one_arrow
  expect rewritten("water -> water -> water") fails :not_one_arrow
  expect rewritten("water + -> water") fails :empty_term
  expect rewritten("water ->") fails :empty_term
  expect rewritten("0 water -> water") fails :bad_count
  expect rewritten("watr -> water") fails :unknown("watr")
  expect rewritten("3-butene -> water") fails :unknown("3-butene")
  expect rewritten("C4H8 -> water") fails :ambiguous("C4H8")
  expect rewritten("CO -> Co") fails :ambiguous("Co")
}

test "a reaction balances if its atoms and its charge do" {
  expect balances("CH4 + 2 O2 -> 2 H2O + CO2")
  expect not balances("CH4 + O2 -> CO2 + 2 H2O")
  expect not balances("OH- -> OH")
  expect balances("2 OH- -> H2O + O^2-")
  expect not balances("N2 -> CO")
}

test "a name that would read as a count and a molecule is refused" {
  var lab = known_lab()
  expect add_molecule(edit lab, "2 water", "H4O2") fails :name_has_signs
}

test "the word that's being typed is completed, after any count" {
  lab = known_lab()
  expect completions(lab, "water + 2 BUT").map(it => it.equation)
    == ["water + 2 1-butene", "water + 2 2-butene"]
  expect completions(lab, "2-butene→eth").map(it => it.equation) == ["2-butene→Ethanol"]
  expect completions(lab, "water -> ").is_empty() and completions(lab, "water").is_empty()
}
