fn electrons_in(text: Str) -> Int? { Formula.read(text)?.electrons }

fn typeset(text: Str) -> Text {
  (Formula.read(text) else panic("that's a formula")).typeset()
}

test "a formula's electrons are counted" {
  expect electrons_in("H2O") == 10
  expect electrons_in(" C10H16 ") == 76
  expect electrons_in("(CH3)2NH") == 26
  expect electrons_in("K3[Fe(CN)6]") == 161
  expect electrons_in("H2SO4·2H2O") == 70 and electrons_in("H2SO4.2H2O") == 70
  expect electrons_in("CO") == 14 and electrons_in("Co") == 27
  expect electrons_in("HIO3") == 78 and electrons_in("U") == 92 and electrons_in("Og") == 118
}

test "a charge adds or takes away electrons" {
  expect electrons_in("NH4+") == 10
  expect electrons_in("OH-") == 10
  expect electrons_in("SO4^2-") == 50
  expect electrons_in("Fe^3+") == 23
}

test "what isn't a formula is refused" {
  for text in ["", "water", "Xx2", "H0", "(H2O", "H2O)", "()", "H2 O", "H2O·", "2", "+", "Hä"] {
    expect Formula.read(text) is none
  }
}

test "a formula needs an electron, and can't have absurdly many" {
  expect electrons_in("H100000") == 100_000
  for text in ["H+", "H100001", "((((C99999)99999)99999)99999)99999", "C99999999999999999999"] {
    expect Formula.read(text) is none
  }
}

test "counts are lowered and charges raised, but a leading count stays on the line" {
  expect typeset("(CH3)2NH") == "(CH₃)₂NH"
  expect typeset("H2SO4.2H2O") == "H₂SO₄·2H₂O"
  expect typeset("NH4+") == "NH₄⁺" and typeset("SO4^2-") == "SO₄²⁻"
}

test "a formula that's read is read the same after it's saved" (picks: List<u8>) {
  pieces = ["H", "C", "Cl", "2", "10", "(", ")", ".", "^", "+", "-", " ", "ä"]
  formula = Formula.read(picks.map(pick => pieces[Int(pick) % pieces.size]).join("")) else return
  expect Formula.from_stand_in(formula.stand_in()) == formula
  expect not formula.typeset().is_empty()
}
