// Chemical formulas. A molecule's size is its number of electrons, which follows from its formula.

// This is far beyond what any quantum chemistry method can reach.
pub const max_electrons = 100_000

pub type Electrons = Int where 1 <= it <= max_electrons

// The elements, in order of atomic number.
const periodic_table = """
  H He Li Be B C N O F Ne Na Mg Al Si P S Cl Ar K Ca Sc Ti V Cr Mn Fe Co Ni Cu Zn Ga Ge As Se Br Kr
  Rb Sr Y Zr Nb Mo Tc Ru Rh Pd Ag Cd In Sn Sb Te I Xe Cs Ba La Ce Pr Nd Pm Sm Eu Gd Tb Dy Ho Er Tm
  Yb Lu Hf Ta W Re Os Ir Pt Au Hg Tl Pb Bi Po At Rn Fr Ra Ac Th Pa U Np Pu Am Cm Bk Cf Es Fm Md No
  Lr Rf Db Sg Bh Hs Mt Ds Rg Cn Nh Fl Mc Lv Ts Og
  """
const symbols: List<Text> = periodic_table.words().list().map(symbol => Text(symbol))

const digits = ascii_set("0123456789")
const small_letters = ascii_set_where(c => c is 'a'..='z')

// How many atoms there are of each element, by its symbol.
pub type Atoms = Map<Text, Int>

// Atoms and a charge. Two spellings of one molecule have the same makeup, and so do isomers.
pub type Makeup { pub readonly atoms: List<(Text, Int)>, pub readonly charge: Int }
  // Each element comes once and in a fixed order, so `==` doesn't depend on the spelling.
  claim every i in 1..@atoms.size { @atoms[i - 1].0 < @atoms[i].0 }

pub fn Makeup.new(atoms: Atoms, charge: Int) -> Makeup {
  claim result.charge == charge and result.atoms.size == atoms.size
  claim every symbol, count in atoms { result.atoms.has((symbol, count)) }

  Makeup { atoms: atoms.map((symbol, count) => (symbol, count)).sorted(), charge }
}

pub type Formula {
  pub readonly text: Text,
  pub readonly makeup: Makeup,
  pub readonly electrons: Electrons,
}

// Reads a formula such as H2O, (CH3)2NH, H2SO4·2H2O, NH4+ or SO4^2-.
pub fn Formula.read(typed: Str) -> Formula? {
  text = typed.trim().replace(".", "·")
  (body, charge) = try split_charge(text)

  var atoms = Atoms()
  for part in body.split_text("·") {
    start = part.bytes.skip(0, digits)
    try add_atoms(edit atoms, try read_atoms(part[start..]), try read_count(part[..start]))
  }

  var protons = 0
  for symbol, count in atoms { protons += (try atomic_number(symbol)) * count }
  electrons = try Electrons.of(protons - charge)
  Formula { text: copy text, makeup: Makeup(atoms, charge), electrons }
}

pub Formula is StandIn {
  fn stand_in(self) -> Text { @text }
  fn from_stand_in(take text: Text) -> Formula? { Formula.read(text) }
}

// The formula as a journal would print it, with its counts lowered and its charge raised.
pub fn Formula.typeset(self) -> Text { lowered(@body()) + raised(@makeup.charge) }

// The ways in which someone might type it in a search: plainly or typeset, and with either dot.
pub fn Formula.spellings(self) -> List<Text> {
  charge = @makeup.charge
  amount = if charge.abs() > 1 { "^{charge.abs()}" } else { "" }
  plain_charge = amount + if charge > 0 { "+" } else if charge < 0 { "-" } else { "" }
  var found = Set.of([@text])
  for body in [Text(@body()), lowered(@body())] {
    for ending in [plain_charge, raised(charge)] {
      found.add(body + ending)
      found.add(body.replace("·", ".") + ending)
    }
  }

  found.keys()
}

// Its text without the charge.
fn Formula.body(self) -> Str {
  split_charge(@text)?.0 else panic("a formula's text has been read before")
}

fn lowered(body: Str) -> Text {
  var printed = ""
  for part in body.split_text("·") {
    if not printed.is_empty() { printed.add("·") }
    start = part.bytes.skip(0, digits)
    printed.add("{part[..start]}{with_digits(part[start..], "₀ ₁ ₂ ₃ ₄ ₅ ₆ ₇ ₈ ₉")}")
  }

  printed
}

fn raised(charge: Int) -> Text {
  var printed = ""
  if charge.abs() > 1 {
    printed.add(with_digits("{charge.abs()}", "⁰ ¹ ² ³ ⁴ ⁵ ⁶ ⁷ ⁸ ⁹"))
  }

  if charge != 0 {
    printed.add(if charge > 0 { "⁺" } else { "⁻" })
  }

  printed
}

fn with_digits(text: Str, replacements: Str) -> Text {
  var changed = Text(text)
  for digit, replacement in replacements.words().list() {
    changed = changed.replace("{digit}", replacement)
  }

  changed
}

fn atomic_number(symbol: Str) -> Int? { (try symbols.find_where(other => other == symbol)) + 1 }

// A charge of more than one needs a caret, since the 4 in NH4+ counts hydrogens.
fn split_charge(text: Str) -> (Str, Int)? {
  sign = if text.ends_with("+") { 1 } else if text.ends_with("-") { -1 } else { return (text, 0) }
  (body, amount) = text[..text.size - 1].cut('^')
  (body, sign * (try read_count(amount else "")))
}

// A count that's left out is one.
fn read_count(text: Str) -> Int? {
  if text.is_empty() { return 1 }
  count = try text.parse_digits(10)
  if 1 <= count <= max_electrons { Int(count) } else { none }
}

// Reads symbols and brackets, each of which may be followed by a count.
fn read_atoms(text: Str) -> Atoms? {
  var atoms = Atoms(), outer_groups = List<Atoms>(), at = 0
  while at < text.size {
    var group = Atoms()
    match text[at] {
      '(' | '[' => {
        outer_groups.push(replace(edit atoms, Atoms()))
        at += 1
        continue
      }
      ')' | ']' => {
        group = replace(edit atoms, try outer_groups.pop())
        at += 1
      }
      'A'..='Z' => {
        end = text.bytes.skip(at + 1, small_letters)
        group[text[at..end]] = 1
        at = end
      }
      else => return none
    }

    count_end = text.bytes.skip(at, digits)
    try add_atoms(edit atoms, group, try read_count(text[at..count_end]))
    at = count_end
  }

  if outer_groups.is_empty() { atoms } else { none }
}

// Returns none for an empty group, or if there would be more atoms than any molecule may have.
fn add_atoms(edit atoms: Atoms, group: Atoms, times: Int) -> ()? {
  if group.is_empty() { return none }
  for symbol, count in group {
    total = (atoms.get(symbol) else 0) + count * times
    if total > max_electrons { return none }
    atoms[symbol] = total
  }

  some(())
}
