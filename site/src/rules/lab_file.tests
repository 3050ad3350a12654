import json
import ./helpers { add_molecule, add_timing, water_lab }

// Why a file isn't opened, once this change has been made to it by hand.
fn refusal_after(change: fn(edit Lab)) -> Flaw? {
  var lab = water_lab(100)
  change(edit lab)
  _ = read(json.encode(lab)) catch flaw { return flaw }
  none
}

fn with_next_id(next_id: Int) -> Text {
  lab = water_lab(100)
  json.encode(lab).replace(`"next_id":` + "{lab.next_id}", `"next_id":` + "{next_id}")
}

test "a molecule's name is held to what its form refuses" {
  for (name, refusal) in [
    ("a + b", Refusal.name_has_signs),
    ("a->b", :name_has_signs),
    (" 2 water", :name_has_signs),
    (" ", :no_name),
    ("TRIMER ", :name_taken),
  ] {
    expect refusal_after(lab => lab.molecules[1].name = name)
      == some(:refused("the molecule “{name}”", refusal))
  }
}

test "so are the methods, the comparisons and the reserve" {
  expect refusal_after(lab => lab.methods[1].name = "high")
    == some(:refused("the method “High”", :name_taken))
  expect refusal_after(lab => lab.comparisons[2].name = "Dimer")
    == some(:refused("the comparison “Dimer”", :name_taken))
  expect refusal_after(lab => lab.comparisons[2].reactions.clear())
    == some(:refused("the comparison “Swap”", :no_reactions))
  expect refusal_after(lab => lab.comparisons[2].reactions[0].products.clear())
    == some(:refused("the comparison “Swap”", :empty_side))
  expect refusal_after(lab => lab.comparisons[2].reactions[0].reactants.clear())
    == some(:refused("the comparison “Swap”", :empty_side))
  expect refusal_after(lab => lab.budget.reserve = 101)
    == some(:refused("its reserve", :reserve_too_large))
  expect refusal_after(lab => lab.budget.reserve = 100) is none
}

test "a name is trimmed, as it is in a form" {
  var lab = water_lab(100)
  lab.molecules[0].name = " water "
  expect read(json.encode(lab)) == water_lab(100)
}

test "a file whose ids have run past the last one isn't opened" {
  expect read(with_next_id(Int.max_value())) fails :not_a_lab
  expect read(with_next_id(max_next_id + 1)) fails :not_a_lab
}

test "a lab that takes its last id refuses new records, and can still be edited and opened" {
  var lab = read(with_next_id(max_next_id - 1))
  ozone = add_molecule(edit lab, "ozone", "O3")
  expect add_molecule(edit lab, "oxygen", "O2") fails :out_of_ids
  expect add_timing(edit lab, "ozone", "Low", 1) fails :out_of_ids
  _ = edits.save_molecule(edit lab, ozone, "otsoni", copy lab.molecule(ozone).formula)
  expect read(json.encode(lab)) == lab
}
