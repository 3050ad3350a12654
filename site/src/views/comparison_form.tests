import test_tabs { css, open_tab, role }
import ../pages { changes_shown, chosen, open_lab, set_allowance, shares }
import ../rules/helpers { water_lab }

with test_tabs

test "a comparison is added from equations, with the new molecules that they name" {
  tab = open_lab(water_lab(1000))
  tab.click("Add comparison")
  tab.type("Name", "Protons")
  tab.type("Reaction 1", "2 H2O -> H3O+ + OH-")
  tab.click("Another reaction")
  tab.type("Reaction 3", "ammonia + water -> OH-")
  expect tab.texts(css(".equation small")).filter(it => it != "") == [
    "2 H₂O → H₃O⁺ + OH⁻ balances. Adds H3O+ and OH-.",
    "NH₃ + H₂O → OH⁻ doesn't balance. Adds OH-.",
  ]

  tab.click("Save")
  expect tab.texts(css(".reaction"))[3] == "2 water → H3O+ + OH-"

  // Each ion has ten electrons, so the two add 20 hours to the 60.
  expect shares(tab).planned == "80 h" and changes_shown(tab).is_empty()
  set_allowance(tab, 160)
  expect changes_shown(tab) == ["Downgraded Protons High → Low"]
}

test "an equation has no bare proton, and a count before a cluster counts the whole cluster" {
  tab = open_tab("/")
  tab.click("Add comparison")
  for (typed, feedback) in [
    ("ammonia + H+ -> NH4+", "“H+” is neither one of your molecules nor a formula."),
    ("2H2O.H2SO4 -> acid dihydrate", "2 H₂O·H₂SO₄ → H₂SO₄·2H₂O doesn't balance. Adds H2O.H2SO4."),
    ("H2SO4.2H2O -> acid dihydrate", "H₂SO₄·2H₂O → H₂SO₄·2H₂O balances."),
  ] {
    tab.type("Reaction 1", typed)
    expect tab.texts(css(".equation small"))[0] == feedback
  }
}

test "a molecule's name is offered as it's typed" {
  tab = open_lab(water_lab(1000))
  tab.click("Add comparison")
  tab.type("Reaction 1", "dimer + water -> tri")
  tab.click(role(:option, "trimer"))
  expect tab.value("Reaction 1") == "dimer + water -> trimer"
}

test "a refused comparison leaves none of its molecules behind" {
  tab = open_lab(water_lab(1000))
  before = tab.stored(:local, "lab")
  tab.click("Add comparison")
  tab.type("Name", "Air")
  tab.click("Save")
  expect tab.texts(role(:alert)) == ["Write at least one reaction."]
  tab.type("Reaction 1", "3 O2 -> 2 O3")
  tab.type("Reaction 2", "O3 -> smog")
  tab.click("Save")
  expect tab.has_text(role(:alert), "“smog” is neither")
  tab.click("Cancel")
  expect tab.stored(:local, "lab") == before and tab.is_disabled("Undo")
}

test "an edited comparison keeps its pin, and is dropped below its roughest method" {
  tab = open_lab(water_lab(50))
  tab.click("Pin Trimer at Low")
  tab.click("Edit Trimer")
  expect tab.value("Reaction 1") == "trimer → water + water + water"
  tab.type("Roughest useful method", "High")
  tab.click("Save")
  expect tab.texts(css(".dropped header .badge")) == ["Dropped", "Pin not met"]
}

test "a pin from another tab doesn't stop an open form from saving, and is kept" {
  (first, second) = (open_lab(water_lab(104)), open_tab("/"))
  first.click("Edit Trimer")
  second.click("Pin Trimer at High")
  first.type("Name", "Ring")
  first.click("Save")
  expect second.attribute("Pin Ring at High", "aria-pressed") == "true"
}

test "deleting a comparison frees its hours" {
  tab = open_lab(water_lab(110))
  tab.click("Delete Dimer")
  expect chosen(tab) == ["High", "High"]
  tab.click("Delete Trimer")
  tab.click("Delete Swap")
  expect tab.count(css(".panel .empty")) == 1 and shares(tab).free == "110 h"
}
