import json
import test_tabs { BrowserTab, css, open_tab, role }
import ../pages { Shares, column_of, open_lab, search, shares, submit }
import ../rules/changes
import ../rules/helpers { add_running, add_timing, ample_time, water_lab }

with test_tabs

fn open_molecules() -> BrowserTab {
  var lab = water_lab(104)
  add_timing(edit lab, "ammonia", "Low", 1, outcome: :earlier)
  tab = open_lab(lab)
  tab.click("Molecules")
  tab
}

test "each molecule has its cost by each method, with the planned jobs highlighted" {
  tab = open_molecules()
  expect column_of(tab, 1) == ["water", "ammonia", "dimer", "trimer"]
  expect column_of(tab, 3) == ["10", "10", "20", "30"]
  expect column_of(tab, 4) == ["10 h", "10 h", "40 h", "90 h?"]
  expect column_of(tab, 5) == ["1 h", "Done", "2 h", "3 h?"]
  expect tab.texts(css("mark")) == ["10 h", "1 h", "10 h", "40 h", "3 h?"]
}

test "a new molecule is sized from its formula, and priced at once" {
  tab = open_molecules()
  tab.click("Add molecule")
  tab.type("Name", "Water")
  tab.type(css("input[aria-label=Formula]"), "so3")
  tab.click("Save")
  expect tab.has_text(role(:alert), "That formula can't be read.")
  tab.type(css("input[aria-label=Formula]"), "SO3")
  expect tab.texts(css(".preview")) == ["SO₃ has 40 electrons."]
  tab.click("Save")
  expect tab.texts(role(:alert)) == ["That name is already in use."]
  tab.type("Name", "sulfur trioxide")
  tab.click("Save")
  expect column_of(tab, 4)[4] == "160 h?"
  tab.click("Delete sulfur trioxide")
  expect column_of(tab, 1).size == 4
}

test "a renamed molecule is renamed in its reactions, and can't be deleted from under them" {
  tab = open_molecules()
  tab.click("Edit water")
  tab.type("Name", "vesi")
  tab.click("Save")
  tab.click("Delete vesi")
  expect tab.is_visible("A comparison uses it, so change that first.")
  tab.click("Plan")
  expect tab.texts(css(".reaction"))[0] == "dimer → vesi + vesi"
}

fn save_formula(tab: BrowserTab, molecule: Str, formula: Str) {
  tab.click("Molecules")
  tab.click("Edit {molecule}")
  tab.type(role(:field, "Formula"), formula)
  tab.click("Save")
}

test "in the example, the page asks before it gives ammonia's timing to C60" {
  tab = open_tab("/")
  before = shares(tab)
  save_formula(tab, "ammonia", "C60")
  expect shares(tab) == before
  expect tab.is_visible("Change ammonia from NH₃ to C₆₀?")
  expect tab.is_visible("Its 1 timing would count for C₆₀, and so would any results.")
  tab.click("Don't change it")
  tab.click("Cancel")
  expect shares(tab) == before and tab.stored(:local, "lab") is none and tab.is_disabled("Undo")

  save_formula(tab, "ammonia", "C60")
  tab.click("Change the formula")
  expect tab.count(css("dialog")) == 0 and column_of(tab, 2).has("C₆₀")
  expect shares(tab) is Shares { planned: "91 h", uncertain: "0 h", .. }
}

test "in the example, the page asks before it gives water's running job to H2S" {
  tab = open_tab("/")
  submit(tab, "water by DLPNO-CCSD(T)")
  save_formula(tab, "water", "H2S")
  expect tab.is_visible("Its 1 running job would count for H₂S, and so would any results.")
  expect not column_of(tab, 2).has("H₂S")
  tab.click("Change the formula")
  expect tab.count(css("dialog")) == 0 and column_of(tab, 2).has("H₂S")
}

test "the page asks about a new formula again if another tab has submitted a job meanwhile" {
  var lab = water_lab(104)
  tab = open_lab(lab)
  save_formula(tab, "dimer", "H2S")
  add_running(edit lab, "dimer", "Low")
  tab.store(:local, "lab", json.encode(lab), is_heard: each(true, false))
  tab.click("Change the formula")
  expect tab.is_visible(
    "Its 2 timings and 1 running job would count for H₂S, and so would any results."
  )
}

test "another spelling, or a molecule without timings, is saved without a question" {
  tab = open_tab("/")
  for (molecule, formula, printed) in [("ammonia", "H3N", "H₃N"), ("water", "H2S", "H₂S")] {
    save_formula(tab, molecule, formula)
    expect tab.count(css("dialog")) == 0 and column_of(tab, 2).has(printed)
  }
}

test "a new charge is asked about, but a new name isn't, nor a form that would be refused" {
  tab = open_molecules()
  tab.click("Edit dimer")
  tab.type("Name", "water")
  tab.type(role(:field, "Formula"), "(H2O)2+")
  tab.click("Save")
  expect tab.texts(role(:alert)) == ["That name is already in use."]
    and tab.count(css("dialog")) == 1
  tab.type("Name", "pair")
  tab.click("Save")
  expect tab.is_visible("Its 2 timings would count for (H₂O)₂⁺, and so would any results.")
  tab.press("escape")
  expect column_of(tab, 1).has("dimer") and tab.count(role(:alert)) == 0

  tab.type(role(:field, "Formula"), "(H2O)2")
  tab.click("Save")
  expect tab.count(css("dialog")) == 0 and column_of(tab, 1).has("pair")
}

test "the page asks about a new formula again if another tab has added a timing meanwhile" {
  var lab = water_lab(104)
  changes.accept(edit lab, ample_time)
  tab = open_lab(lab)
  tab.click("Molecules")
  tab.click("Edit water")
  tab.type(role(:field, "Formula"), "H2S")
  for (count, button) in [("1 timing", "Save"), ("2 timings", "Change the formula")] {
    add_timing(edit lab, "water", "Low", 1)
    tab.store(:local, "lab", json.encode(lab), is_heard: each(true, false))
    tab.click(button)
    expect tab.is_visible("Its {count} would count for H₂S, and so would any results.")
    expect tab.stored(:local, "lab") == json.encode(lab)
  }

  tab.click("Change the formula")
  expect tab.count(css("dialog")) == 0 and column_of(tab, 2).has("H₂S")
}

test "agreeing to a new formula doesn't undo what another tab has saved of that molecule" {
  (first, second) = (open_molecules(), open_tab("/"))
  save_formula(first, "dimer", "C60")
  save_formula(second, "dimer", "H4O2")
  first.click("Change the formula")
  expect first.has_text(role(:alert), "another tab") and column_of(second, 2).has("H₄O₂")
}

test "a search finds a formula that's typed plainly or as it's shown, here and on Jobs" {
  tab = open_tab("/")
  with_water: List<Text> = ["acid dihydrate", "acid hydrate", "water"]
  tab.click("Molecules")
  expect search(tab, "H2O") == with_water and search(tab, "H₂O") == with_water
  expect search(tab, "H2SO4").size == 8

  tab.click("Add molecule")
  tab.type("Name", "ammonium")
  tab.type(css("input[aria-label=Formula]"), "NH4+")
  tab.click("Save")
  expect search(tab, "NH4+") == ["ammonium"] and search(tab, "NH₄⁺") == ["ammonium"]

  tab.click("Jobs")
  expect search(tab, "H2O") == with_water
  tab.click("Mark 3 jobs as submitted")
  expect tab.count(css(".running-jobs")) == 1 and search(tab, "H2O") == with_water
}
