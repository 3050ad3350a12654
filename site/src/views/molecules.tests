import test_tabs { BrowserTab, css, role }
import ../pages { column_of, open_lab }
import ../rules/helpers { add_timing, water_lab }

with test_tabs

fn open_molecules() -> BrowserTab {
  var lab = water_lab(104)
  add_timing(edit lab, "ammonia", "Low", 1, outcome: :earlier)
  tab = open_lab(lab)
  tab.click("Molecules")
  tab
}

test "each molecule has its cost by each method, with the planned jobs highlighted" {
  tab = open_molecules()
  expect column_of(tab, 1) == ["water", "ammonia", "dimer", "trimer"]
  expect column_of(tab, 3) == ["10", "10", "20", "30"]
  expect column_of(tab, 4) == ["10 h", "10 h", "40 h", "90 h?"]
  expect column_of(tab, 5) == ["1 h", "Done", "2 h", "3 h?"]
  expect tab.texts(css("mark")) == ["10 h", "1 h", "10 h", "40 h", "3 h?"]
}

test "a new molecule is sized from its formula, and priced at once" {
  tab = open_molecules()
  tab.click("Add molecule")
  tab.type("Name", "Water")
  tab.type(css("input[aria-label=Formula]"), "so3")
  tab.click("Save")
  expect tab.has_text(role(:alert), "That formula can't be read.")
  tab.type(css("input[aria-label=Formula]"), "SO3")
  expect tab.texts(css(".preview")) == ["SO₃ has 40 electrons."]
  tab.click("Save")
  expect tab.texts(role(:alert)) == ["That name is already in use."]
  tab.type("Name", "sulfur trioxide")
  tab.click("Save")
  expect column_of(tab, 4)[4] == "160 h?"
  tab.click("Delete sulfur trioxide")
  expect column_of(tab, 1).size == 4
}

test "a renamed molecule is renamed in its reactions, and can't be deleted from under them" {
  tab = open_molecules()
  tab.click("Edit water")
  tab.type("Name", "vesi")
  tab.click("Save")
  tab.click("Delete vesi")
  expect tab.is_visible("A comparison uses it, so change that first.")
  tab.click("Plan")
  expect tab.texts(css(".reaction"))[0] == "dimer → vesi + vesi"
}
