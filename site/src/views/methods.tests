import test_tabs { BrowserTab, css, role }
import ../pages { Shares, changes_shown, open_lab, shares }
import ../rules/helpers { add_timing, water_lab }

with test_tabs

fn open_methods() -> BrowserTab {
  var lab = water_lab(1000)
  add_timing(edit lab, "water", "High", 10)
  tab = open_lab(lab)
  tab.click("Methods")
  tab
}

fn numbers(tab: BrowserTab, selector: Str, attributes: [Str]) -> List<F64> {
  attributes.map(
    name => (tab.attribute(css(selector), name) else "").replace("%", "").to_float() else -1.0
  )
}

test "each method says what its estimates rest on" {
  expect open_methods().texts(css(".method p")) == [
    "2 timings, up to 20 electrons. Its cost grows as size to the power 2.0, where the textbook says 2.",
    "1 timing, up to 20 electrons. Its cost is taken to grow by the textbook's power, 1.",
  ]
}

// From 10 to 50 electrons, 20 is log 2 / log 5 = 43.07% of the way, and 30 is 68.26%. From 100
// hours down to 1, 40 is 19.9% of the way, 90 is 2.29% and 2 is 84.95%.
test "the chart's line is solid as far as the largest timing, and dashed from there" {
  tab = open_methods()
  expect tab.texts(css(".size-tick")) == ["10", "20", "50"]
  expect tab.texts(css(".cost-tick")) == ["1", "10", "100"]
  ends = ["x1", "y1", "x2", "y2"]
  expect numbers(tab, "g.series-0 .timed", ends) == [0.0, 50.0, 43.07, 19.9]
  expect numbers(tab, "g.series-0 .beyond", ends) == [43.07, 19.9, 68.26, 2.29]
  expect numbers(tab, "g.series-1 circle", ["cx", "cy"]) == [43.07, 84.95]
  expect tab.count(css("g.series-0 circle")) == 2
}

test "ranking the methods the other way round replans" {
  tab = open_methods()
  tab.press_in("Move Low", "space")
  tab.press("up")
  tab.press("space")
  expect changes_shown(tab)[0] == "Upgraded Dimer High → Low" and shares(tab).planned == "4 h"
}

test "a steeper power raises only the estimates beyond the timings" {
  tab = open_methods()
  tab.click("Edit High")
  tab.type("Textbook power", "3")
  tab.click("Save")
  expect shares(tab) is Shares { planned: "60 h", uncertain: "135 h", .. }
}

test "a method can be added and deleted, but not one that has timings" {
  tab = open_methods()
  tab.click("Add method")
  tab.click("Save")
  expect tab.texts(role(:alert)) == ["Give it a name."]
  tab.type("Name", "xTB")
  tab.click("Save")
  expect tab.texts(css(".method p"))[2] == "It needs a timing before it can be planned."
  tab.click("Delete xTB")
  tab.click("Delete Low")
  expect tab.texts(css(".method h3")) == ["High", "Low"]
  expect tab.is_visible("It has timings, so delete those first.")
}
