import test_tabs { BrowserTab, role }
import ../pages { Shares, column_of, open_lab, shares }
import ../rules/helpers { add_timing, water_lab }

with test_tabs

fn open_timings() -> BrowserTab {
  var lab = water_lab(1000)
  add_timing(edit lab, "water", "High", 3, cores: 4, outcome: :failed)
  tab = open_lab(lab)
  tab.click("Timings")
  tab
}

test "the timings are listed with the newest first, and what each was charged" {
  tab = open_timings()
  expect column_of(tab, 1) == ["water", "dimer", "dimer"]
  expect column_of(tab, 2) == ["10", "20", "20"]
  expect column_of(tab, 3) == ["High", "Low", "High"]
  expect column_of(tab, 4) == ["4", "1", "1"]
  expect column_of(tab, 5) == ["3 h", "2 h", "40 h"]
  expect column_of(tab, 6) == ["Failed", "Timing only", "Timing only"]
  expect column_of(tab, 7) == ["12 h", "0 h", "0 h"]
}

test "correcting a timing changes the estimates, and deleting one gives back its charge" {
  tab = open_timings()
  tab.click("Edit dimer by High")
  expect tab.value("Wall time") == "40:00:00"
  tab.type("Wall time", "20")
  tab.click("Save")

  // The curve now gives water 5 hours, but it failed after 9.2 hours of work.
  expect shares(tab) is Shares { spent: "12 h", planned: "25 h", uncertain: "55 h", .. }
  tab.click("Delete water by High")
  expect shares(tab) is Shares { spent: "0 h", planned: "30 h", uncertain: "45 h", .. }
}

test "timing the largest molecule leaves nothing uncertain" {
  tab = open_timings()
  tab.click("Add timing")
  tab.click("Save")
  expect tab.texts(role(:alert)) == ["Fill in every field."]
  tab.type("Molecule", "trimer")
  tab.type("Method", "High")
  tab.type("Cores", "1")
  tab.type("Wall time", "90")
  tab.type("Outcome", "Timing only")
  expect tab.is_visible("90 h on 1 core. The allowance is charged 0 h.")
  tab.click("Save")
  expect shares(tab) is Shares { spent: "12 h", planned: "150 h", uncertain: "0 h", .. }
}
