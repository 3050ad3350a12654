// The example in README.md, step by step. Change the two together.
import test_tabs { css, open_tab }
import ./pages {
  Shares, all_shares, changes_shown, chosen, column_of, paste, save_form, shares, submit,
}

with test_tabs

test "the README's example leads from an empty lab to a replan" {
  tab = open_tab("/")
  tab.click("Start your own")
  tab.click("Replace")
  tab.click("Edit allowance")
  save_form(tab, [("Allowance", "1000"), ("Reserve", "50")])

  tab.click("Methods")
  for (name, power) in [("CCSD(T)", "7"), ("MP2", "5")] {
    tab.click("Add method")
    save_form(tab, [("Name", name), ("Textbook power", power)])
  }

  paste(tab, """
    water, H2O, CCSD(T), 1, 0:30
    dimer, (H2O)2, CCSD(T), 1, 30
    dimer, , MP2, 1, 2
    """)
  expect tab.texts(css("dialog li b")) == ["water", "dimer"]
  tab.click("Close")

  tab.click("Plan")
  for (name, reaction) in [
    ("Two waters", "2 water -> dimer"), ("Three waters", "3 water -> (H2O)3"),
  ] {
    tab.click("Add comparison")
    tab.type("Name", name)
    tab.type("Reaction 1", reaction)
    tab.click("Save")
  }

  expect chosen(tab) == ["CCSD(T)", "CCSD(T)"]
  expect shares(tab)
    == Shares { planned: "31 h", uncertain: "898 h", free: "21 h?", reserve: "50 h" }
  tab.click("Jobs")
  expect column_of(tab, 1) == ["(H2O)3 (H₂O)₃", "dimer (H₂O)₂", "water H₂O"]
  expect column_of(tab, 4) == ["16", "1", "1"] and column_of(tab, 6) == ["898 h?", "30 h", "1 h"]

  submit(tab, "dimer by CCSD(T)")
  expect all_shares(tab).running == "30 h"

  paste(tab, "dimer, , CCSD(T), 1, 45, Finished")
  expect shares(tab).spent == "45 h"
  expect changes_shown(tab) == ["Downgraded Three waters CCSD(T) → MP2"]
  tab.click("Accept plan")
  expect changes_shown(tab).is_empty()
}
