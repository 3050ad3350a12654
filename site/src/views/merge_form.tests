import json
import test_tabs { BrowserTab, css, open_tab, role }
import ../pages {
  Shares, all_shares, changes_shown, column_of, correct_timing, merge_into_only_choice,
  open_as_colleague, open_lab, paste, running_shown, save_to_file, shares, start_merge, submit,
}
import ../rules/changes
import ../rules/edits
import ../rules/equation
import ../rules/helpers { add_molecule, add_running, add_timing, ample_time, hydrogen_lab }
import ../rules/lab { Lab }

with test_tabs

fn big_lab() -> Lab {
  var lab = hydrogen_lab()
  add_molecule(edit lab, "big", "(H20)2")
  changes.accept(edit lab, ample_time)
  lab
}

fn split_lab() -> Lab {
  var lab = big_lab()
  reaction = equation.read_reaction(edit lab, "big + H40 -> 2 H10 + 2 H30")
  edits.save_comparison(edit lab, none, "Split", [reaction], none)
  lab
}

fn reactions_shown(tab: BrowserTab) -> List<Text> {
  tab.click("Plan")
  tab.texts(css(".reaction"))
}

fn jobs_summary(tab: BrowserTab) -> Text {
  tab.click("Jobs")
  tab.texts(css(".panel hgroup p"))[0]
}

test "in the example, merging vesi gives water its result" {
  tab = open_tab("/")
  paste(tab, "vesi,H2O,DLPNO-CCSD(T),1,0:15,Finished")
  tab.click("Close")
  expect shares(tab).spent == "1,870 h" and shares(tab).free == "96 h?"
  expect jobs_summary(tab).starts_with("18 jobs,")

  start_merge(tab, "vesi")
  expect tab.is_visible("1 timing, 0 running jobs and 0 reactions would move from vesi to water.")
  tab.click("Merge")
  expect tab.is_visible("Merged “vesi” into “water”. Undo takes it back.")
  expect not column_of(tab, 1).has("vesi") and column_of(tab, 1)[0] == "water"
  expect tab.texts(css("thead th"))[4] == "DLPNO-CCSD(T)" and column_of(tab, 5)[0] == "Done"
  tab.click("Timings")
  expect tab.texts(css("tbody tr:first-child > *"))[..7]
    == ["water", "10", "DLPNO-CCSD(T)", "1", "15 min", "Finished", "1 h"]
  expect shares(tab).spent == "1,870 h" and shares(tab).free == "97 h?"
  expect jobs_summary(tab).starts_with("17 jobs,")
}

test "a merge can be cancelled, replaces the molecule in its reactions, and is undone at once" {
  tab = open_lab(split_lab())
  before = tab.stored(:local, "lab")
  expect shares(tab).planned == "246 h" and jobs_summary(tab).starts_with("4 jobs,")
  start_merge(tab, "big")
  expect tab.is_visible("0 timings, 0 running jobs and 1 reaction would move from big to H40.")
  tab.click("Cancel")
  expect tab.stored(:local, "lab") == before and tab.is_disabled("Undo")

  merge_into_only_choice(tab, "big")
  expect reactions_shown(tab)[1] == "H40 + H40 → 2 H10 + 2 H30"
  expect shares(tab).planned == "159 h" and jobs_summary(tab).starts_with("3 jobs,")
  expect column_of(tab, 1)[0] == "H40 H₄₀" and column_of(tab, 7)[0] == "Shared Join · Split"

  tab.click("Undo")
  expect reactions_shown(tab)[1] == "big + H40 → 2 H10 + 2 H30" and shares(tab).planned == "246 h"
  expect tab.stored(:local, "lab") == before and tab.is_disabled("Undo")
}

test "a comparison that a merge makes room for is listed as restored" {
  var lab = split_lab()
  lab.budget.allowance = 200
  tab = open_lab(lab)
  expect tab.texts(css(".comparison.dropped h3")) == ["Split"] and changes_shown(tab).is_empty()
  merge_into_only_choice(tab, "big")
  expect changes_shown(tab) == ["Restored Split nothing → M"] and shares(tab).free == "41 h"
}

test "the chosen molecule keeps its name and formula, through a reload and in a file" {
  tab = open_lab(big_lab())
  merge_into_only_choice(tab, "H40")
  colleague = open_as_colleague(save_to_file(tab))
  if each(false, true) { tab.reload() }

  for it in [tab, colleague] {
    expect reactions_shown(it) == ["H10 + H30 → big"] and shares(it).planned == "159 h"
    it.click("Molecules")
    expect column_of(it, 1) == ["H10", "H30", "big"] and column_of(it, 2)[2] == "(H₂₀)₂"
    it.click("Timings")
    expect column_of(it, 1)[0] == "big" and column_of(it, 5)[0] == "50 h"
  }
}

test "a running job moves with its cores and its limit" {
  var lab = big_lab()
  add_running(edit lab, "big", "M", cores: 4, limit: 30)
  tab = open_lab(lab)
  tab.click("Jobs")
  expect running_shown(tab) == ["big (H₂₀)₂, M, 4, 30 h, 87 h, No planned comparison needs it"]
  expect all_shares(tab).free == "754 h"

  start_merge(tab, "big")
  expect tab.is_visible("0 timings, 1 running job and 0 reactions would move from big to H40.")
  tab.click("Merge")
  tab.click("Jobs")
  expect running_shown(tab) == ["H40 H₄₀, M, 4, 30 h, 87 h, Join"]
  expect all_shares(tab) == Shares { running: "87 h", planned: "72 h", free: "841 h" }
}

test "a failed job stays charged, and raises the chosen molecule's estimate" {
  tab = open_lab(big_lab())
  paste(tab, "big,,M,2,72,Failed")
  expect shares(tab) == Shares { spent: "144 h", planned: "159 h", free: "697 h" }
  merge_into_only_choice(tab, "big")
  tab.click("Jobs")
  expect [1, 4, 6].map(number => column_of(tab, number)[0]) == ["H40 H₄₀", "4", "144 h?"]
  expect shares(tab)
    == Shares { spent: "144 h", planned: "72 h", uncertain: "144 h", free: "640 h?" }
}

test "a job whose failure was pasted under the other name runs on after a merge, until taken back" {
  tab = open_lab(big_lab())
  submit(tab, "H40 by M")
  paste(tab, "big,,M,2,72,TIMEOUT")
  merge_into_only_choice(tab, "big")
  expect all_shares(tab)
    == Shares { spent: "144 h", running: "144 h?", planned: "72 h", free: "640 h?" }
  tab.click("Jobs")
  tab.click("Take back H40 by M")
  expect shares(tab)
    == Shares { spent: "144 h", planned: "72 h", uncertain: "144 h", free: "640 h?" }
}

test "only the others with the same atoms and charge are offered" {
  var lab = big_lab()
  add_molecule(edit lab, "ion", "H40+")
  tab = open_lab(lab)
  start_merge(tab, "big")
  expect tab.texts(css("dialog option")) == ["Choose…", "H40 (H₄₀)"]
  for name in ["ion", "H30"] {
    tab.click("Cancel")
    start_merge(tab, name)
    expect tab.has_text(css("dialog"), "No other molecule has the same atoms and charge as {name}")
    expect tab.is_disabled("Merge")
  }
}

test "of several molecules to merge into, none is chosen for you" {
  var lab = split_lab()
  add_molecule(edit lab, "iso", "H39H")
  tab = open_lab(lab)
  start_merge(tab, "big")
  expect tab.is_disabled("Merge")
  tab.type("Merge into", "iso (H₃₉H)")
  tab.click("Merge")
  expect reactions_shown(tab)[1] == "iso + H40 → 2 H10 + 2 H30"
}

fn advice_on_merging(tab: BrowserTab, name: Str) -> List<Text> {
  start_merge(tab, name)
  expect tab.is_disabled("Merge") and tab.has_text(role(:alert), "They can't be merged yet")
  advice = tab.texts(css(".clashes li"))
  tab.click("Cancel")
  advice
}

test "two results by one method stop a merge, until the page's advice is followed" {
  var lab = big_lab()
  edits.save_method(edit lab, none, "N", 3, 100)
  add_timing(edit lab, "big", "M", 60, outcome: :finished)
  add_timing(edit lab, "H40", "M", 50, outcome: :finished)
  add_timing(edit lab, "big", "N", 7, outcome: :finished)
  add_timing(edit lab, "H40", "N", 8, outcome: :earlier)
  tab = open_lab(lab)
  name = each("big", "H40")
  expect advice_on_merging(tab, name) == [
    "By M, both have a result. Under Timings, change one from Finished to Failed, which keeps its hours charged. If it's one job that was entered twice, delete one instead.",
    "By N, both have a result. Under Timings, change the Earlier result of H40 to Timing only.",
  ]
  expect tab.is_disabled("Undo") and shares(tab).spent == "117 h"

  correct_timing(tab, 1, [("Outcome", "Timing only")])
  expect advice_on_merging(tab, name).size == 1
  correct_timing(tab, 3, [("Outcome", "Failed")])
  merge_into_only_choice(tab, name)
  expect shares(tab).spent == "117 h"
}

test "a running job stops a merge, if the other molecule is running or has a result" {
  var lab = big_lab()
  add_running(edit lab, "big", "M")
  is_done = each(false, true)
  if is_done {
    add_timing(edit lab, "H40", "M", 50, outcome: :earlier)
  } else {
    add_running(edit lab, "H40", "M")
  }

  tab = open_lab(lab)
  name = each("big", "H40")
  why = if is_done {
    "big is running, and the other has a result. If that's this job's result, take the job back under Jobs. Otherwise cancel it"
  } else {
    "both are running. If it's one job that was recorded twice, take one back under Jobs. Otherwise cancel one"
  }

  expect advice_on_merging(tab, name) == [
    "By M, {why} on the machine, and enter its time as Failed, or take it back if it never started.",
  ]

  tab.click("Jobs")
  tab.click("Enter timing for big by M")
  tab.type("Wall time", "3")
  tab.type("Outcome", "Failed")
  tab.click("Save")
  merge_into_only_choice(tab, name)
  expect all_shares(tab).spent == "3 h"
}

test "a job whose result was pasted under the other name is charged once" {
  var lab = big_lab()
  add_running(edit lab, "H40", "M")
  tab = open_lab(lab)
  paste(tab, "big,,M,1,50,COMPLETED")
  expect advice_on_merging(tab, "big")[0].contains("take the job back under Jobs")
  tab.click("Jobs")
  tab.click("Take back H40 by M")
  merge_into_only_choice(tab, "big")
  expect all_shares(tab) is Shares { spent: "50 h", running: "0 h", planned: "72 h", .. }
}

test "a clash that another tab has just made is refused, and explained" {
  var lab = big_lab()
  add_running(edit lab, "big", "M")
  tab = open_lab(lab)
  start_merge(tab, "big")
  add_running(edit lab, "H40", "M")
  tab.store(:local, "lab", json.encode(lab), is_heard: false)
  tab.click("Merge")
  expect tab.stored(:local, "lab") == json.encode(lab)
  expect tab.has_text(role(:alert), "By M, both are running.") and tab.count(role(:alert)) == 1
}

test "a merge moves no more than the page has said, whatever another tab has added" {
  var lab = big_lab()
  tab = open_lab(lab)
  start_merge(tab, "big")
  add_timing(edit lab, "big", "M", 60, outcome: :finished)
  is_heard = each(true, false)
  tab.store(:local, "lab", json.encode(lab), is_heard: is_heard)
  if not is_heard {
    tab.click("Merge")
    expect tab.has_text(role(:alert), "another tab")
    expect tab.stored(:local, "lab") == json.encode(lab)
  }

  expect tab.is_visible("1 timing, 0 running jobs and 0 reactions would move from big to H40.")
  tab.click("Merge")
  expect column_of(tab, 1) == ["H10", "H30", "H40"] and shares(tab).spent == "60 h"
}

test "of two tabs that merge the same pair, either way round, only the first does" {
  (first, second) = (open_lab(split_lab()), open_tab("/"))
  start_merge(second, each("big", "H40"))
  merge_into_only_choice(first, "big")
  saved = first.stored(:local, "lab")
  if not second.is_disabled("Merge") { second.click("Merge") }
  expect second.stored(:local, "lab") == saved and column_of(second, 1) == ["H10", "H30", "H40"]
}

test "a form in another tab can't give a job to the molecule that's gone" {
  (first, second) = (open_lab(split_lab()), open_tab("/"))
  second.click("Jobs")
  second.click("Mark submitted: big by M")
  merge_into_only_choice(first, "big")
  saved = first.stored(:local, "lab")
  second.click("Save")
  expect second.stored(:local, "lab") == saved and second.count(role(:alert)) == 1
}
