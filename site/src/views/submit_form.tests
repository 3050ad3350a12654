import json
import test_tabs { BrowserTab, css, open_tab, role }
import time
import ../pages {
  Shares, all_shares, changes_shown, choose_file, chosen, correct_timing, open_as_colleague,
  open_lab, running_shown, save_form, save_to_file, set_allowance, submit,
}
import ../rules/changes
import ../rules/edits
import ../rules/helpers { add_comparison, add_molecule, add_running, ample_time, hydrogen_lab }

with test_tabs

fn prices(tab: BrowserTab) -> List<Text> {
  tab.click("Plan")
  tab.texts(css(".rung .price"))
}

test "jobs are submitted one by one or together, and stay running until they're taken back" {
  tab = open_lab(hydrogen_lab())
  submit(tab, "H40 by M")
  expect all_shares(tab) == Shares { running: "87 h", planned: "72 h", free: "841 h" }
  tab.click("Download CSV")
  expect tab.downloads()[0].text().lines()[1..].map(line => Text(line.cut(',').0)) == ["H30", "H10"]
  expect prices(tab) == ["72 h"]

  tab.click("Jobs")
  tab.click("Mark 2 jobs as submitted")
  expect all_shares(tab) is Shares { running: "159 h", planned: "0 h", .. }
    and tab.is_disabled("Mark 0 jobs as submitted")
  expect prices(tab) == ["Running"]
  tab.click("Undo")
  expect all_shares(tab) is Shares { running: "87 h", planned: "72 h", .. }

  tab.reload()
  tab.click("Jobs")
  expect running_shown(tab) == ["H40 H₄₀, M, 2, 72 h, 87 h, Join"]
  tab.click("Take back H40 by M")
  expect all_shares(tab) is Shares { spent: "0 h", running: "0 h", planned: "159 h", .. }
}

test "jobs that are submitted together get the plan's cores and the lab's time limit" {
  tab = open_lab(hydrogen_lab())
  tab.click("Edit allowance")
  tab.type("Time limit for a job", "100")
  tab.click("Save")
  tab.click("Jobs")
  tab.click("Mark 3 jobs as submitted")
  expect running_shown(tab) == [
    "H40 H₄₀, M, 2, 100 h, 87 h, Join",
    "H30 H₃₀, M, 1, 100 h, 70 h, Join",
    "H10 H₁₀, M, 1, 100 h, 2 h, Join",
  ]
  expect all_shares(tab).free == "841 h"
}

test "a job holds its hours even when its comparison is dropped" {
  tab = open_lab(hydrogen_lab())
  submit(tab, "H40 by M")
  set_allowance(tab, 159)
  expect changes_shown(tab).is_empty() and all_shares(tab).free == "0 h"
  set_allowance(tab, 158)
  expect changes_shown(tab) == ["Dropped Join M → nothing"] and all_shares(tab).free == "71 h"
  expect running_shown(tab) == ["H40 H₄₀, M, 2, 72 h, 87 h, No planned comparison needs it"]
}

test "running jobs outlast the machine's limits, the last day and the allowance" {
  tab = open_lab(hydrogen_lab())
  tab.click("Jobs")
  tab.click("Mark 3 jobs as submitted")
  tab.click("Edit allowance")
  tab.type("Last day", "{time.date(Clock.now() - 24h)}")
  save_form(tab, [("Most cores for a job", "1"), ("Time limit for a job", "1")])
  expect all_shares(tab).running == "159 h"
  expect running_shown(tab) == [
    "H40 H₄₀, M, 2, 72 h, 87 h, Join",
    "H30 H₃₀, M, 2, 72 h, 70 h, Join",
    "H10 H₁₀, M, 1, 72 h, 2 h, Join",
  ]

  set_allowance(tab, 100)
  tab.click("Plan")
  expect chosen(tab) == ["M"]
  expect tab.texts(role(:alert))
    == ["The running jobs would go over the allowance by 59 h, so no more jobs are planned."]
}

test "a job holds no more than its own limit, follows new timings, and can't be bypassed" {
  tab = open_lab(hydrogen_lab())
  tab.click("Jobs")
  tab.click("Mark submitted: H40 by M")
  save_form(tab, [("Time limit", "40")])
  expect running_shown(tab) == ["H40 H₄₀, M, 2, Would exceed its limit 40 h, 80 h, Join"]
  expect all_shares(tab).free == "848 h"
  tab.click("Take back H40 by M")
  submit(tab, "H40 by M")

  tab.click("Timings")
  tab.click("Add timing")
  tab.type(role(:field, "Outcome"), "Earlier result")
  save_form(tab, [("Molecule", "H40"), ("Method", "M"), ("Cores", "1"), ("Wall time", "120")])
  expect tab.has_text(role(:alert), "That calculation is running.")
  save_form(tab, [("Outcome", "Timing only")])
  correct_timing(tab, 1, [("Outcome", "Finished")])
  expect tab.has_text(role(:alert), "That calculation is running.")
  tab.click("Cancel")

  tab.click("Jobs")
  tab.click("Record another job")
  save_form(tab, [("Molecule", "H40"), ("Method", "M"), ("Cores", "1")])
  expect tab.texts(role(:alert)) == ["That calculation is already running."]
  expect running_shown(tab) == ["H40 H₄₀, M, 2, 72 h, 120 h, Join"]
}

test "a job by a method with no timings holds its whole limit, and is kept in a file" {
  var lab = hydrogen_lab()
  edits.save_method(edit lab, none, "N", 4, 95)
  tab = open_lab(lab)
  tab.click("Jobs")
  tab.click("Record another job")
  save_form(tab, [("Molecule", "H10"), ("Method", "N")])
  expect tab.texts(role(:alert)) == ["Fill in every field."]
  save_form(tab, [("Cores", "4"), ("Time limit", "10")])
  expect running_shown(tab) == ["H10 H₁₀, N, 4, 10 h, 40 h?, No planned comparison needs it"]
  expect all_shares(tab) == Shares { running: "40 h?", planned: "159 h", free: "801 h?" }
  tab.click("Methods")
  tab.click("Delete N")
  expect tab.is_visible("It has a running job, so end that or take it back first.")

  text = save_to_file(tab)
  job = (text.cut_text(`"running":[`).1 else "").cut(']').0
  colleague = open_as_colleague(text)
  choose_file(colleague, text.replace(job, "{job},{job}"))
  expect colleague.is_visible("That file isn't a lab that this page saved.")
  expect not colleague.is_visible("Replace") and all_shares(colleague) == all_shares(tab)
}

test "in the example, one step submits just the jobs that match the filter" {
  tab = open_tab("/")
  tab.click("Jobs")
  tab.click(css("button[popovertarget]", text: "Method"))
  tab.click(role(:checkbox, "CCSD(T)"))
  tab.press("escape")
  tab.click("Mark 3 jobs as submitted")
  expect tab.is_visible("3 jobs hold 3,102 h?.") and changes_shown(tab).is_empty()
  expect all_shares(tab)
    is Shares { running: "3,102 h?", planned: "2,340 h", uncertain: "1,492 h", free: "197 h?", .. }
}

test "one step submits the jobs that match the search, on every page of the table" {
  var lab = hydrogen_lab()
  names = List.filled_by(60, i => "isomer {i}")
  for name in names { add_molecule(edit lab, name, "H10") }
  add_comparison(edit lab, "Shapes", names.map(name => name[..]))
  tab = open_lab(lab)
  tab.click("Jobs")
  tab.type(css("input[type=search]"), "isomer")
  tab.click("Mark 60 jobs as submitted")
  expect all_shares(tab) is Shares { running: "120 h", planned: "159 h", .. }
}

test "marking all the jobs submits none, if another tab has just submitted one of them" {
  var lab = hydrogen_lab()
  changes.accept(edit lab, ample_time)
  tab = open_lab(lab)
  tab.click("Jobs")
  add_running(edit lab, "H10", "M")
  tab.store(:local, "lab", json.encode(lab), is_heard: false)
  tab.click("Mark 3 jobs as submitted")
  expect tab.is_visible("That calculation is already running.")
  expect tab.stored(:local, "lab") == json.encode(lab)
}

test "in the example, a job that overran raises what the others hold, and frees nothing" {
  tab = open_tab("/")
  tab.click("Jobs")
  tab.click("Mark 18 jobs as submitted")
  expect all_shares(tab)
    == Shares { spent: "1,869 h", running: "6,934 h?", free: "197 h?", reserve: "1,000 h" }
  expect tab.has_text(css(".outlook"), "an overrun of 26% on")

  tab.click("Enter timing for acid–ammonia by CCSD(T)")
  save_form(tab, [("Cores", "8"), ("Wall time", "40")])
  expect changes_shown(tab).is_empty() and tab.is_visible("There's nothing to run.")
  expect all_shares(tab)
    == Shares { spent: "2,189 h", running: "7,156 h?", free: "0 h?", reserve: "655 h?" }
  rows = running_shown(tab)
  expect rows.size == 17 and rows[0].starts_with("acid–amine") and rows[0].contains(", 3,319 h?,")
  expect tab.texts(role(:alert))
    == ["The running jobs would take 345 h? of the reserve, so no more jobs are planned."]
}
