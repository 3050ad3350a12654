import test_tabs { BrowserTab, css, open_tab, role }
import ../pages { Shares, changes_shown, chosen, column_of, correct_timing, open_lab, shares }
import ../rules/helpers { add_comparison, add_timing, hydrogen_lab, water_lab }

with test_tabs

fn open_jobs(allowance: Int) -> BrowserTab {
  var lab = water_lab(allowance)
  lab.budget.max_job_hours = 100
  tab = open_lab(lab)
  tab.click("Jobs")
  tab
}

// With 80 hours for a job, the trimer's 90 need two cores, on which they take 55% of the time.
test "each job is listed once, with its cores, its time and who needs it" {
  tab = open_jobs(159)
  expect column_of(tab, 1) == ["trimer (H₂O)₃", "dimer (H₂O)₂", "water H₂O", "ammonia NH₃"]
  expect column_of(tab, 2) == ["30", "20", "10", "10"]
  expect column_of(tab, 3) == ["High"; 4]
  expect column_of(tab, 4) == ["2", "1", "1", "1"]
  expect column_of(tab, 5) == ["49 h 30 min?", "40 h", "10 h", "10 h"]
  expect column_of(tab, 6) == ["99 h?", "40 h", "10 h", "10 h"]
  expect column_of(tab, 7) == ["Trimer", "Dimer", "Shared Dimer · Trimer · Swap", "Swap"]
  expect tab.texts(css(".panel hgroup p"))
    == ["4 jobs, 159 h? in all. Sharing jobs between comparisons saves 20 h."]
}

test "the spreadsheet has the same jobs, and marks the uncertain one" {
  tab = open_jobs(159)
  tab.click("Download CSV")
  expect tab.downloads()[0].text().lines()[1..4] == [
    "trimer,High,2,49:30:00,99,yes,Trimer",
    "dimer,High,1,40:00:00,40,no,Dimer",
    `"water","High","1","10:00:00","10","no","Dimer; Trimer; Swap"`,
  ]
}

test "a finished job moves from planned to spent, and is no longer uncertain" {
  tab = open_jobs(159)
  tab.click("Enter timing for trimer by High")
  tab.type("Wall time", "2-01:30:00")
  expect tab.texts(css(".preview")) == ["49 h 30 min on 2 cores. The allowance is charged 99 h."]
  tab.click("Save")
  expect shares(tab) == Shares { spent: "99 h", planned: "60 h" }
  expect column_of(tab, 6) == ["40 h", "10 h", "10 h"]
}

test "a failed job is charged and planned again, at the cost of another comparison" {
  tab = open_jobs(159)
  tab.click("Enter timing for dimer by High")
  tab.type("Wall time", "5")
  tab.type("Outcome", "Failed")
  tab.click("Save")
  expect shares(tab) == Shares { spent: "5 h", planned: "52 h", uncertain: "99 h", free: "3 h?" }
  tab.click("Plan")
  expect chosen(tab) == ["High", "High", "Low"]
}

test "a time that can't be read is explained, and nothing is charged" {
  tab = open_jobs(159)
  tab.click("Enter timing for dimer by High")
  tab.type("Wall time", "two days")
  tab.click("Save")
  expect tab.has_text(role(:alert), "Write the time as")
  tab.press("escape")
  expect shares(tab).spent == "0 h" and tab.count(css("dialog")) == 0
}

test "two tabs that enter the same result charge it once" {
  first = open_jobs(159)
  second = open_tab("/")
  second.click("Jobs")
  for tab in [first, second] {
    tab.click("Enter timing for dimer by High")
    tab.type("Wall time", "40")
  }

  first.click("Save")
  second.click("Save")
  expect second.has_text(role(:alert), "already has a result") and shares(second).spent == "40 h"
}

test "with no hours there's nothing to run" {
  tab = open_jobs(0)
  expect tab.is_visible("There's nothing to run.") and tab.is_disabled("Download CSV")
}

// Only the trimer is uncertain, and until it's shared, sharing saves none of its hours.
test "the hours that sharing saves are marked once they include an uncertain job" {
  var lab = water_lab(150)
  add_comparison(edit lab, "Split", ["trimer", "dimer", "water"])
  tab = open_lab(lab)
  tab.click("Jobs")
  expect tab.texts(css(".panel hgroup p"))
    == ["4 jobs, 150 h? in all. Sharing jobs between comparisons saves 160 h?."]
  tab.click("Download CSV")
  expect tab.downloads()[0].text().lines()[1]
    == `"trimer","High","1","90:00:00","90","yes","Trimer; Split"`
}

test "with nothing uncertain or shared, the total has no mark and nothing is saved" {
  var lab = water_lab(150)
  lab.comparisons.truncate(1)
  tab = open_lab(lab)
  tab.click("Jobs")
  expect tab.texts(css(".panel hgroup p")) == ["2 jobs, 50 h in all."]
}

// # A calculation's own timings

// Each job's molecule, method, cores, wall time and core-hours.
fn jobs_shown(tab: BrowserTab) -> List<Text> {
  tab.click("Jobs")
  columns = [1, 3, 4, 5, 6].map(number => column_of(tab, number))
  List.filled_by(columns[0].size, row => columns.map(cells => cells[row]).join(", "))
}

const hydrogen_jobs: List<Text> = [
  "H40 H₄₀, M, 2, 43 h 6 min, 87 h",
  "H30 H₃₀, M, 2, 35 h, 70 h",
  "H10 H₁₀, M, 1, 1 h 10 min, 2 h",
]

// The hydrogen lab, after H40 has failed on two cores.
fn open_after_failure(hours: Int) -> BrowserTab {
  var lab = hydrogen_lab()
  add_timing(edit lab, "H40", "M", hours, cores: 2, outcome: :failed)
  open_lab(lab)
}

test "a molecule that took 70 hours is planned at 70, though the curve says 35" {
  tab = open_lab(hydrogen_lab())
  expect jobs_shown(tab) == hydrogen_jobs
  expect shares(tab) == Shares { planned: "159 h", free: "841 h" }
}

test "a job that failed after its estimate gets more cores and a mark, unless it hung" {
  tab = open_after_failure(72)
  expect jobs_shown(tab) == [Text("H40 H₄₀, M, 4, 36 h?, 144 h?")] + hydrogen_jobs[1..]
  expect shares(tab)
    == Shares { spent: "144 h", planned: "72 h", uncertain: "144 h", free: "640 h?" }
  tab.click("Download CSV")
  expect tab.downloads()[0].text().lines()[1] == "H40,M,4,36:00:00,144,yes,Join"

  correct_timing(tab, 1, [("Outcome", "Hung")])
  expect jobs_shown(tab) == hydrogen_jobs
  expect shares(tab) == Shares { spent: "144 h", planned: "159 h", free: "697 h" }
}

test "an early failure changes no job, and a late one can make it too slow" {
  tab = open_after_failure(5)
  expect jobs_shown(tab) == hydrogen_jobs
  expect shares(tab) == Shares { spent: "10 h", planned: "159 h", free: "831 h" }

  correct_timing(tab, 1, [("Cores", "8"), ("Wall time", "60")])
  expect shares(tab).spent == "480 h" and changes_shown(tab) == ["Dropped Join M → nothing"]
  tab.click("Molecules")
  expect column_of(tab, 4) == ["2 h", "70 h", "Too slow?"]
  tab.click("Plan")
  expect tab.texts(css(".rung .price")) == ["Too slow?"]
}

test "in the example, a job that was cut off at its time limit isn't planned the same way again" {
  tab = open_tab("/")
  expect chosen(tab)
    == ["CCSD(T)", "DLPNO-CCSD(T)", "DLPNO-CCSD(T)", "DLPNO-CCSD(T)", "DLPNO-CCSD(T)", "RI-MP2"]
  expect shares(tab).planned == "2,344 h" and shares(tab).free == "197 h?"
  expect jobs_shown(tab)
    .any(it => it.starts_with("acid dimer (H₂SO₄)₂, DLPNO") and it.ends_with(", 357 h"))

  tab.click("Enter timing for acid dihydrate by DLPNO-CCSD(T)")
  tab.type("Cores", "2")
  tab.type("Wall time", "72")
  tab.type("Outcome", "Failed")
  tab.click("Save")
  expect jobs_shown(tab).has("acid dihydrate H₂SO₄·2H₂O, DLPNO-CCSD(T), 4, 38 h 47 min?, 156 h?")
  expect changes_shown(tab).has("Downgraded Ozone on forest terpenes DLPNO-CCSD(T) → RI-MP2")
}

test "the explanations of the mark give both reasons" {
  tab = open_after_failure(72)
  tip = tab.attribute(css(".rung .uncertain"), "data-tip") else ""
  for text in [tip] + tab.texts(css(".legend")) {
    expect text.contains("larger than any") and text.contains("a failed job")
  }
}
