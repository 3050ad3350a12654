import test_tabs { BrowserTab, css, open_tab, role }
import ../pages { Shares, all_shares, column_of, open_lab, running_shown }
import ../rules/helpers { add_running, water_lab }

with test_tabs

// On two cores the trimer would take 49.5 hours.
fn open_running() -> BrowserTab {
  var lab = water_lab(1000)
  add_running(edit lab, "water", "High")
  add_running(edit lab, "dimer", "Low", cores: 4, limit: 5)
  add_running(edit lab, "trimer", "High", cores: 2, limit: 49)
  tab = open_lab(lab)
  tab.click("Jobs")
  tab
}

test "running jobs are listed apart from those to run, with their warnings" {
  tab = open_running()
  expect running_shown(tab) == [
    "trimer (H₂O)₃, High, 2, Would exceed its limit? 49 h, 98 h?, Trimer",
    "water H₂O, High, 1, 200 h, 10 h, Shared Dimer · Trimer · Swap",
    "dimer (H₂O)₂, Low, 4, 5 h, 3 h, No planned comparison needs it",
  ]
  expect tab.texts(css(".panel hgroup p")) == ["3 jobs hold 111 h?.", "2 jobs, 50 h in all."]
  tab.resize(360, 740)
  expect not tab.overflows_horizontally(css("html"))
}

test "a job's row ends it on its own cores, or takes it back, and either can be undone" {
  tab = open_running()
  before = running_shown(tab)
  tab.click("Enter timing for dimer by Low")
  tab.type("Wall time", "2")
  expect tab.texts(css(".preview"))
    == ["2 h on 4 cores. The allowance is charged 8 h. This ends the running job."]
  tab.click("Save")
  expect all_shares(tab) is Shares { spent: "8 h", running: "108 h?", planned: "50 h", .. }
  tab.click("Undo")
  tab.click("Take back water by High")
  expect all_shares(tab) is Shares { spent: "0 h", running: "101 h?", planned: "60 h", .. }
  tab.click("Undo")
  expect running_shown(tab) == before
}

test "two tabs that end the same job from its row charge it once, even if it failed" {
  (first, second) = (open_running(), open_tab("/"))
  second.click("Jobs")
  for tab in [first, second] {
    tab.click("Enter timing for water by High")
    tab.type("Wall time", "7")
    tab.type("Outcome", "Failed")
  }

  first.click("Save")
  second.click("Save")
  expect second.texts(role(:alert)) == ["That job is no longer running."]
  expect all_shares(second) is Shares { spent: "7 h", running: "101 h?", .. }
}

test "reactions show what's running by their own method, and Molecules by every method" {
  tab = open_running()
  tab.click("Plan")
  expect Set.of(tab.texts(css(".species.running"))) == Set.of([Text("water"), "trimer"])
  expect tab.attribute(css(".species", text: "trimer"), "data-tip")
    == "(H₂O)₃, 30 electrons. Running"
  expect tab.texts(css(".rung .price")) == ["40 h", "1 h", "Running", "4 h?", "10 h", "2 h"]
  tab.click("Molecules")
  expect column_of(tab, 4) == ["Running", "10 h", "40 h", "Running"]
  expect column_of(tab, 5) == ["1 h", "1 h", "Running", "3 h?"]
}
