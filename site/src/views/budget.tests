import test_tabs { css, open_tab, role, wait }
import time
import ../pages { Shares, all_shares, changes_shown, chosen, open_lab, shares }
import ../rules/helpers { add_running, add_timing, water_lab }
import ../rules/lab { Lab }

with test_tabs

test "the bar and its figures show where the allowance goes" {
  var lab = water_lab(200, reserve: 20)
  add_timing(edit lab, "water", "High", 7, outcome: :failed)
  tab = open_lab(lab)
  expect shares(tab)
    == Shares { spent: "7 h", planned: "60 h", uncertain: "90 h", free: "23 h?", reserve: "20 h" }
  expect tab.attribute(css(".bar .unsure"), "style") == "flex-grow: 90;"
  expect tab.has_text(css(".outlook"), "an overrun of 47% on")
}

test "a larger reserve makes a cheaper plan, which is there after a reload" {
  tab = open_lab(water_lab(200, reserve: 20))
  tab.click("Edit allowance")
  tab.type("Reserve", "100")
  tab.click("Save")
  tab.reload()
  expect shares(tab)
    == Shares { planned: "61 h", uncertain: "3 h", free: "36 h?", reserve: "100 h" }
}

test "a form that was left open doesn't take back the reserve that another tab set" {
  (first, second) = (open_lab(water_lab(200)), open_tab("/"))
  first.click("Edit allowance")
  second.click("Edit allowance")
  second.type("Reserve", "100")
  second.click("Save")
  first.type("Most cores for a job", "8")
  first.click("Save")
  expect shares(second).reserve == "100 h"
}

test "a form that's half filled, or whose reserve is too large, isn't saved" {
  tab = open_lab(water_lab(200, reserve: 20))
  tab.click("Edit allowance")
  tab.type("Allowance", "")
  tab.click("Save")
  expect tab.texts(role(:alert)) == ["Fill in every field."]
  tab.type("Allowance", "19")
  tab.click("Save")
  expect tab.has_text(role(:alert), "can't be larger")
  tab.click("Cancel")
  expect tab.texts(css(".budget h2")) == ["200 core-hours"]
}

test "spending into the reserve or past the allowance stops the plan, and says so" {
  for (hours, reserve, message) in [
    (95, "5 h", "15 h of the reserve"),
    (130, "0 h", "overspent by 30 h"),
  ] {
    var lab = water_lab(100, reserve: 20)
    add_timing(edit lab, "water", "High", hours, outcome: :failed)
    tab = open_lab(lab)
    expect shares(tab) == Shares { spent: "{hours} h", reserve }
    expect tab.has_text(role(:alert), message)
    tab.close()
  }
}

test "an uncertain running job is marked, and counts in the overrun that would be covered" {
  var lab = water_lab(200, reserve: 20)
  add_running(edit lab, "trimer", "High")
  add_running(edit lab, "water", "High")
  tab = open_lab(lab)
  expect tab.texts(css(".shares dt"))[..3] == ["Spent", "Running", "Planned"]
  expect all_shares(tab)
    == Shares { running: "100 h?", planned: "50 h", free: "30 h?", reserve: "20 h" }
  expect tab.has_text(css(".outlook"), "an overrun of 55% on")
}

// The dimer holds 40 hours, and the trimer an uncertain 90.
test "held hours that reach the reserve stop the plan, and aren't called spent" {
  for (spent, molecule, reserve, about_spent, about_held) in [
    (61, "dimer", "99 h", "", "take 1 h of the reserve"),
    (100, "trimer", "10 h?", "", "take 90 h? of the reserve"),
    (105, "dimer", "55 h", "5 h of the reserve has been spent. ", "take 40 h more, making 45 h"),
    (
      115,
      "trimer",
      "0 h?",
      "15 h of the reserve has been spent. ",
      "go over the allowance by 5 h?",
    ),
    (
      230,
      "trimer",
      "0 h",
      "The allowance is overspent by 30 h. ",
      "take 90 h? more, making 120 h?",
    ),
  ] {
    var lab = water_lab(200, reserve: 100)
    add_timing(edit lab, "water", "High", spent, outcome: :hung)
    add_running(edit lab, molecule, "High")
    tab = open_lab(lab)
    expect all_shares(tab) is Shares { planned: "0 h", uncertain: "0 h", .. }
      and all_shares(tab).reserve == reserve
    expect tab.texts(role(:alert))
      == ["{about_spent}The running jobs would {about_held}, so no more jobs are planned."]
    tab.close()
  }
}

test "a smaller machine, a shorter time limit or an earlier end rules out the long jobs" {
  tomorrow = "{time.date(Clock.now() + 24h)}"
  for (field, entry) in [("Time limit for a job", "48"), ("Last day", tomorrow)] {
    tab = open_lab(water_lab(1000))
    tab.click("Edit allowance")
    tab.type("Most cores for a job", "1")
    tab.type(field, entry)
    tab.click("Save")
    expect tab.texts(css(".rung .price")) == ["Too slow", "3 h", "Too slow?", "4 h?", "20 h", "2 h"]
    tab.close()
  }
}

test "a page that's left open stops planning when the allowance expires" {
  var lab = water_lab(200)
  lab.budget.last_day = time.date(Clock.now() + 24h)
  tab = open_lab(lab)
  expect tab.has_text(css(".expiry"), "in 1 day") and shares(tab).free != "200 h"
  wait(49h)
  expect tab.has_text(css(".expiry"), "Expired on") and shares(tab).free == "200 h"
  expect tab.has_text(role(:alert), "The time has run out")
}

// A test starts just after 09:00 UTC. Swap's jobs by High take 10 hours, so they need 12.5 left.
fn last_day_lab() -> Lab {
  var lab = water_lab(200)
  lab.budget.last_day = time.date(Clock.now())
  lab.budget.max_cores = 1
  lab
}

test "the time left is the whole hours until midnight, where the group is" {
  for (time_zone, method) in [("Europe/Stockholm", "High"), ("Europe/Helsinki", "Low")] {
    tab = open_lab(last_day_lab(), time_zone: time_zone)
    expect chosen(tab) == ["Low", "Low", method]
    tab.close()
  }
}

test "the last day ends at midnight in Helsinki, while it's still that day by UTC" {
  tab = open_lab(last_day_lab(), time_zone: "Europe/Helsinki")
  wait(12h + 50m)
  expect tab.texts(css(".expiry")) == ["Expires tonight"]
  wait(20m)
  expect tab.has_text(css(".expiry"), "Expired on")
}

test "a plan that's cut short by the last day can be accepted, and added to" {
  tab = open_lab(last_day_lab())
  expect changes_shown(tab).size == 2
  tab.click("Accept plan")
  tab.click("Add comparison")
  tab.type("Name", "Split")
  tab.type("Reaction 1", "trimer -> dimer + water")
  tab.click("Save")
  expect chosen(tab) == ["Low", "Low", "High", "Low"] and changes_shown(tab).is_empty()
}

test "the last day can be as far off as a date can, either way" {
  for (day, methods) in [("9999-12-31", 3), ("0001-01-01", 0)] {
    var lab = water_lab(200)
    lab.budget.last_day = time.Date.parse(day) else panic("that's a date")
    tab = open_lab(lab, time_zone: "America/Los_Angeles")
    expect chosen(tab).size == methods
    tab.close()
  }
}
