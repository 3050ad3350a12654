import test_tabs { css }
import ../pages { chosen, open_lab }
import ../rules/edits
import ../rules/helpers { add_timing, method_named, water_lab }

with test_tabs

test "each ladder has its comparison's prices, with the trimer's marked as uncertain" {
  tab = open_lab(water_lab(124, reserve: 20))
  expect tab.texts(css(".rung .price")) == ["50 h", "3 h", "100 h?", "4 h?", "20 h", "2 h"]
  expect chosen(tab) == ["High", "Low", "High"]
  expect tab.texts(css(".reaction"))[2] == "ammonia → water Doesn't balance"
  expect tab.count(css(".reaction .badge")) == 1

  // With the trimer by High, the plan would take 150 hours.
  expect tab.texts(css(".reason")) == ["High would need 46 h? more in the allowance."]
}

test "a screen reader is told which prices are uncertain" {
  tab = open_lab(water_lab(104))
  expect tab.attribute("Pin Trimer at High", "aria-description") == "100 h, uncertain"
  expect tab.attribute("Pin Dimer at High", "aria-description") == "50 h, in the plan"
}

test "a shortfall is marked for another comparison's uncertain job, and not once that has gone" {
  tab = open_lab(water_lab(149))
  expect tab.texts(css(".reason")) == ["High would need 1 h? more in the allowance."]
  var lab = water_lab(59)
  lab.comparisons.remove(1)
  tab.close()
  expect open_lab(lab).texts(css(".reason")) == ["High would need 1 h more in the allowance."]
}

test "a job that's shared or done is marked in each reaction that has it" {
  var lab = water_lab(144)
  add_timing(edit lab, "dimer", "High", 40, outcome: :finished)
  add_timing(edit lab, "ammonia", "Low", 1, outcome: :earlier)
  lab.budget.allowance = 104
  tab = open_lab(lab)
  expect tab.texts(css(".species.done")) == ["dimer"]
  expect tab.texts(css(".species.shared")) == ["water", "water", "water"]
  expect tab.texts(css(".rung .price")) == ["10 h", "3 h", "100 h?", "4 h?", "20 h", "1 h"]
}

test "a click on a method pins it, and a second click frees it" {
  tab = open_lab(water_lab(104))
  tab.click("Pin Trimer at High")
  expect chosen(tab) == ["Low", "High", "Low"] and tab.is_visible("Pinned")
  tab.click("Pin Trimer at High")
  expect chosen(tab) == ["High", "Low", "High"] and not tab.is_visible("Pinned")
}

test "a pin is a floor, so a better method still meets it" {
  tab = open_lab(water_lab(150))
  tab.click("Pin Trimer at Low")
  expect chosen(tab) == ["High"; 3] and tab.texts(css(".comparison header .badge")) == ["Pinned"]
}

test "a pin that the hours can't meet is flagged, and the allowance still holds" {
  tab = open_lab(water_lab(6))
  tab.click("Pin Trimer at High")
  expect tab.texts(css(".comparison header .badge")) == ["Pin not met", "Dropped"]
  expect tab.texts(css(".reason"))[1..] == [
    "High would need 97 h? more in the allowance.",
    "Low would need 1 h? more in the allowance.",
  ]
}

test "a method that's too rough, too slow or untimed says so" {
  var lab = water_lab(1000)
  edits.save_method(edit lab, none, "New", 3, 90)
  (lab.budget.max_cores, lab.budget.max_job_hours) = (1, 60)
  lab.comparisons[1].lowest = method_named(lab, "High")
  tab = open_lab(lab)
  expect tab.texts(css(".rung .price"))[..6]
    == ["50 h", "3 h", "No timings", "Too slow?", "Too rough", "Too rough"]
  expect tab.is_disabled("Pin Trimer at Low")
  expect tab.texts(css(".dropped .reason"))
    == ["By High, a job wouldn't finish in time, even on the most cores.?"]
}

test "a comparison that's moved to the top is served first" {
  tab = open_lab(water_lab(104))
  tab.press_in(css(".cards > li:nth-child(2) > button"), "space")
  tab.press("up")
  tab.press("space")
  expect tab.texts(css(".comparison h3")) == ["Trimer", "Dimer", "Swap"]
  expect chosen(tab) == ["High", "Low", "Low"]
}

// By Rough, the trimer costs 2 hours and the others 1, so Dimer by High leaves just enough for
// that.
test "spare hours go round evenly or to the top first, and the choice is kept" {
  var lab = water_lab(54)
  edits.save_method(edit lab, none, "Rough", 1, 90)
  add_timing(edit lab, "dimer", "Rough", 1)
  tab = open_lab(lab)
  expect chosen(tab) == ["Low", "Low", "High"]
  tab.click("Top first")
  tab.reload()
  expect chosen(tab) == ["High", "Rough", "Rough"]
  expect tab.attribute("Top first", "aria-pressed") == "true"
}
