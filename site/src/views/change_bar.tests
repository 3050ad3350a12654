import json
import test_tabs { BrowserTab, css, open_blank_tab, open_tab, wait }
import time
import ../pages { changes_shown, choose_file, chosen, open_lab, paste, set_allowance }
import ../rules/changes
import ../rules/edits
import ../rules/equation
import ../rules/helpers { add_timing, ample_time, hydrogen_lab, method_named, water_lab }
import ../rules/lab { Lab }

with test_tabs

test "a replan lists what was dropped and downgraded, until it's accepted" {
  tab = open_lab(water_lab(150))
  expect changes_shown(tab).is_empty()
  set_allowance(tab, 149)
  expect changes_shown(tab) == ["Downgraded Swap High → Low"]
  expect tab.texts(css(".comparison header .badge")) == ["Downgraded"]

  set_allowance(tab, 4)
  tab.reload()
  expect changes_shown(tab) == [
    "Dropped Trimer High → nothing",
    "Downgraded Dimer High → Low",
    "Downgraded Swap High → Low",
  ]

  tab.click("Accept plan")
  expect changes_shown(tab).is_empty()
  set_allowance(tab, 56)
  expect changes_shown(tab) == ["Upgraded Dimer Low → High", "Restored Trimer nothing → Low"]
}

test "a comparison that's first planned when the last day is put off is listed once it's lost" {
  var lab = water_lab(200)
  lab.comparisons.clear()
  lab.budget.last_day = time.date(Clock.now() - 48h)
  tab = open_lab(lab)
  tab.click("Add comparison")
  tab.type("Name", "Split")
  tab.type("Reaction 1", "trimer -> dimer + water")
  tab.click("Save")
  tab.click("Edit allowance")
  tab.type("Last day", "2099-01-01")
  tab.click("Save")
  expect chosen(tab) == ["High"]
  set_allowance(tab, 1)
  expect changes_shown(tab) == ["Dropped Split High → nothing"]
}

// Nothing in it has been accepted. On one core, its jobs by High take from 10 to 90 hours.
fn lab_with(allowance: Int, days_left: Int, max_job_hours: Int) -> Lab {
  var lab = water_lab(allowance)
  lab.budget.last_day = time.date(Clock.now() + 24h * days_left)
  (lab.budget.max_cores, lab.budget.max_job_hours) = (1, max_job_hours)
  lab
}

test "changes are measured from the first method that was shown, whatever brought it" {
  before = each((-2, 200), (30, 5), (30, 200))
  after = each((1, 200), (30, 5), (30, 200))
  is_from_file = each(false, true)

  tab = open_blank_tab()
  tab.store(:local, "lab", json.encode(lab_with(0, before.0, before.1)))
  tab.visit("/")
  roomy = lab_with(200, after.0, after.1)
  if is_from_file {
    choose_file(tab, json.encode(roomy))
    tab.click("Replace")
  } else {
    tab.click("Edit allowance")
    tab.type("Allowance", "200")
    tab.type("Last day", "{roomy.budget.last_day}")
    tab.type("Time limit for a job", "{roomy.budget.max_job_hours}")
    tab.click("Save")
  }

  shown = chosen(tab)
  expect shown.size == 3 and changes_shown(tab).is_empty()
  set_allowance(tab, 0)
  expect tab.texts(css(".change-bar li .muted")) == shown.map(method => "{method} → nothing")
}

// From 10:00 on its last day Join is too slow, which leaves room for another comparison by M. A
// test starts just after 09:00.
fn tight_lab(days_left: Int, has_l: Bool = true) -> Lab {
  var lab = hydrogen_lab()
  lab.budget.allowance = 170
  lab.budget.last_day = time.date(Clock.now() + 24h * days_left)
  lab.comparisons[0].lowest = method_named(lab, "M")
  if has_l {
    edits.save_method(edit lab, none, "L", 3, 100)
    add_timing(edit lab, "H40", "L", 40)
  }

  lab
}

fn open_at_noon_on_the_last_day(has_l: Bool = true) -> BrowserTab {
  earlier = open_lab(tight_lab(3, has_l: has_l))
  earlier.click("Add comparison")
  earlier.type("Name", "Pair")
  earlier.type("Reaction 1", "2 H14 -> H28")
  earlier.click("Save")
  expect earlier.texts(css(".comparison.dropped h3")) == ["Pair"]
  earlier.close()
  wait(75h)
  tab = open_tab("/")
  expect tab.texts(css(".rung.chosen > span")) == ["M", "33 h"] and tab.is_disabled("Undo")
  expect changes_shown(tab) == ["Dropped Join M → nothing"]
  tab
}

test "a first method that passing time brought is listed once it's downgraded" {
  tab = open_at_noon_on_the_last_day()
  if each(true, false) { paste(tab, "H10,,M,8,18,Hung") } else { wait(7h + 30m) }
  if each(false, true) { tab.reload() }
  tab.click("Plan")
  expect changes_shown(tab) == ["Dropped Join M → nothing", "Downgraded Pair M → L"]
  expect tab.texts(css(".comparison header .badge")) == ["Dropped", "Downgraded"]
}

test "a first method that passing time brought is listed once it's dropped" {
  tab = open_at_noon_on_the_last_day(has_l: false)
  paste(tab, "H10,,M,8,20,Hung")
  expect changes_shown(tab) == ["Dropped Join M → nothing", "Dropped Pair M → nothing"]
}

// It's the last day, and Pair is new and has no method yet.
fn open_with_pair() -> BrowserTab {
  var lab = tight_lab(0)
  changes.accept(edit lab, ample_time)
  reaction = equation.read_reaction(edit lab, "2 H14 -> H28")
  edits.save_comparison(edit lab, none, "Pair", [reaction], none)
  tab = open_blank_tab()
  tab.store(:local, "lab", json.encode(lab))
  tab.visit("/")
  tab
}

fn method_of_pair(tab: BrowserTab) -> Text? {
  tab.texts(css(".rung.chosen[aria-label^='Pin Pair'] .method-name")).first()
}

type Allowance = Int where 0 <= it <= 3
type Step = stay_an_hour | come_back_later | allow(Allowance) | undo | redo

test "the bar measures from a new comparison's first method, as time passes between changes" (
  steps: [Step; 7],
) {
  var tab = open_with_pair(), allowance = 170
  var first: Text? = none

  // Undo and Redo bring back an allowance, and the first method as it was then.
  var earlier = List<(Int, Text?)>(), later = List<(Int, Text?)>()
  for step in steps {
    match step {
      :stay_an_hour => wait(1h)
      :come_back_later => {
        tab.close()
        wait(5h)
        tab = open_tab("/")
        (earlier, later) = ([], [])
      }
      :allow(choice) => {
        hours = [5, 20, 171, 200][choice]
        if hours == allowance { continue }
        set_allowance(tab, hours)
        earlier.push((allowance, first))
        (allowance, later) = (hours, [])
        if first is none { first = method_of_pair(tab) }
      }
      :undo => {
        back = earlier.pop() else continue
        tab.click("Undo")
        later.push((allowance, first))
        (allowance, first) = back
      }
      :redo => {
        again = later.pop() else continue
        tab.click("Redo")
        earlier.push((allowance, first))
        (allowance, first) = again
      }
    }

    // A method that no change brought isn't taken back with any change.
    now = method_of_pair(tab)
    if first is none and now is not none {
      first = now
      for edit it in earlier {
        if it.1 is none { it.1 = now }
      }

      for edit it in later {
        if it.1 is none { it.1 = now }
      }
    }

    listed = changes_shown(tab).filter(line => line.contains("Pair"))
    if first is some(was) and now != was {
      expect listed.size == 1 and listed[0].ends_with("Pair {was} → {now else "nothing"}")
    } else {
      expect listed.is_empty()
    }

    expect tab.is_disabled("Undo") == earlier.is_empty()
      and tab.is_disabled("Redo") == later.is_empty()
  }
}

test "passing time leaves Undo as it was, whichever of two tabs sees the first method first" {
  first = open_with_pair()
  wait(30s)
  tabs = [first, open_tab("/")]
  tab = tabs[each(0, 1)]
  set_allowance(tab, 171)
  wait(1h)
  expect tabs.all(it => method_of_pair(it) == "M")
  wait(10h)
  tab.click("Undo")
  expect tab.is_disabled("Undo") and tab.is_visible("170 core-hours")
  expect tabs.all(it => changes_shown(it).has("Downgraded Pair M → L"))
}

test "a change can be undone and redone, by the buttons or the keys" {
  tab = open_lab(water_lab(104))
  expect tab.is_disabled("Undo")
  tab.click("Pin Trimer at High")
  tab.click("Undo")
  expect chosen(tab) == ["High", "Low", "High"] and changes_shown(tab).is_empty()
  tab.click("Redo")
  expect chosen(tab) == ["Low", "High", "Low"]
  tab.press("control+z")
  expect chosen(tab) == ["High", "Low", "High"]
}

test "undo keeps the last hundred changes" {
  set_time_limit(2m)
  tab = open_lab(hydrogen_lab())
  for hours in 1001..=1101 { set_allowance(tab, hours) }
  for _ in 0..100 { tab.click("Undo") }
  expect tab.is_disabled("Undo") and tab.is_visible("1,001 core-hours")
  tab.press("control+shift+z")
  expect tab.is_visible("1,002 core-hours")
}

test "saving a form unchanged leaves nothing to undo" {
  tab = open_lab(water_lab(104))
  set_allowance(tab, 104)
  expect tab.is_disabled("Undo")
}

test "undo can't erase another tab's change" {
  first = open_lab(water_lab(104))
  first.click("Pin Trimer at High")
  set_allowance(open_tab("/"), 150)
  expect first.is_disabled("Undo") and chosen(first) == ["High"; 3]
}

test "undo can't erase another tab's change that this one only finds as it makes its own" {
  tab = open_lab(water_lab(104))
  tab.click("Pin Trimer at High")
  other = (tab.stored(:local, "lab") else "").replace(`"allowance":104`, `"allowance":150`)
  tab.store(:local, "lab", other, is_heard: false)
  tab.click("Top first")
  tab.click("Undo")
  expect tab.is_disabled("Undo") and tab.stored(:local, "lab") == other
}

test "neither undo nor redo can erase another tab's change that this one hasn't heard of" {
  tab = open_lab(water_lab(104))
  for hours in [105, 106] { set_allowance(tab, hours) }
  tab.click("Undo")
  other = (tab.stored(:local, "lab") else "").replace(`"allowance":105`, `"allowance":150`)
  tab.store(:local, "lab", other, is_heard: false)

  // A change that's refused finds it too.
  if each(false, true) {
    tab.click("Methods")
    tab.click("Delete Low")
  } else {
    tab.click(each("Undo", "Redo"))
  }

  expect tab.is_disabled("Undo") and tab.is_disabled("Redo") and tab.stored(:local, "lab") == other
}
