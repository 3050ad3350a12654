import random
import test_tabs { BrowserTab, css, open_tab, role }
import ./pages { changes_shown, chosen, open_lab, search }
import ./rules/edits
import ./rules/helpers {
  add_comparison, add_molecule, add_running, add_timing, empty_lab, method_named, water_lab,
}
import ./rules/lab { Lab, Power }

with test_tabs

test "in the example, pinning a dearer method makes another comparison give way" {
  tab = open_tab("/")
  expect chosen(tab).size == 6 and changes_shown(tab).is_empty()
  tab.click("Pin First and second water at CCSD(T)")
  expect changes_shown(tab) == [
    "Downgraded Growing past the acid dimer DLPNO-CCSD(T) → RI-MP2",
    "Upgraded First and second water DLPNO-CCSD(T) → CCSD(T)",
  ]
}

test "every screen fits a phone" {
  tab = open_tab("/")
  tab.resize(360, 740)
  tab.click("Pin First and second water at CCSD(T)")
  for it in Screen.all {
    tab.click(it.label)
    expect not tab.overflows_horizontally(css("html"))
  }
}

test "each screen follows when the whole lab is replaced, and when that's undone" {
  tab = open_tab("/")
  for it in Screen.all {
    tab.click(it.label)
    before = tab.texts(css("main"))
    tab.click("Start your own")
    tab.click("Replace")
    expect not tab.has_text(css("main"), "CCSD(T)")
    tab.click("Undo")
    expect tab.has_text(css("main"), "CCSD(T)") and tab.texts(css("main")) == before
  }
}

// Each form that changes a record, with two of its fields and something new to put in each.
table Form   | screen: Str | button: Str         | one: (Str, Str)    | other: (Str, Str) {
  budget     | "Plan"      | "Edit allowance"    | ("Reserve", "100") | ("Most cores for a job", "8")
  comparison | "Plan"      | "Edit Swap"         | ("Name", "Trade")  | ("Roughest useful method", "High")
  molecule   | "Molecules" | "Edit trimer"       | ("Name", "ring")   | ("Formula", "H6O3")
  method     | "Methods"   | "Edit Low"          | ("Name", "Rough")  | ("Textbook power", "2")
  timing     | "Timings"   | "Edit dimer by Low" | ("Cores", "4")     | ("Wall time", "7")
}

fn fill_in(tab: BrowserTab, form: Form, entry: (Str, Str)) {
  tab.click(form.screen)
  tab.click(form.button)
  tab.type(role(:field, entry.0), entry.1)
}

test "of two tabs with forms open, the later is refused just when it would undo the earlier" {
  set_time_limit(2m)
  (early, late) = (each(Form.all), each(Form.all))
  (first, second) = (open_lab(water_lab(200)), open_tab("/"))
  fill_in(first, early, early.one)
  fill_in(second, late, late.other)
  first.click("Save")
  saved = first.stored(:local, "lab")
  second.click("Save")
  if early == late {
    expect second.stored(:local, "lab") == saved and second.has_text(role(:alert), "another tab")
  } else {
    expect second.stored(:local, "lab") != saved and second.count(css("dialog")) == 0
  }
}

// The lines on every screen, with each mark written as a "?" straight after its figure. High's
// power is fitted to its two timings, so the textbook's only moves the estimates that are beyond
// them.
fn lines_with_power(power: Power, allowance: Int, is_running: Bool) -> List<Text> {
  var lab = water_lab(allowance)
  lab.budget.max_job_hours = 1000
  lab.methods[0].power = power
  lab.comparisons[1].pin = method_named(lab, "High")
  add_timing(edit lab, "water", "High", 10)
  add_comparison(edit lab, "Split", ["trimer", "dimer", "water"])
  if is_running { add_running(edit lab, "trimer", "High") }
  tab = open_lab(lab)
  var lines = List<Text>()
  for it in [Screen.plan, :jobs, :molecules, :timings] {
    tab.click(it.label)
    lines.append(tab.screen().replace(" (uncertain) ?", "?").lines().map(line => Text(line)))
  }

  tab.close()
  lines
}

// This looks at the whole page, so it also covers a figure that's added later.
test "every figure that moves with an uncertain estimate is marked" {
  is_running = each(false, true)
  for allowance in [1000, 70] {
    mild = lines_with_power(2, allowance, is_running)
    steep = lines_with_power(3, allowance, is_running)
    expect mild.size == steep.size and mild != steep
    for i, line in mild {
      // These two say in words that they're about the uncertain jobs.
      if i > 0 and mild[i - 1] == "Planned, uncertain" { continue }
      if line.ends_with("% on the uncertain jobs.") { continue }

      (words, others) = (line.words().list(), steep[i].words().list())
      for at, word in words {
        if word != others[at] { expect words[at + 1].starts_with("h?") }
      }
    }
  }
}

// A formula as it was entered, and its parts as someone would type them and as they're shown.
data Sample { name: Str, entered: Str, plain: Str, typeset: Str }

const samples: [Sample] = [
  Sample { name: "α", entered: "H2O", plain: "H 2 O", typeset: "H ₂ O" },
  Sample { name: "β", entered: "SO3.2H2O", plain: "SO 3 . 2 H 2 O", typeset: "SO ₃ · 2 H ₂ O" },
  Sample {
    name: "γ",
    entered: "(CH3)12·HF",
    plain: "(CH 3 ) 1 2 . HF",
    typeset: "(CH ₃ ) ₁ ₂ · HF",
  },
  Sample { name: "δ", entered: "SO4^2-", plain: "SO 4 ^2 -", typeset: "SO ₄ ² ⁻" },
  Sample { name: "ε", entered: "PH4^1+", plain: "PH 4 +", typeset: "PH ₄ ⁺" },
]

test "every table that shows formulas finds just the rows that have any part of one" {
  set_time_limit(2m)
  var lab = empty_lab(allowance: 100_000)
  edits.save_method(edit lab, none, "M", 1, 90)
  for it in samples { add_molecule(edit lab, it.name, it.entered) }
  add_timing(edit lab, "α", "M", 1)
  add_comparison(edit lab, "Ω", samples.map(it => it.name))
  tab = open_lab(lab)
  place = each("Molecules", "Jobs", "Running")
  tab.click(if place == "Molecules" { "Molecules" } else { "Jobs" })
  if place == "Running" { tab.click("Mark {samples.size} jobs as submitted") }

  for written in samples.flat_map(it => [it.plain, it.typeset]) {
    parts = written.words().list()
    for start in 0..parts.size {
      for end in start + 1..=parts.size {
        // A bare number could also be in another column.
        typed = parts[start..end].join("")
        if typed.to_float() is not none { continue }
        having = samples.filter(
          it => [it.plain, it.typeset].any(text => text.replace(" ", "").contains(typed))
        )
        expect search(tab, typed) == having.map(it => Text(it.name))
      }
    }
  }
}

test "random clicks and typing never break the page" {
  set_time_limit(3m)
  open_tab("/").run_random_steps(150)
}

// It has 120 molecules, 6 methods, 300 timings and 40 comparisons, all tangled together.
fn large_lab(allowance: Int) -> Lab {
  var lab = empty_lab(allowance: allowance), rng = random.new(1)
  for i in 0..120 { add_molecule(edit lab, "m{i}", "H{20 + i}") }
  for rank in 0..6 {
    edits.save_method(edit lab, none, "M{rank}", 2, 99)
    for i in 0..50 {
      add_timing(edit lab, "m{i * 2}", "M{rank}", (20 + i * 2).pow(2) / (10 << rank) + 1)
    }
  }

  for i in 0..40 {
    names = List.filled_by(6, _ => "m{rng.below(120)}")
    add_comparison(edit lab, "C{i}", names.map(name => name[..]))
  }

  lab
}

test "a large lab is planned and replanned" {
  set_time_limit(2m)
  tab = open_lab(large_lab(30_000))
  expect tab.count(css(".panel .alert")) == 0
  tab.click("Pin C39 at M0")
  expect chosen(tab).size == 40 and chosen(tab)[39] == "M0"
}

test "the page says so when the search has given up" {
  set_time_limit(2m)
  expect open_lab(large_lab(5000)).has_text(css(".panel .alert"), "a better one may exist")
}
