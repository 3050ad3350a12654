import test_tabs { BrowserTab, css, open_tab, role, wait }
import ../pages {
  Shares, all_shares, column_of, correct_timing, merge_into_only_choice, open_as_colleague,
  open_lab, paste, save_to_file, shares, submit,
}
import ../rules/helpers { add_molecule, add_timing, hydrogen_lab, water_lab }

with test_tabs

test "pasted rows are added together, or not at all" {
  var lab = water_lab(1000)
  add_timing(edit lab, "water", "High", 3, cores: 4, outcome: :failed)
  tab = open_lab(lab)
  tab.click("Timings")
  tab.click("Paste timings")
  tab.type("Rows", "ozone,O3,Low,2,1:30,Finished\nwater,,Medium,1,1")
  tab.click("Add them")
  expect tab.texts(role(:alert)) == ["Row 2: There's no method called “Medium”."]
  expect shares(tab).spent == "12 h"
  tab.type("Rows", "ozone,O3,Low,2,1:30,Finished\nwater,,Low,1,1")
  tab.click("Add them")
  expect tab.is_visible("Added 2 timings. Skipped 0 rows as already there.")
    and shares(tab).spent == "15 h"
}

test "a sheet is only taken if its header has the usual columns, in hours" {
  tab = open_tab("/")
  before = shares(tab)
  for (sheet, problem) in [
    (
      "Molecule,Formula,Method,Wall time,Cores,Outcome\ndimer–amine,,DLPNO-CCSD(T),60,32,Finished",
      "“Wall time” is the wrong heading for column 4.",
    ),
    (
      "Molecule,Formula,Method,Cores,Minutes,Outcome\nwater,,DLPNO-CCSD(T),8,15,Finished",
      "“Minutes” is the wrong heading for column 5.",
    ),
  ] {
    paste(tab, sheet)
    expect tab.texts(role(:alert)) == [
      "Row 1: {problem} The order is Molecule, Formula, Method, Cores, Wall time and perhaps Outcome, and times are in hours.",
    ]
    tab.click("Cancel")
    expect shares(tab) == before and tab.is_disabled("Undo")
  }

  paste(tab, "name,formula,method,cores,hours,state\ndimer–amine,,DLPNO-CCSD(T),32,60,Finished")
  expect shares(tab).spent == "3,789 h" and shares(tab).free == "383 h?"
}

test "a job that hung is charged and planned again, whether it's entered or pasted" {
  tab = open_lab(hydrogen_lab())
  tab.click("Jobs")
  jobs = tab.texts(css("tbody tr"))
  if each(true, false) {
    tab.click("Enter timing for H40 by M")
    tab.type("Wall time", "72")
    tab.type("Outcome", "Hung")
    tab.click("Save")
  } else {
    tab.click("Timings")
    tab.click("Paste timings")
    tab.type("Rows", "H40,,M,2,72,Hung")
    tab.click("Add them")
  }

  tab.reload()
  tab.click("Jobs")
  expect shares(tab).spent == "144 h" and jobs.size == 3 and tab.texts(css("tbody tr")) == jobs
  tab.click("Timings")
  expect column_of(tab, 6)[0] == "Hung" and column_of(tab, 7)[0] == "144 h"
}

test "a row from Slurm ends a running job, unless it's skipped" {
  tab = open_lab(hydrogen_lab())
  submit(tab, "H40 by M")
  paste(tab, "H40,,M,2,72,TIMEOUT")
  expect tab.is_visible("Added 1 timing. Skipped 0 rows as already there. 1 job ended.")
  expect all_shares(tab) is Shares { spent: "144 h", running: "0 h", .. }
  tab.click("Jobs")
  expect column_of(tab, 4)[0] == "4" and column_of(tab, 6)[0] == "144 h?"

  submit(tab, "H40 by M")
  expect all_shares(tab)
    == Shares { spent: "144 h", running: "144 h?", planned: "72 h", free: "640 h?" }
  paste(tab, "H40,,M,2,72,TIMEOUT")
  expect tab.is_visible("Added 0 timings. Skipped 1 row as already there.")
  expect all_shares(tab) is Shares { spent: "144 h", running: "144 h?", .. }

  paste(tab, "H40,,M,4,40,COMPLETED")
  expect all_shares(tab) == Shares { spent: "304 h", planned: "72 h", free: "624 h" }
  tab.click("Undo")
  expect all_shares(tab) is Shares { spent: "144 h", running: "144 h?", .. }
}

test "Slurm's other outcomes are refused, and a row with none leaves its job running" {
  tab = open_lab(hydrogen_lab())
  submit(tab, "H40 by M")
  for outcome in ["CANCELLED", "OUT_OF_MEMORY"] {
    paste(tab, "H40,,M,2,60,{outcome}")
    expect tab.texts(role(:alert)) == ["Row 1: “{outcome}” isn't an outcome."]
    tab.click("Cancel")
  }

  paste(tab, "H40,,M,2,60")
  expect column_of(tab, 6) == ["Timing only"; 4]
  expect all_shares(tab) == Shares { running: "120 h", planned: "72 h", free: "808 h" }
}

// Pastes rows that the lab has already, and expects nothing at all to be saved.
fn paste_again(tab: BrowserTab, rows: Str) {
  before = tab.stored(:local, "lab")
  paste(tab, rows)
  skipped = rows.lines().size.with_noun("row", "rows")
  expect tab.is_visible("Added 0 timings. Skipped {skipped} as already there.")
  expect tab.stored(:local, "lab") == before and tab.count(css("dialog")) == 0
}

test "a corrected timing still stands for its row, through a reload and in a file" {
  tab = open_lab(hydrogen_lab())
  submit(tab, "H40 by M")
  paste(tab, "H40,,M,2,72,TIMEOUT")
  correct_timing(tab, 1, [("Outcome", "Hung")])
  submit(tab, "H40 by M")
  colleague = open_as_colleague(save_to_file(tab))
  if each(false, true) { tab.reload() }

  for it in [tab, colleague] {
    paste_again(it, "H40,,M,2,72,TIMEOUT")
    paste_again(it, "H40,,M,2,72,Hung")
    expect all_shares(it)
      == Shares { spent: "144 h", running: "87 h", planned: "72 h", free: "697 h" }
    paste(it, "H40,,M,2,72,TIMEOUT\nH40,,M,2,72,TIMEOUT")
    expect it.is_visible("Added 1 timing. Skipped 1 row as already there. 1 job ended.")
    expect shares(it).spent == "288 h" and shares(it).free == "496 h?"
  }
}

test "a timing stands for its row after a rename or a merge, but a new row makes the name anew" {
  tab = open_lab(hydrogen_lab())
  row = "iso,H40,M,2,40,Finished"
  paste(tab, row)
  tab.click("Close")
  tab.click("Molecules")
  tab.click("Edit iso")
  tab.type("Name", "isomer")
  tab.click("Save")
  paste_again(tab, row)
  merge_into_only_choice(tab, "isomer")
  paste_again(tab, row)
  expect shares(tab).spent == "80 h"

  paste(tab, "{row}\niso,H40,M,2,10,Failed")
  expect tab.is_visible("Added 1 timing. Skipped 1 row as already there.")
  expect tab.texts(css("dialog li b")) == ["iso"] and shares(tab).spent == "100 h"
}

test "a sheet can be pasted again after the merge's advice is followed, under either name" {
  var lab = hydrogen_lab()
  add_molecule(edit lab, "big", "(H20)2")
  tab = open_lab(lab)
  sheet = "H40,,M,2,40,Finished\nbig,,M,2,41,Finished"
  paste(tab, sheet)
  correct_timing(tab, 1, [("Outcome", "Failed")])
  merge_into_only_choice(tab, "big")
  paste_again(tab, sheet)
  paste_again(tab, sheet.replace("big", "H40"))
  expect shares(tab).spent == "162 h" and shares(tab).free == "766 h"
}

// The page wrote this in January 2027, on one line. In the hydrogen lab, `iso,(H20)2,M,2,40,Failed`
// was pasted, and then pasted as `(H20)2`. It was changed to Hung, M was renamed Best, and iso was
// merged into H40.
const file_with_pasts = """
  \{"budget":\{"allowance":1000,"reserve":0,"last_day":"2099-12-31","max_cores":8,
  "max_job_hours":72},"strategy":"evenly","molecules":[\{"id":2,"name":"H10","formula":"H10"},
  \{"id":4,"name":"H30","formula":"H30"},\{"id":6,"name":"H40","formula":"H40"}],
  "methods":[\{"id":1,"name":"Best","power":3,"parallel_percent":100}],"comparisons":[\{"id":8,
  "name":"Join","reactions":[\{"reactants":[\{"count":1,"molecule":2},\{"count":1,"molecule":4}],
  "products":[\{"count":1,"molecule":6}]}],"accepted":\{"planned":1}}],"timings":[\{"id":3,
  "run":\{"calculation":\{"molecule":2,"method":1},"cores":1,"seconds":3600,"outcome":"benchmark"},
  "past":\{"methods":[\{"id":1,"name":"M"}]}},\{"id":5,"run":\{"calculation":\{"molecule":4,
  "method":1},"cores":1,"seconds":252000,"outcome":"benchmark"},"past":\{"methods":[\{"id":1,
  "name":"M"}]}},\{"id":7,"run":\{"calculation":\{"molecule":6,"method":1},"cores":1,
  "seconds":180000,"outcome":"benchmark"},"past":\{"methods":[\{"id":1,"name":"M"}]}},\{"id":10,
  "run":\{"calculation":\{"molecule":6,"method":1},"cores":2,"seconds":144000,"outcome":"hung"},
  "past":\{"runs":[\{"calculation":\{"molecule":6,"method":1},"cores":2,"seconds":144000,
  "outcome":"failed"}],"molecules":[\{"id":6,"name":"(H20)2","formula":"(H20)2"},\{"id":6,
  "name":"iso","formula":"(H20)2"}],"methods":[\{"id":1,"name":"M"}]}}],"running":[],"next_id":11,
  "is_example":false}
  """

test "a file from an earlier version keeps the runs and names by which its rows are known" {
  text = file_with_pasts.replace("\n", "")
  tab = open_as_colleague(text)
  expect shares(tab).spent == "80 h" and save_to_file(tab) == text
  for row in ["iso,,M,2,40,Failed", "(H20)2,,M,2,40,Failed", "H40,,Best,2,40,Hung"] {
    paste_again(tab, row)
  }

  paste(tab, "H40,,M,2,41,Failed")
  expect tab.texts(role(:alert)) == ["Row 1: There's no method called “M”."]
}

test "a paste lists the molecules that it made until that's closed, and one Undo takes it back" {
  tab = open_tab("/")
  tab.click("Molecules")
  molecules = column_of(tab, 1)
  tab.click("Timings")
  timings = tab.texts(css("tbody tr"))
  paste(tab, """
    vesi, H2O, RI-MP2, 1, 0:02, Finished
    calcium, Ca2+, RI-MP2, 1, 0:05
    ozone,, CCSD(T), 4, 0:22
    """)
  wait(10m)
  expect tab.texts(css("dialog li")) == [
    "vesi is H₂O, with 10 electrons. It has the same atoms and charge as water.",
    "calcium is Ca₂⁺, with 39 electrons.",
  ]
  expect tab.is_visible("Added 2 timings. Skipped 1 row as already there.")
  expect ["Undo", "merge the two under Molecules"].all(it => tab.has_text(css("dialog"), it))

  tab.click("Close")
  expect tab.count(css("dialog")) == 0
  tab.click("Undo")
  expect tab.texts(css("tbody tr")) == timings and tab.is_disabled("Undo")
  tab.click("Molecules")
  expect column_of(tab, 1) == molecules
}

fn list_after_pasting_conformers(count: Size) -> List<Text> {
  tab = open_tab("/")
  rows =
    List.filled_by(count, n => "2sa1dma conf {n},(H2SO4)2.(CH3)2NH,ωB97X-D,16,4.5,Earlier result")
  paste(tab, rows.join("\n"))
  tab.texts(css("dialog li"))
}

test "each of many conformers is listed with the three oldest like it, and a count of the rest" {
  lines = list_after_pasting_conformers(30)
  same =
    "is (H₂SO₄)₂·(CH₃)₂NH, with 126 electrons. It has the same atoms and charge as dimer–amine,"
  expect lines.size == 30
  expect lines[0] == "2sa1dma conf 0 {same} 2sa1dma conf 1, 2sa1dma conf 2, and 27 others."
  expect lines[29] == "2sa1dma conf 29 {same} 2sa1dma conf 0, 2sa1dma conf 1, and 27 others."
}

test "the list of a thousand pasted conformers takes under 200,000 characters" {
  set_time_limit(2m)
  lines = list_after_pasting_conformers(1000)
  expect lines.size == 1000 and lines.sum(line => line.char_count()) < 200_000
}

// Those of one kind have the same atoms and charge. The lab has water and the dimer already.
table Word | formula: Str | kind: Int | described: Str {
  water    | "H2O"        | 1         | ""
  dimer    | "H4O2"       | 2         | ""
  vesi     | "OH2"        | 1         | "OH₂, with 10 electrons"
  ice      | "H2O"        | 1         | "H₂O, with 10 electrons"
  cation   | "H2O+"       | 3         | "H₂O⁺, with 9 electrons"
  calcium  | "Ca^2+"      | 4         | "Ca²⁺, with 18 electrons"
}

test "whatever is pasted, the page accounts for each row and each new molecule" (
  sheets: ([Word; 2], [Word; 4]),
) {
  tab = open_lab(water_lab(1000))
  var known: List<Word> = [:water, :dimer], timed: List<Word> = [:dimer]
  for sheet in [sheets.0[..], sheets.1[..]] {
    var made = List<Word>(), unmatched = copy timed, skipped = 0
    for word in sheet {
      if not (known + made).has(word) { made.push(word) }
      if unmatched.find(word) is some(at) {
        unmatched.remove(at)
        skipped += 1
      } else {
        timed.push(word)
      }
    }

    known += made
    rows = sheet.map(it => "{it.name},{it.formula},Low,1,2")
    paste(tab, "Molecule,Formula,Method,Cores,Time\n\n{rows.join("\n")}")
    added = (sheet.size - skipped).with_noun("timing", "timings")
    expect tab.is_visible(
      "Added {added}. Skipped {skipped.with_noun("row", "rows")} as already there."
    )

    lines = tab.texts(css("dialog li"))
    expect lines.size == made.size
    for i, word in made {
      (first, rest) = lines[i].cut('.')
      expect first == "{word.name} is {word.described}"
      for other in Word.all {
        is_alike = other != word and other.kind == word.kind and known.has(other)
        expect (rest else "").contains(other.name) == is_alike
      }
    }

    if not made.is_empty() { tab.click("Close") }
    expect tab.count(css("dialog")) == 0
  }
}
