import ./edits { reactions_of, run_of, running_lab, small_lab }
import ./helpers { add_molecule, add_timing, water_lab }
import ./lab { ComparisonId, MethodId, Outcome }

// Why a file isn't opened, once this change has been made to it by hand.
fn refusal_after(change: fn(edit Lab)) -> Flaw? {
  var lab = water_lab(100)
  change(edit lab)
  _ = read(json.encode(lab)) catch flaw { return flaw }
  none
}

fn with_next_id(next_id: Int) -> Text {
  lab = water_lab(100)
  json.encode(lab).replace(`"next_id":` + "{lab.next_id}", `"next_id":` + "{next_id}")
}

test "a molecule's name in a file is held to what its form refuses" {
  for (name, refusal) in [
    ("a + b", Refusal.name_has_signs),
    ("a->b", :name_has_signs),
    (" 2 water", :name_has_signs),
    (" ", :no_name),
    ("TRIMER ", :name_taken),
  ] {
    expect refusal_after(lab => lab.molecules[1].name = name)
      == some(:refused("the molecule “{name}”", refusal))
  }
}

test "a file's methods, comparisons and reserve are held to what their forms refuse" {
  expect refusal_after(lab => lab.methods[1].name = "high")
    == some(:refused("the method “High”", :name_taken))
  expect refusal_after(lab => lab.comparisons[2].name = "Dimer")
    == some(:refused("the comparison “Dimer”", :name_taken))
  expect refusal_after(lab => lab.comparisons[2].reactions.clear())
    == some(:refused("the comparison “Swap”", :no_reactions))
  expect refusal_after(lab => lab.comparisons[2].reactions[0].products.clear())
    == some(:refused("the comparison “Swap”", :empty_side))
  expect refusal_after(lab => lab.comparisons[2].reactions[0].reactants.clear())
    == some(:refused("the comparison “Swap”", :empty_side))
  expect refusal_after(lab => lab.budget.reserve = 101)
    == some(:refused("its reserve", :reserve_too_large))
  expect refusal_after(lab => lab.budget.reserve = 100) is none
}

test "a name is trimmed, as it is in a form" {
  var lab = water_lab(100)
  lab.molecules[0].name = " water "
  expect read(json.encode(lab)) == water_lab(100)
}

test "a file whose ids have run past the last one isn't opened" {
  expect read(with_next_id(Int.max_value())) fails :not_a_lab
  expect read(with_next_id(max_next_id + 1)) fails :not_a_lab
}

test "a lab that takes its last id refuses new records, and can still be edited and opened" {
  var lab = read(with_next_id(max_next_id - 1))
  ozone = add_molecule(edit lab, "ozone", "O3")
  expect add_molecule(edit lab, "oxygen", "O2") fails :out_of_ids
  expect add_timing(edit lab, "ozone", "Low", 1) fails :out_of_ids
  _ = edits.save_molecule(edit lab, ozone, "otsoni", copy lab.molecule(ozone).formula)
  expect read(json.encode(lab)) == lab
}

// The page wrote this in January 2027. It has each outcome that there was then.
const early_file = """
  \{"budget":\{"allowance":100,"reserve":0,"last_day":"2099-12-31","max_cores":40,
  "max_job_hours":200},"strategy":"evenly","molecules":[\{"id":1,"name":"water","formula":"H2O"},
  \{"id":2,"name":"ammonia","formula":"NH3"},\{"id":3,"name":"dimer","formula":"(H2O)2"},
  \{"id":4,"name":"trimer","formula":"(H2O)3"}],"methods":[
  \{"id":5,"name":"High","power":2,"parallel_percent":90},
  \{"id":6,"name":"Low","power":1,"parallel_percent":90}],"comparisons":[\{"id":9,"name":"Dimer",
  "reactions":[\{"reactants":[\{"count":1,"molecule":3}],"products":[\{"count":1,"molecule":1},
  \{"count":1,"molecule":1}]}]}],"timings":[\{"id":7,"run":\{"calculation":
  \{"molecule":3,"method":5},"cores":1,"seconds":144000,"outcome":"benchmark"}},\{"id":8,"run":
  \{"calculation":\{"molecule":3,"method":6},"cores":1,"seconds":7200,"outcome":"benchmark"}},
  \{"id":12,"run":\{"calculation":\{"molecule":1,"method":5},"cores":4,"seconds":10800,
  "outcome":"failed"}},\{"id":13,"run":\{"calculation":\{"molecule":1,"method":5},"cores":1,
  "seconds":39600,"outcome":"finished"}},\{"id":14,"run":\{"calculation":\{"molecule":1,"method":6},
  "cores":1,"seconds":3600,"outcome":"earlier"}}],"next_id":15,"is_example":false}
  """

test "a file from an earlier version still opens, with the same hours spent" {
  lab = read(early_file)
  expect lab.timings.map(it => it.run.outcome)
    == [Outcome.benchmark, :benchmark, :failed, :finished, :earlier]
  expect lab.spent() == 23 and read_stored(early_file) == lab
  expect lab.running.is_empty()
}

// # A lab in the browser's storage

// The lab's text after someone has changed it by hand.
fn rewritten(lab: Lab, was: Str, now: Str) -> Text {
  text = json.encode(lab)
  expect text.contains(was)
  text.replace(was, now)
}

test "a saved lab that doesn't hold together isn't read" {
  var lab = small_lab()
  edits.save_timing(edit lab, none, run_of(:finished))
  edits.save_timing(edit lab, none, run_of(:failed))
  expect read_stored(json.encode(lab)) == lab
  var no_molecules = copy lab, no_methods = copy lab, method_twice = copy lab
  no_molecules.molecules.clear()
  no_methods.methods.clear()
  method_twice.methods += lab.methods
  for damaged in [
    json.encode(no_molecules),
    json.encode(no_methods),
    json.encode(method_twice),
    rewritten(lab, `"failed"`, `"finished"`),
    rewritten(lab, `"failed"`, `"earlier"`),
    rewritten(lab, `"id":4`, `"id":3`),
    rewritten(lab, `"next_id":5`, `"next_id":4`),
  ] {
    expect read_stored(damaged) is none
  }
}

test "a saved lab isn't read if a comparison names what isn't there, or has an id yet to come" {
  var lab = small_lab()
  edits.save_comparison(edit lab, none, "Nothing", reactions_of(1), none)
  expect read_stored(json.encode(lab)) == lab
  sound = copy lab.comparisons[0]
  for damaged in [
    Comparison { ..sound, pin: MethodId(9) },
    Comparison { ..sound, lowest: MethodId(9) },
    Comparison { ..sound, accepted: some(:planned(MethodId(9))) },
    Comparison { ..sound, reactions: reactions_of(1) + reactions_of(9) },
    Comparison { ..sound, id: ComparisonId(lab.next_id) },
  ] {
    lab.comparisons[0] = damaged
    expect read_stored(json.encode(lab)) is none
  }
}

test "a saved lab isn't read if a job is running twice, is done, or names what isn't there" {
  var lab = running_lab()
  edits.save_timing(edit lab, none, run_of(:benchmark))
  expect read_stored(json.encode(lab)) == lab
  expect read_stored(rewritten(lab, `"benchmark"`, `"earlier"`)) is none
  for ids in [`"molecule":1,"method":2`, `"molecule":9,"method":2`, `"molecule":1,"method":9`] {
    with_another = `"running":[{"calculation":{` + ids + `},"cores":1,"limit_hours":1},`
    expect read_stored(rewritten(lab, `"running":[`, with_another)) is none
  }
}
