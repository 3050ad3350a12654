// What a first visit shows: an imagined group in Helsinki that studies how particles form in the
// air over a boreal forest. The chemistry is real, and the timings are invented.
import time
import ./changes
import ./edits
import ./equation
import ./formula { Formula }
import ./lab { Budget, Lab, MethodId, Percent, Power, Reaction }
import ./timing_sheet

const methods: [(Str, Power, Percent)] = [
  ("CCSD(T)", 7, 98),
  ("DLPNO-CCSD(T)", 4, 96),
  ("RI-MP2", 5, 97),
  ("ωB97X-D", 3, 98),
]

const molecules: [(Str, Str)] = [
  ("water", "H2O"),
  ("ammonia", "NH3"),
  ("dimethylamine", "(CH3)2NH"),
  ("sulfuric acid", "H2SO4"),
  ("acid hydrate", "H2SO4·H2O"),
  ("acid dihydrate", "H2SO4·2H2O"),
  ("acid–ammonia", "H2SO4·NH3"),
  ("acid–amine", "H2SO4·(CH3)2NH"),
  ("acid dimer", "(H2SO4)2"),
  ("dimer–ammonia", "(H2SO4)2·NH3"),
  ("dimer–amine", "(H2SO4)2·(CH3)2NH"),
  ("ozone", "O3"),
  ("isoprene", "C5H8"),
  ("isoprene ozonide", "C5H8O3"),
  ("α-pinene", "C10H16"),
  ("pinene ozonide", "C10H16O3"),
  ("iodic acid", "HIO3"),
  ("iodous acid", "HIO2"),
  ("iodic dimer", "(HIO3)2"),
  ("iodic–iodous", "HIO3·HIO2"),
]

data Question { name: Text, lowest: Text = "", equations: List<Text> }

const questions: List<Question> = [
  Question {
    name: "Which base holds the acid best?",
    lowest: "RI-MP2",
    equations: [
      "sulfuric acid + ammonia -> acid–ammonia",
      "sulfuric acid + dimethylamine -> acid–amine",
    ],
  },
  Question {
    name: "First and second water",
    equations: ["sulfuric acid + water -> acid hydrate", "acid hydrate + water -> acid dihydrate"],
  },
  Question {
    name: "Growing past the acid dimer",
    equations: [
      "acid dimer + ammonia -> dimer–ammonia",
      "acid dimer + dimethylamine -> dimer–amine",
    ],
  },
  Question {
    name: "Does water help the dimer form?",
    equations: ["2 sulfuric acid -> acid dimer", "2 acid hydrate -> acid dimer + 2 water"],
  },
  Question {
    name: "Ozone on forest terpenes",
    equations: ["α-pinene + ozone -> pinene ozonide", "isoprene + ozone -> isoprene ozonide"],
  },
  Question {
    name: "Iodine acids on the Baltic coast",
    lowest: "RI-MP2",
    equations: ["2 iodic acid -> iodic dimer", "iodic acid + iodous acid -> iodic–iodous"],
  },
]

const timings = """
  ozone,, CCSD(T), 4, 0:22
  dimethylamine,, CCSD(T), 4, 0:41
  isoprene,, CCSD(T), 8, 2:10
  sulfuric acid,, CCSD(T), 16, 5:25, Finished
  ammonia,, CCSD(T), 1, 0:02, Finished
  ozone,, DLPNO-CCSD(T), 4, 0:25
  isoprene,, DLPNO-CCSD(T), 8, 1:15
  acid hydrate,, DLPNO-CCSD(T), 16, 3:40
  α-pinene,, DLPNO-CCSD(T), 16, 9:50, Finished
  acid dimer,, DLPNO-CCSD(T), 32, 19:30
  dimer–ammonia,, DLPNO-CCSD(T), 32, 27:05
  isoprene,, RI-MP2, 4, 0:21
  acid hydrate,, RI-MP2, 8, 1:20
  iodic acid,, RI-MP2, 16, 2:45, Earlier result
  acid dimer,, RI-MP2, 16, 8:10
  iodic dimer,, RI-MP2, 32, 9:12, Failed
  iodic dimer,, RI-MP2, 32, 41:30, Finished
  dimethylamine,, ωB97X-D, 4, 0:12
  sulfuric acid,, ωB97X-D, 8, 0:35
  α-pinene,, ωB97X-D, 8, 2:25
  dimer–amine,, ωB97X-D, 16, 5:05
  iodic dimer,, ωB97X-D, 16, 8:40
  """

// A lab with nothing in it, whose allowance lasts until the end of next month.
pub fn blank(today: time.Date) -> Lab {
  last_day = today.plus_days(1 - today.day)?.plus_months(2)?.plus_days(-1) else today
  Lab(Budget { allowance: 10_000, reserve: 1000, last_day, max_cores: 128, max_job_hours: 72 })
}

pub fn example(today: time.Date) -> Lab {
  var lab = blank(today)
  lab.is_example = true
  fill(edit lab) catch _ { panic("the example breaks a rule") }
  changes.accept(edit lab, lab.budget.max_job_hours)
  lab
}

fn fill(edit lab: Lab) {
  for (name, power, parallel) in methods {
    edits.save_method(edit lab, none, name, power, parallel)
  }

  for (name, formula) in molecules {
    _ = edits.save_molecule(
      edit lab,
      none,
      name,
      Formula.read(formula) else panic("that's a formula"),
    )
  }

  for question in questions {
    var reactions = List<Reaction>()
    for line in question.equations { reactions.push(equation.read_reaction(edit lab, line)) }
    edits.save_comparison(
      edit lab,
      none,
      question.name,
      reactions,
      method_named(lab, question.lowest),
    )
  }

  lab.comparisons[0].pin = method_named(lab, "CCSD(T)")
  _ = timing_sheet.add_timings(edit lab, timings)
}

fn method_named(lab: Lab, name: Str) -> MethodId? {
  lab.methods.first_where(it => it.name == name)?.id
}

test "the example's reactions balance, and its hours last until the end of next month" {
  lab = example(time.Date.of(2027, 12, 31) else panic("that's a date"))
  expect lab.comparisons.flat_map(it => it.reactions).all(it => equation.is_balanced(lab, it))
  expect "{lab.budget.last_day}" == "2028-01-31"
}
