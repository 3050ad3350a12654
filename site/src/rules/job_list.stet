// The plan's jobs as a list to work from, on the page or in a spreadsheet.
import csv
import fields
import ./lab { Calculation, Cores, JobHours, Lab, Seconds, Submission }
import ./ladder { Price }
import ./plan { Plan }
import ./wall_time

pub data JobRow {
  calculation: Calculation,
  molecule: Text,
  formula: Text,
  spellings: List<Text>,
  electrons: Int,
  method: Text,
  cores: Cores,
  seconds: Seconds,
  core_hours: Int,
  is_uncertain: Bool,
  comparisons: List<Text>,
}

pub JobRow is fields.Fields

pub data RunningRow {
  job: Submission,
  molecule: Text,
  formula: Text,
  spellings: List<Text>,
  method: Text,
  cores: Cores,
  limit_hours: JobHours,
  core_hours: Int,
  is_uncertain: Bool,
  is_cut_off: Bool,
  comparisons: List<Text>,
}

pub RunningRow is fields.Fields

pub fn row_id(calculation: Calculation) -> Text {
  "{Int(calculation.molecule)}-{Int(calculation.method)}"
}

pub fn job_rows(lab: Lab, plan: Plan) -> List<JobRow> {
  claim result.size == plan.jobs.size
  claim every i, job in plan.jobs {
    result[i].calculation == job.calculation
      and result[i].cores == job.estimate.cores
      and result[i].seconds == job.estimate.seconds
      and result[i].core_hours == job.estimate.core_hours()
      and result[i].is_uncertain == job.estimate.is_uncertain
  }

  plan.jobs.map(job => {
    molecule = lab.molecule(job.calculation.molecule)
    JobRow {
      calculation: job.calculation,
      molecule: molecule.name,
      formula: molecule.formula.typeset(),
      spellings: molecule.formula.spellings(),
      electrons: molecule.formula.electrons,
      method: lab.method(job.calculation.method).name,
      cores: job.estimate.cores,
      seconds: job.estimate.seconds,
      core_hours: job.estimate.core_hours(),
      is_uncertain: job.estimate.is_uncertain,
      comparisons: ladder.users(lab, plan, job.calculation).map(it => it.name),
    }
  })
}

pub fn running_rows(lab: Lab, plan: Plan) -> List<RunningRow> {
  claim result.size == plan.holds.size
  claim every i, hold in plan.holds {
    result[i].job == hold.job
      and result[i].core_hours == hold.estimate.core_hours()
      and result[i].is_uncertain == hold.estimate.is_uncertain
      and result[i].is_cut_off == hold.is_cut_off
  }

  plan.holds.map(hold => {
    calculation = hold.job.calculation
    molecule = lab.molecule(calculation.molecule)
    RunningRow {
      job: hold.job,
      molecule: molecule.name,
      formula: molecule.formula.typeset(),
      spellings: molecule.formula.spellings(),
      method: lab.method(calculation.method).name,
      cores: hold.job.cores,
      limit_hours: hold.job.limit_hours,
      core_hours: hold.estimate.core_hours(),
      is_uncertain: hold.estimate.is_uncertain,
      is_cut_off: hold.is_cut_off,
      comparisons: ladder.users(lab, plan, calculation).map(it => it.name),
    }
  })
}

pub fn total(rows: [JobRow]) -> Price {
  claim result is :hours(hours, _) and hours == rows.sum(row => row.core_hours)
  claim result.is_uncertain() == any row in rows { row.is_uncertain }

  :hours(rows.sum(row => row.core_hours), rows.any(row => row.is_uncertain))
}

// What it would cost in addition if each comparison ran its own jobs.
pub fn saved_by_sharing(rows: [JobRow]) -> Price? {
  claim (result is none) == every row in rows { row.comparisons.size <= 1 }
  claim if result is some(price) {
    price.is_uncertain() == any row in rows { row.comparisons.size > 1 and row.is_uncertain }
  }

  shared = rows.filter(row => row.comparisons.size > 1)
  if shared.is_empty() { return none }
  hours = shared.sum(row => row.core_hours * (row.comparisons.size - 1))
  Price.hours(hours, shared.any(row => row.is_uncertain))
}

// It begins with the mark by which Excel knows UTF-8.
pub fn to_csv(rows: [JobRow]) -> Text {
  var sheet = csv.Writer.for_people(',')
  sheet.write_row([
    "Molecule", "Method", "Cores", "Wall time", "Core-hours", "Uncertain", "Needed for",
  ])
  for row in rows {
    sheet.write_row([
      row.molecule,
      row.method,
      "{row.cores}",
      wall_time.write(row.seconds),
      "{row.core_hours}",
      if row.is_uncertain { "yes" } else { "no" },
      row.comparisons.join("; "),
    ])
  }

  "\u{feff}{sheet.take_text()}"
}
