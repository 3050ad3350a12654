// The plan's jobs as a list to work from, on the page or in a spreadsheet.
import csv
import fields
import ./estimate { Estimate }
import ./lab { Calculation, Cores, Lab, Seconds, Submission }
import ./ladder { Price }
import ./molecule_row { MoleculeRow }
import ./plan { Plan }
import ./wall_time

// What's listed of any job, whether it's left to run or running.
pub data ListedJob {
  calculation: Calculation,
  molecule: MoleculeRow,
  method: Text,
  cores: Cores,
  core_hours: Int,
  is_uncertain: Bool,
  comparisons: List<Text>,
}

pub data JobRow { job: ListedJob, seconds: Seconds }
pub data RunningRow { job: ListedJob, submission: Submission, is_cut_off: Bool }

pub ListedJob is fields.Fields
pub JobRow is fields.Fields
pub RunningRow is fields.Fields

fn ListedJob.new(lab: Lab, plan: Plan, calculation: Calculation, estimate: Estimate) -> ListedJob {
  ListedJob {
    calculation,
    molecule: MoleculeRow(lab.molecule(calculation.molecule)),
    method: lab.method(calculation.method).name,
    cores: estimate.cores,
    core_hours: estimate.core_hours(),
    is_uncertain: estimate.is_uncertain,
    comparisons: ladder.users(lab, plan, calculation).map(it => it.name),
  }
}

pub fn ListedJob.id(self) -> Text { "{Int(@calculation.molecule)}-{Int(@calculation.method)}" }

pub fn ListedJob.title(self) -> Text { "{@molecule.name} by {@method}" }

pub fn job_rows(lab: Lab, plan: Plan) -> List<JobRow> {
  claim result.size == plan.jobs.size
  claim every i, job in plan.jobs {
    result[i].job.calculation == job.calculation
      and result[i].job.cores == job.estimate.cores
      and result[i].seconds == job.estimate.seconds
      and result[i].job.core_hours == job.estimate.core_hours()
      and result[i].job.is_uncertain == job.estimate.is_uncertain
  }

  plan.jobs.map(it => JobRow {
    job: ListedJob(lab, plan, it.calculation, it.estimate),
    seconds: it.estimate.seconds,
  })
}

pub fn running_rows(lab: Lab, plan: Plan) -> List<RunningRow> {
  claim result.size == plan.holds.size
  claim every i, hold in plan.holds {
    result[i].submission == hold.job
      and result[i].job.core_hours == hold.estimate.core_hours()
      and result[i].job.is_uncertain == hold.estimate.is_uncertain
      and result[i].is_cut_off == hold.is_cut_off
  }

  plan.holds.map(hold => RunningRow {
    job: ListedJob(lab, plan, hold.job.calculation, hold.estimate),
    submission: hold.job,
    is_cut_off: hold.is_cut_off,
  })
}

pub fn total(rows: [JobRow]) -> Price {
  claim result is :hours(hours, _) and hours == rows.sum(row => row.job.core_hours)
  claim result.is_uncertain() == any row in rows { row.job.is_uncertain }

  :hours(rows.sum(row => row.job.core_hours), rows.any(row => row.job.is_uncertain))
}

// What it would cost in addition if each comparison ran its own jobs.
pub fn saved_by_sharing(rows: [JobRow]) -> Price? {
  claim (result is none) == every row in rows { row.job.comparisons.size <= 1 }
  claim if result is some(price) {
    price.is_uncertain()
      == any row in rows { row.job.comparisons.size > 1 and row.job.is_uncertain }
  }

  shared = rows.filter(row => row.job.comparisons.size > 1)
  if shared.is_empty() { return none }
  hours = shared.sum(row => row.job.core_hours * (row.job.comparisons.size - 1))
  Price.hours(hours, shared.any(row => row.job.is_uncertain))
}

// It begins with the mark by which Excel knows UTF-8.
pub fn to_csv(rows: [JobRow]) -> Text {
  var sheet = csv.Writer.for_people(',')
  sheet.write_row([
    "Molecule", "Method", "Cores", "Wall time", "Core-hours", "Uncertain", "Needed for",
  ])
  for row in rows {
    sheet.write_row([
      row.job.molecule.name,
      row.job.method,
      "{row.job.cores}",
      wall_time.write(row.seconds),
      "{row.job.core_hours}",
      if row.job.is_uncertain { "yes" } else { "no" },
      row.job.comparisons.join("; "),
    ])
  }

  "\u{feff}{sheet.take_text()}"
}
