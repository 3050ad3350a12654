// The columns and cells that the two tables on Jobs share. Each row has its ListedJob as `job`.
import extra/data_table { Column, column }
import ../rules/job_list { ListedJob }
import ./parts { PriceTag }

pub const costliest_first = "-job.core_hours"

// Each table has its own columns for a job's time and its buttons, and may say more of its
// molecule.
pub fn columns(time: Column, actions: Column, about_molecule: [Column] = []) -> List<Column> {
  [column("job.molecule.name", "Molecule", also_shows: ["job.molecule.spellings"])]
    + about_molecule
    + [
      column("job.method", "Method", filter: true),
      column("job.cores", "Cores"),
      time,
      column("job.core_hours", "Core-hours"),
      column("job.comparisons", "Needed for", sortable: false, cell_class: "wrap"),
      actions,
    ]
}

pub view JobCell(job: ListedJob, field: Str) {
  match field {
    "job.molecule.name" => <span>
      <b>{job.molecule.name}</b>
      " "
      <span class="muted">{job.molecule.formula}</span>
    </span>
    "job.method" => "{job.method}"
    "job.cores" => "{job.cores}"
    "job.core_hours" => <b><PriceTag price={:hours(job.core_hours, job.is_uncertain)}/></b>
    else => <NeededFor comparisons={job.comparisons}/>
  }
}

// Only a running job can be needed by none.
view NeededFor(comparisons: [Text]) {
  if comparisons.is_empty() {
    <span class="badge warning">"No planned comparison needs it"</span>
  } else {
    <span>
      if comparisons.size > 1 { <span class="badge hue-1">"Shared"</span> " " }
      {comparisons.join(" · ")}
    </span>
  }
}
