// The jobs that have been submitted, and haven't ended.
import icons { Icon }
import extra/data_table { DataTable, column }
import widgets/toasts
import ../rules/edits
import ../rules/job_list { RunningRow }
import ../rules/lab { Submission }
import ../state
import ./parts { NeededFor, PriceTag, UncertainMark, hours_text }

pub view RunningJobs(on.end: Submission) {
  live rows = job_list.running_rows(state.lab, state.plan)
  live columns = [
    column("molecule", "Molecule", also_shows: ["spellings"]),
    column("method", "Method", filter: true),
    column("cores", "Cores"),
    column("limit_hours", "Time limit"),
    column("core_hours", "Core-hours"),
    column("comparisons", "Needed for", sortable: false, cell_class: "wrap"),
    data_table.actions_column("Actions", width: 250),
  ]
  live table = data_table.table(
    @rows,
    row => job_list.row_id(row.job.calculation),
    @columns,
    default_sort: "-core_hours",
  )

  <section class="panel running-jobs" aria-label="Running">
    <header>
      <hgroup>
        <h2>"Running"</h2>
        <p>
          "{@rows.size.with_noun("job holds", "jobs hold")} "
          <PriceTag price={:hours(state.tally.running, state.tally.is_running_uncertain())}/>
          "."
        </p>
      </hgroup>
    </header>
    <DataTable table={@table} label="Running jobs">
      view cell(row, field) {
        if field == "actions" {
          <span class="job-buttons">
            <button
              class="small"
              aria-label="Enter timing for {row.molecule} by {row.method}"
              on.click={on.end(row.job)}
            >
              <Icon name={icons.timer}/>
              "Enter timing"
            </button>
            <button
              class="ghost small"
              aria-label="Take back {row.molecule} by {row.method}"
              on.click={take_back(row)}
            >
              "Take back"
            </button>
          </span>
        } else {
          <RunningCell row={row} field={field}/>
        }
      }
    </DataTable>
    <p class="footnote">
      "A job holds its estimate on its own cores, up to its time limit. If its method has no completed timing, it holds the whole limit."
    </p>
  </section>
}

fn take_back(row: RunningRow) {
  job = row.job
  if state.attempt(lab => edits.take_back(edit lab, job)) {
    toasts.show("Took back {row.molecule} by {row.method}, at no charge.")
  }
}

view RunningCell(row: RunningRow, field: Str) {
  match field {
    "molecule" => <span><b>{row.molecule}</b> " " <span class="muted">{row.formula}</span></span>
    "method" => "{row.method}"
    "cores" => "{row.cores}"
    "limit_hours" => <span>
      if row.is_cut_off {
        <span class="badge warning">
          <span>"Would exceed its limit"<UncertainMark is_uncertain={row.is_uncertain}/></span>
        </span>
        " "
      }
      {hours_text(row.limit_hours)}
    </span>
    "core_hours" => <b><PriceTag price={:hours(row.core_hours, row.is_uncertain)}/></b>
    else => if row.comparisons.is_empty() {
      <span class="badge warning">"No planned comparison needs it"</span>
    } else {
      <NeededFor comparisons={row.comparisons}/>
    }
  }
}
