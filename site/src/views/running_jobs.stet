// The jobs that have been submitted, and haven't ended.
import icons { Icon }
import extra/data_table { DataTable, column }
import widgets/toasts
import ../rules/edits
import ../rules/job_list { RunningRow }
import ../rules/lab { Submission }
import ../state
import ./job_table { JobCell }
import ./parts { PriceTag, UncertainMark, hours_text }

pub view RunningJobs(on.end: Submission) {
  live rows = job_list.running_rows(state.lab, state.plan)
  live columns = job_table.columns(
    column("submission.limit_hours", "Time limit"),
    data_table.actions_column("Actions", width: 250),
  )
  live table =
    data_table.table(@rows, row => row.job.id(), @columns, default_sort: job_table.costliest_first)

  <section class="panel running-jobs" aria-label="Running">
    <header>
      <hgroup>
        <h2>"Running"</h2>
        <p>
          "{@rows.size.with_noun("job holds", "jobs hold")} "
          <PriceTag price={:hours(state.tally.running, state.tally.is_running_uncertain())}/>
          "."
        </p>
      </hgroup>
    </header>
    <DataTable table={@table} label="Running jobs">
      view cell(row, field) {
        match field {
          "submission.limit_hours" => <TimeLimit row={row}/>
          "actions" => <span class="job-buttons">
            <button
              class="small"
              aria-label="Enter timing for {row.job.title()}"
              on.click={on.end(row.submission)}
            >
              <Icon name={icons.timer}/>
              "Enter timing"
            </button>
            <button
              class="ghost small"
              aria-label="Take back {row.job.title()}"
              on.click={take_back(row)}
            >
              "Take back"
            </button>
          </span>
          else => <JobCell job={row.job} field={field}/>
        }
      }
    </DataTable>
    <p class="footnote">
      "A job holds its estimate on its own cores, up to its time limit. If its method has no completed timing, it holds the whole limit."
    </p>
  </section>
}

fn take_back(row: RunningRow) {
  job = row.submission
  if state.attempt(lab => edits.take_back(edit lab, job)) {
    toasts.show("Took back {row.job.title()}, at no charge.")
  }
}

view TimeLimit(row: RunningRow) {
  <span>
    if row.is_cut_off {
      <span class="badge warning">
        <span>"Would exceed its limit"<UncertainMark is_uncertain={row.job.is_uncertain}/></span>
      </span>
      " "
    }
    {hours_text(row.submission.limit_hours)}
  </span>
}
