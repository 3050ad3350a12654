// The jobs that are left to run, under any that are running.
import browser
import icons { Icon }
import extra/data_table { DataTable, column }
import ../rules/edits
import ../rules/job_list { JobRow }
import ../rules/lab { Submission }
import ../rules/wall_time
import ../state
import ./job_table { JobCell }
import ./parts { PriceTag, UncertainMark }
import ./running_jobs { RunningJobs }
import ./submit_form { SubmitDraft, SubmitForm }
import ./timing_form { TimingDraft, TimingForm }

pub view Jobs() {
  var draft: TimingDraft? = none
  var submitting: SubmitDraft? = none

  live rows = job_list.job_rows(state.lab, state.plan)
  live columns = job_table.columns(
    column("seconds", "Wall time", searchable: false),
    data_table.actions_column("Actions", width: 180),
    about_molecule: [column("job.molecule.electrons", "Electrons")],
  )
  live table =
    data_table.table(@rows, row => row.job.id(), @columns, default_sort: job_table.costliest_first)
  live matching = @table.matching_rows()

  if not state.lab.running.is_empty() {
    <RunningJobs
      on.end={@draft = TimingDraft {
        job: value,
        calculation: value.calculation,
        cores: value.cores,
      }}
    />
  }
  <section class="panel">
    <header>
      <hgroup>
        <h2>"Jobs to run"</h2>
        <p><Summary rows={@rows}/></p>
      </hgroup>
      <button on.click={@submitting = SubmitDraft {}}>
        <Icon name={icons.plus}/>"Record another job"
      </button>
      <button
        disabled={@rows.is_empty()}
        on.click={Files.download(
          File([job_list.to_csv(@rows.sorted_by(row => -row.job.core_hours))], "jobs.csv")
        )}
      >
        <Icon name={icons.download}/>
        "Download CSV"
      </button>
    </header>
    <DataTable table={@table} label="Jobs" empty="There's nothing to run.">
      view buttons() {
        <button disabled={@matching.is_empty()} on.click={submit_all(@matching)}>
          <Icon name={icons.hourglass}/>
          "Mark {@matching.size.with_noun("job", "jobs")} as submitted"
        </button>
      }
      view cell(row, field) {
        match field {
          "job.molecule.electrons" => "{row.job.molecule.electrons}"
          "seconds" => <span>
            {wall_time.describe(row.seconds)}
            <UncertainMark is_uncertain={row.job.is_uncertain}/>
          </span>
          "actions" => <span class="job-buttons">
            <button
              class="small"
              aria-label="Mark submitted: {row.job.title()}"
              on.click={@submitting = SubmitDraft {
                calculation: row.job.calculation,
                cores: row.job.cores,
              }}
            >
              <Icon name={icons.hourglass}/>
              "Mark submitted"
            </button>
            <button
              class="icon small"
              aria-label="Enter timing for {row.job.title()}"
              data-tip="Enter timing"
              on.click={@draft = TimingDraft {
                calculation: row.job.calculation,
                cores: row.job.cores,
              }}
            >
              <Icon name={icons.timer}/>
            </button>
          </span>
          else => <JobCell job={row.job} field={field}/>
        }
      }
    </DataTable>
    <p class="footnote">
      "More cores cost more core-hours, so each job gets the fewest that finish it in time."
    </p>
  </section>
  if @draft is some(draft) { <TimingForm draft={draft} on.close={@draft = none}/> }
  if @submitting is some(it) { <SubmitForm draft={it} on.close={@submitting = none}/> }
}

// It's one change, so it's refused or undone as a whole.
fn submit_all(rows: [JobRow]) {
  limit_hours = state.lab.budget.max_job_hours
  jobs = rows.map(row => Submission {
    calculation: row.job.calculation,
    cores: row.job.cores,
    limit_hours,
  })

  state.attempt(lab => {
    for job in jobs { edits.submit(edit lab, job) }
  })
}

view Summary(rows: [JobRow]) {
  "{rows.size.with_noun("job", "jobs")}, "
  <PriceTag price={job_list.total(rows)}/>
  " in all."
  if job_list.saved_by_sharing(rows) is some(saved) {
    " Sharing jobs between comparisons saves "
    <PriceTag price={saved}/>
    "."
  }
}
