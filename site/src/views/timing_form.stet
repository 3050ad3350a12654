// The form for a job that has run, whether it was in the plan or not.
import ../rules/edits
import ../rules/lab { Calculation, Cores, MethodId, MoleculeId, Outcome, Run, Submission, Timing }
import ../rules/wall_time
import ../state
import ./calculation_fields { CalculationFields }
import ./parts { FormDialog, hours_text }

// What the form starts with. It has a timing if it's to change that, and not to add one.
pub data TimingDraft {
  existing: Timing? = none,
  job: Submission? = none,  // The running job from whose row it was opened.
  calculation: Calculation? = none,
  cores: Cores? = none,
  time: Text = "",
  outcome: Outcome = :finished,
}

table outcome_hint(outcome: Outcome) -> Str {
  :finished  => "It's charged to this allowance, and its result is used."
  :failed    => "It's charged, and has to be run again. It's never planned at less work than this."
  :hung      => "It's charged, and has to be run again. Its time has no effect on any estimate."
  :earlier   => "It was paid for before this allowance, and its result is used."
  :benchmark => "It isn't charged and left no result. It only improves the estimates."
}

pub view TimingForm(draft: TimingDraft, on.close) {
  var molecule: MoleculeId? = draft.calculation?.molecule
  var method: MethodId? = draft.calculation?.method
  var cores: Cores? = draft.cores
  var time = copy draft.time
  var outcome = draft.outcome
  var problem: Text? = none

  live entered = run_of(@molecule, @method, @cores, @time, @outcome)

  fn save() {
    run = copy (@entered else {
      is_rest_filled = @molecule is not none and @method is not none and @cores is not none
      @problem = if is_rest_filled { wall_time.expected } else { "Fill in every field." }
      return
    })

    (opened, job) = (copy draft.existing, draft.job)
    state.change(lab => {
      edits.check_unchanged(opened?.run, lab.timings.first_where(it => it.id == opened?.id)?.run)
      if job is some(it) { edits.check_running(lab, it) }
      edits.save_timing(edit lab, opened?.id, run)
    }) catch refusal {
      @problem = refusal.message
      return
    }

    on.close()
  }

  <FormDialog
    title={if draft.existing is none { "Enter a timing" } else { "Edit the timing" }}
    problem={@problem}
    on.save={save()}
    on.close={on.close()}
  >
    <div class="fields">
      <CalculationFields molecule={edit @molecule} method={edit @method}/>
      <label>"Cores" <input inputmode="numeric" value={edit @cores}/></label>
      <label>
        "Wall time"
        <input aria-label="Wall time" autofocus={draft.calculation is not none} value={edit @time}/>
        <small>"In hours, or h:mm, or as Slurm's 1-02:30:00."</small>
      </label>
    </div>
    <label>
      "Outcome"
      <select aria-label="Outcome" value={edit @outcome}>
        for it in Outcome.all { <option value={it.name}>{it.label}</option> }
      </select>
      <small>{outcome_hint(@outcome)}</small>
    </label>
    <p class="preview" role="status">
      if @entered is some(run) {
        "{wall_time.describe(run.seconds)} on {run.cores.with_noun("core", "cores")}. "
        "The allowance is charged {hours_text(run.charge())}."
        if draft.existing is none
            and run.outcome.is_charged
            and state.lab.is_running(run.calculation) {
          " This ends the running job."
        }
      }
    </p>
  </FormDialog>
}

fn run_of(
  molecule: MoleculeId?,
  method: MethodId?,
  cores: Cores?,
  time: Str,
  outcome: Outcome,
) -> Run? {
  calculation = Calculation { molecule: try molecule, method: try method }
  Run { calculation, cores: try cores, seconds: try wall_time.read(time), outcome }
}
