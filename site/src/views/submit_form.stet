// The form for a job that has been submitted, whether it was in the plan or not.
import ../rules/edits
import ../rules/lab { Calculation, Cores, JobHours, MethodId, MoleculeId, Submission }
import ../state
import ./calculation_fields { CalculationFields }
import ./parts { FormDialog }

// What the form starts with.
pub data SubmitDraft { calculation: Calculation? = none, cores: Cores? = none }

pub view SubmitForm(draft: SubmitDraft, on.close) {
  var molecule: MoleculeId? = draft.calculation?.molecule
  var method: MethodId? = draft.calculation?.method
  var cores: Cores? = draft.cores
  var limit_hours: JobHours? = state.lab.budget.max_job_hours
  var problem: Text? = none

  fn entered() -> Submission? {
    calculation = Calculation { molecule: try @molecule, method: try @method }
    Submission { calculation, cores: try @cores, limit_hours: try @limit_hours }
  }

  fn save() {
    job = entered() else {
      @problem = "Fill in every field."
      return
    }

    state.change(lab => edits.submit(edit lab, job)) catch refusal {
      @problem = refusal.message
      return
    }

    on.close()
  }

  <FormDialog
    title="Record a submitted job"
    problem={@problem}
    on.save={save()}
    on.close={on.close()}
  >
    <div class="fields">
      <CalculationFields molecule={edit @molecule} method={edit @method}/>
      <label>
        "Cores"
        <input inputmode="numeric" autofocus={draft.calculation is not none} value={edit @cores}/>
      </label>
      <label>
        "Time limit"
        <input aria-label="Time limit" inputmode="numeric" value={edit @limit_hours}/>
        <small>"In whole hours."</small>
      </label>
    </div>
  </FormDialog>
}
