// The form that merges a molecule into another. It says what would move before it's agreed to.
import widgets/toasts
import ../rules/lab { Molecule, MoleculeId }
import ../rules/merge { Merge }
import ../rules/refusal { Refusal }
import ../state
import ./parts { FormDialog }

pub view MergeForm(from: Molecule, on.close) {
  var chosen: MoleculeId? = only_choice(from)
  var problem: Text? = none

  live choices = state.lab.molecules_like(from)
  live offered =
    @choices.first_where(it => it.id == @chosen).map(into => Merge(state.lab, from, into))
  live clashes = @offered.map(it => state.lab.clashes(from.id, it.into.id)) else []

  fn save() {
    agreed = copy (@offered else return)
    state.change(lab => merge.apply(edit lab, agreed)) catch refusal {
      // A clash is listed for as long as it lasts.
      @problem = if refusal == :jobs_clash { none } else { refusal.message }
      return
    }

    toasts.show("Merged “{agreed.from.name}” into “{agreed.into.name}”. Undo takes it back.")
    on.close()
  }

  <FormDialog
    title="Merge {from.name} into another molecule"
    problem={@problem}
    save_label="Merge"
    can_save={@offered is not none and @clashes.is_empty()}
    on.save={save()}
    on.close={on.close()}
  >
    if @choices.is_empty() {
      <p>
        "No other molecule has the same atoms and charge as {described(from)}. "
        "If one should, correct the formula that's wrong first."
      </p>
    } else {
      <label>
        "Merge into"
        <select aria-label="Merge into" value={edit @chosen}>
          <option value="">"Choose…"</option>
          for it in @choices { <option value="{Int(it.id)}">{described(it)}</option> }
        </select>
        <small>"These have the same atoms and charge, but so would an isomer."</small>
      </label>
    }
    if @offered is some(it) {
      if @clashes.is_empty() {
        <WhatWouldMove offered={it}/>
      } else {
        <div class="alert danger clashes" role="alert">
          <p>{Refusal.jobs_clash.message}</p>
          <ul>
            for method in @clashes { <li>{it.advice(state.lab, method)}</li> }
          </ul>
        </div>
      }
    }
  </FormDialog>
}

fn only_choice(from: Molecule) -> MoleculeId? {
  [only] = state.lab.molecules_like(from) else return none
  only.id
}

fn described(molecule: Molecule) -> Text { "{molecule.name} ({molecule.formula.typeset()})" }

view WhatWouldMove(offered: Merge) {
  (from, into) = (offered.from, offered.into)

  <p class="preview" role="status">
    "{offered.timings.with_noun("timing", "timings")}, "
    "{offered.running.with_noun("running job", "running jobs")} and "
    "{offered.reactions.with_noun("reaction", "reactions")} would move from {from.name} to {into.name}."
  </p>
  <p class="footnote">
    "Afterward {from.name} is gone, so write {into.name} in new rows of your sheet, or they could make {from.name} anew. "
    "Its old rows are still skipped, under either name."
  </p>
}
