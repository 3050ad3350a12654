// Pasting a sheet of timings: a form, and then a list of any molecules that it made.
import locale
import widgets/dialog
import widgets/toasts
import ../rules/timing_sheet { NewMolecule, Receipt }
import ../state
import ./parts { FormDialog }

pub view PasteDialogs(on.close) {
  var receipt: Receipt? = none

  fn report(pasted: Receipt) {
    if pasted.new_molecules.is_empty() {
      on.close()
      toasts.show(counts_text(pasted))
    } else {
      @receipt = pasted
    }
  }

  if @receipt is some(receipt) {
    <PasteReceipt receipt={receipt} on.close={on.close()}/>
  } else {
    <PasteForm on.paste={report(value)} on.close={on.close()}/>
  }
}

view PasteForm(on.paste: Receipt, on.close) {
  var text = ""
  var problem: Text? = none

  fn save() {
    pasted = copy @text
    receipt = state.change(lab => timing_sheet.add_timings(edit lab, pasted)) catch bad {
      @problem = "Row {bad.row}: {bad.reason}"
      return
    }

    on.paste(receipt)
  }

  <FormDialog
    title="Paste timings"
    problem={@problem}
    save_label="Add them"
    on.save={save()}
    on.close={on.close()}
  >
    <label>
      "Molecule, formula, method, cores, wall time, outcome"
      <textarea
        class="sheet"
        aria-label="Rows"
        placeholder="benzene, C6H6, RI-MP2, 8, 0:14:30"
        value={edit @text}
      ></textarea>
      <small>
        "Paste a row for each job, from a spreadsheet or a CSV file. Only a new molecule needs its formula. "
        "Times are in hours, so 14:30 is 14½ hours. "
        "The outcome is Finished, Failed, Hung, Earlier result or, if you leave it out, Timing only. "
        "Slurm's COMPLETED is Finished, and its TIMEOUT is Failed. "
        "Rows that you have already are skipped."
      </small>
    </label>
  </FormDialog>
}

fn counts_text(receipt: Receipt) -> Text {
  added = receipt.added.with_noun("timing", "timings")
  ended = if receipt.ended > 0 { " {receipt.ended.with_noun("job", "jobs")} ended." } else { "" }
  "Added {added}. Skipped {receipt.skipped.with_noun("row", "rows")} as already there.{ended}"
}

fn like_ones(new: NewMolecule) -> List<Text> {
  if new.more_alike == 0 { return new.alike }
  new.alike + [new.more_alike.with_noun("other", "others")]
}

// A slip in a name or a formula makes a molecule that would be paid for, so this waits to be read.
view PasteReceipt(receipt: Receipt, on.close) {
  title = "The paste made {receipt.new_molecules.size.with_noun("new molecule", "new molecules")}"

  <dialog.AlertDialog aria-label={title} class="form-dialog" on.close={on.close()}>
    <form on.submit={on.close()}>
      <h2>{title}</h2>
      <p>{counts_text(receipt)}</p>
      <ul class="new-molecules">
        for it in receipt.new_molecules key it.molecule.id {
          formula = it.molecule.formula
          <li>
            <b>{it.molecule.name}</b>
            " is {formula.typeset()}, with {formula.electrons.with_noun("electron", "electrons")}."
            if not it.alike.is_empty() {
              " "
              <span class="warning">
                "It has the same atoms and charge as {locale.list(like_ones(it))}."
              </span>
            }
          </li>
        }
      </ul>
      <p class="footnote">
        "If there's a slip, close this and choose Undo, which takes back the whole paste. "
        "If a new molecule is one that you already have, you can merge the two under Molecules, now or later."
      </p>
      <footer><button class="primary" autofocus>"Close"</button></footer>
    </form>
  </dialog.AlertDialog>
}
