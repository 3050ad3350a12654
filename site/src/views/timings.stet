// The jobs that have run, from which every estimate is made.
import fields
import icons { Icon }
import locale
import extra/data_table { DataTable, column }
import widgets/dialog
import widgets/toasts
import ../rules/lab { Lab, Outcome, Timing, TimingId }
import ../rules/timing_sheet { NewMolecule, Receipt }
import ../rules/wall_time
import ../state
import ./parts { FormDialog, RowButtons, hours_text }
import ./timing_form { TimingDraft, TimingForm }

data TimingRow {
  id: Int,
  molecule: Text,
  electrons: Int,
  method: Text,
  cores: Int,
  seconds: Int,
  kind: Outcome,
  outcome: Text,
  charged: Int,
}

TimingRow is fields.Fields

fn row_of(lab: Lab, timing: Timing) -> TimingRow {
  run = timing.run
  TimingRow {
    id: Int(timing.id),
    molecule: lab.molecule(run.calculation.molecule).name,
    electrons: lab.electrons(run.calculation.molecule),
    method: lab.method(run.calculation.method).name,
    cores: run.cores,
    seconds: run.seconds,
    kind: run.outcome,
    outcome: run.outcome.label,
    charged: run.charge(),
  }
}

fn draft_of(id: TimingId) -> TimingDraft? {
  existing = try state.lab.timings.first_where(it => it.id == id)
  run = existing.run
  time = wall_time.write(run.seconds)
  TimingDraft {
    existing,
    calculation: run.calculation,
    cores: run.cores,
    time,
    outcome: run.outcome,
  }
}

pub view Timings() {
  var draft: TimingDraft? = none
  var is_pasting = false
  var receipt: Receipt? = none

  live rows = state.lab.timings.reversed().map(timing => row_of(state.lab, timing))
  live columns = [
    column("molecule", "Molecule"),
    column("electrons", "Electrons"),
    column("method", "Method", filter: true),
    column("cores", "Cores"),
    column("seconds", "Wall time", searchable: false),
    column("outcome", "Outcome", filter: true),
    column("charged", "Charged"),
    data_table.actions_column("Actions", width: 96),
  ]
  live table = data_table.table(@rows, row => "{row.id}", @columns)

  fn report(pasted: Receipt) {
    @is_pasting = false
    if pasted.new_molecules.is_empty() {
      toasts.show(counts_text(pasted))
    } else {
      @receipt = pasted
    }
  }

  <section class="panel">
    <header>
      <hgroup>
        <h2>"Timings"</h2>
        <p>"Every estimate comes from these. One timing of a large molecule helps the most."</p>
      </hgroup>
      <button on.click={@is_pasting = true}>
        <Icon name={icons.clipboard_paste}/>"Paste timings"
      </button>
      <button on.click={@draft = TimingDraft {}}><Icon name={icons.plus}/>"Add timing"</button>
    </header>
    <DataTable
      table={@table}
      label="Timings"
      empty="Each method needs a timing before it can be planned."
    >
      view cell(row, field) {
        match field {
          "molecule" => <b>{row.molecule}</b>
          "seconds" => "{wall_time.describe(row.seconds)}"
          "outcome" => <span
            class="badge"
            class.success={row.kind.has_result}
            class.danger={not row.kind.is_complete}
          >
            {row.outcome}
          </span>
          "charged" => <span class.muted={row.charged == 0}>{hours_text(row.charged)}</span>
          "actions" => <RowButtons
            name="{row.molecule} by {row.method}"
            on.open={@draft = draft_of(TimingId(row.id))}
            on.delete={delete(row)}
          />
          else => "{@table.cell_text(row, field)}"
        }
      }
    </DataTable>
  </section>
  if @draft is some(draft) {
    <TimingForm key={draft.existing?.id} draft={draft} on.close={@draft = none}/>
  }
  if @is_pasting {
    <PasteForm on.paste={report(value)} on.close={@is_pasting = false}/>
  }
  if @receipt is some(receipt) {
    <PasteReceipt receipt={receipt} on.close={@receipt = none}/>
  }
}

fn delete(row: TimingRow) {
  id = TimingId(row.id)
  state.delete("{row.molecule} by {row.method}", lab => lab.remove_timing(id))
}

view PasteForm(on.paste: Receipt, on.close) {
  var text = ""
  var problem: Text? = none

  fn save() {
    pasted = copy @text
    receipt = state.change(lab => timing_sheet.add_timings(edit lab, pasted)) catch bad {
      @problem = "Row {bad.row}: {bad.reason}"
      return
    }

    on.paste(receipt)
  }

  <FormDialog
    title="Paste timings"
    problem={@problem}
    save_label="Add them"
    on.save={save()}
    on.close={on.close()}
  >
    <label>
      "Molecule, formula, method, cores, wall time, outcome"
      <textarea
        class="sheet"
        aria-label="Rows"
        placeholder="benzene, C6H6, RI-MP2, 8, 0:14:30"
        value={edit @text}
      ></textarea>
      <small>
        "Paste a row for each job, from a spreadsheet or a CSV file. Only a new molecule needs its formula. "
        "Times are in hours, so 14:30 is 14½ hours. "
        "The outcome is Finished, Failed, Hung, Earlier result or, if you leave it out, Timing only. "
        "Slurm's COMPLETED is Finished, and its TIMEOUT is Failed. "
        "Rows that you have already are skipped."
      </small>
    </label>
  </FormDialog>
}

fn counts_text(receipt: Receipt) -> Text {
  added = receipt.added.with_noun("timing", "timings")
  ended = if receipt.ended > 0 { " {receipt.ended.with_noun("job", "jobs")} ended." } else { "" }
  "Added {added}. Skipped {receipt.skipped.with_noun("row", "rows")} as already there.{ended}"
}

fn like_ones(new: NewMolecule) -> List<Text> {
  if new.more_alike == 0 { return new.alike }
  new.alike + [new.more_alike.with_noun("other", "others")]
}

// A slip in a name or a formula makes a molecule that would be paid for, so this waits to be read.
view PasteReceipt(receipt: Receipt, on.close) {
  title = "The paste made {receipt.new_molecules.size.with_noun("new molecule", "new molecules")}"

  <dialog.AlertDialog aria-label={title} class="form-dialog" on.close={on.close()}>
    <form on.submit={on.close()}>
      <h2>{title}</h2>
      <p>{counts_text(receipt)}</p>
      <ul class="new-molecules">
        for it in receipt.new_molecules key it.molecule.id {
          formula = it.molecule.formula
          <li>
            <b>{it.molecule.name}</b>
            " is {formula.typeset()}, with {formula.electrons.with_noun("electron", "electrons")}."
            if not it.alike.is_empty() {
              " "
              <span class="warning">
                "It has the same atoms and charge as {locale.list(like_ones(it))}."
              </span>
            }
          </li>
        }
      </ul>
      <p class="footnote">
        "If there's a slip, close this and choose Undo, which takes back the whole paste. "
        "If a new molecule is one that you already have, you can merge the two under Molecules, now or later."
      </p>
      <footer><button class="primary" autofocus>"Close"</button></footer>
    </form>
  </dialog.AlertDialog>
}
