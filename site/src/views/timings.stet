// The jobs that have run, from which every estimate is made.
import fields
import icons { Icon }
import extra/data_table { DataTable, column }
import ../rules/lab { Lab, Outcome, Timing, TimingId }
import ../rules/wall_time
import ../state
import ./parts { RowButtons, hours_text }
import ./paste_dialogs { PasteDialogs }
import ./timing_form { TimingDraft, TimingForm }

data TimingRow {
  id: Int,
  molecule: Text,
  electrons: Int,
  method: Text,
  cores: Int,
  seconds: Int,
  kind: Outcome,
  outcome: Text,
  charged: Int,
}

TimingRow is fields.Fields

fn row_of(lab: Lab, timing: Timing) -> TimingRow {
  run = timing.run
  TimingRow {
    id: Int(timing.id),
    molecule: lab.molecule(run.calculation.molecule).name,
    electrons: lab.electrons(run.calculation.molecule),
    method: lab.method(run.calculation.method).name,
    cores: run.cores,
    seconds: run.seconds,
    kind: run.outcome,
    outcome: run.outcome.label,
    charged: run.charge(),
  }
}

fn draft_of(id: TimingId) -> TimingDraft? {
  existing = try state.lab.timings.first_where(it => it.id == id)
  run = existing.run
  time = wall_time.write(run.seconds)
  TimingDraft {
    existing,
    calculation: run.calculation,
    cores: run.cores,
    time,
    outcome: run.outcome,
  }
}

pub view Timings() {
  var draft: TimingDraft? = none
  var is_pasting = false

  live rows = state.lab.timings.reversed().map(timing => row_of(state.lab, timing))
  live columns = [
    column("molecule", "Molecule"),
    column("electrons", "Electrons"),
    column("method", "Method", filter: true),
    column("cores", "Cores"),
    column("seconds", "Wall time", searchable: false),
    column("outcome", "Outcome", filter: true),
    column("charged", "Charged"),
    data_table.actions_column("Actions", width: 96),
  ]
  live table = data_table.table(@rows, row => "{row.id}", @columns)

  <section class="panel">
    <header>
      <hgroup>
        <h2>"Timings"</h2>
        <p>"Every estimate comes from these. One timing of a large molecule helps the most."</p>
      </hgroup>
      <button on.click={@is_pasting = true}>
        <Icon name={icons.clipboard_paste}/>"Paste timings"
      </button>
      <button on.click={@draft = TimingDraft {}}><Icon name={icons.plus}/>"Add timing"</button>
    </header>
    <DataTable
      table={@table}
      label="Timings"
      empty="Each method needs a timing before it can be planned."
    >
      view cell(row, field) {
        match field {
          "molecule" => <b>{row.molecule}</b>
          "seconds" => "{wall_time.describe(row.seconds)}"
          "outcome" => <span
            class="badge"
            class.success={row.kind.has_result}
            class.danger={not row.kind.is_complete}
          >
            {row.outcome}
          </span>
          "charged" => <span class.muted={row.charged == 0}>{hours_text(row.charged)}</span>
          "actions" => <RowButtons
            name="{row.molecule} by {row.method}"
            on.open={@draft = draft_of(TimingId(row.id))}
            on.delete={delete(row)}
          />
          else => "{@table.cell_text(row, field)}"
        }
      }
    </DataTable>
  </section>
  if @draft is some(draft) {
    <TimingForm key={draft.existing?.id} draft={draft} on.close={@draft = none}/>
  }
  if @is_pasting { <PasteDialogs on.close={@is_pasting = false}/> }
}

fn delete(row: TimingRow) {
  id = TimingId(row.id)
  state.delete("{row.molecule} by {row.method}", lab => lab.remove_timing(id))
}
