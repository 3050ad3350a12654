// The molecules, with what each would cost by every method.
import icons { Icon }
import extra/data_table { DataTable, column }
import widgets/dialog
import ../rules/edits
import ../rules/formula { Formula }
import ../rules/lab { Calculation, Method, Molecule, MoleculeId }
import ../rules/ladder
import ../rules/molecule_row { MoleculeRow }
import ../state
import ./merge_form { MergeForm }
import ./parts { Editing, FormDialog, PriceTag, RowButtons }

fn field_of(method: Method) -> Text { "method-{Int(method.id)}" }

pub view Molecules() {
  var editing: Editing<Molecule>? = none
  var merging: Molecule? = none

  live rows = state.lab.molecules.map(it => MoleculeRow(it))
  live columns = [
    column("name", "Molecule"),
    column("formula", "Formula", also_shows: ["spellings"]),
    column("electrons", "Electrons"),
  ]
    + state.lab.methods.map(it => column(field_of(it), it.name, numeric: true, has_data: false))
    + [data_table.actions_column("Actions", width: 128)]
  live table = data_table.table(@rows, row => "{Int(row.id)}", @columns, default_sort: "electrons")

  <section class="panel">
    <header>
      <hgroup>
        <h2>"Molecules"</h2>
        <p>"A molecule's size is its number of electrons. The jobs in the plan are highlighted."</p>
      </hgroup>
      <button on.click={@editing = Editing { existing: none }}>
        <Icon name={icons.plus}/>"Add molecule"
      </button>
    </header>
    <DataTable
      table={@table}
      label="Molecules"
      empty="Add a molecule here, or type its formula in a reaction."
    >
      view cell(row, field) {
        if state.lab.methods.first_where(it => field_of(it) == field) is some(method) {
          <PriceCell molecule={row.id} method={method}/>
        } else if field == "actions" {
          <span class="row-buttons">
            <button
              class="ghost icon small"
              aria-label="Merge {row.name}"
              data-tip="Merge into another"
              on.click={@merging = state.lab.molecule(row.id)}
            >
              <Icon name={icons.merge}/>
            </button>
            <RowButtons
              name={row.name}
              on.open={@editing = Editing { existing: state.lab.molecule(row.id) }}
              on.delete={delete(row)}
            />
          </span>
        } else if field == "name" {
          <b>{row.name}</b>
        } else {
          "{@table.cell_text(row, field)}"
        }
      }
    </DataTable>
  </section>
  if @editing is some(it) {
    <MoleculeForm key={it.existing?.id} existing={it.existing} on.close={@editing = none}/>
  }
  if @merging is some(it) {
    <MergeForm key={it.id} from={it} on.close={@merging = none}/>
  }
}

fn delete(row: MoleculeRow) {
  id = row.id
  state.delete(row.name, lab => edits.remove_molecule(edit lab, id))
}

view PriceCell(molecule: MoleculeId, method: Method) {
  calculation = Calculation { molecule, method: method.id }
  price = ladder.price_of(state.lab, state.plan, [molecule], method)

  if state.plan.jobs.any(job => job.calculation == calculation) {
    <mark class="planned"><PriceTag price={price}/></mark>
  } else if price == :running {
    <span class="running"><PriceTag price={price}/></span>
  } else {
    <span class={if price == :done { "success" } else { "muted" }}>
      <PriceTag price={price}/>
    </span>
  }
}

view MoleculeForm(existing: Molecule?, on.close) {
  var name: Text = existing?.name else ""
  var typed: Text = existing?.formula.text else ""
  var problem: Text? = none

  fn save(agreed: Size = 0) {
    formula = Formula.read(@typed) else {
      @problem = "That formula can't be read. Mind the capitals, as in NaCl."
      return
    }

    (opened, typed_name) = (copy existing, copy @name)
    state.change(lab => {
      edits.check_unchanged(opened, lab.molecules.first_where(it => it.id == opened?.id))
      _ = edits.save_molecule(edit lab, opened?.id, typed_name, formula, agreed: agreed)
    }) catch refusal {
      if refusal == :moves_timings and opened is some(molecule) {
        ask(molecule, formula)
      } else {
        @problem = refusal.message
      }

      return
    }

    on.close()
  }

  // If another tab adds a timing or a job while the question is open, saving asks it again.
  action ask(molecule: Molecule, formula: Formula) {
    overlap if running

    @problem = none
    (timings, running) = (state.lab.times_timed(molecule.id), state.lab.times_running(molecule.id))
    var counts = List<Text>()
    if timings > 0 { counts.push(timings.with_noun("timing", "timings")) }
    if running > 0 {
      counts.push(running.with_noun("running job", "running jobs"))
    }

    is_agreed = await dialog.confirm(
      "Change {molecule.name} from {molecule.formula.typeset()} to {formula.typeset()}?",
      detail: "Its {counts.join(" and ")} would count for {formula.typeset()}, and so would any results.",
      accept: "Change the formula",
      decline: "Don't change it",
      is_destructive: true,
    )
    if is_agreed { save(agreed: timings + running) }
  }

  <FormDialog
    title={if existing is none { "Add a molecule" } else { "Edit the molecule" }}
    problem={@problem}
    on.save={save()}
    on.close={on.close()}
  >
    <label>"Name" <input value={edit @name}/></label>
    <label>
      "Formula"
      <input aria-label="Formula" spellcheck="false" value={edit @typed}/>
      <small>"Such as (CH3)2NH, H2SO4.2H2O, NH4+ or SO4^2-."</small>
    </label>
    <p class="preview" role="status">
      if Formula.read(@typed) is some(formula) {
        "{formula.typeset()} has {formula.electrons.with_noun("electron", "electrons")}."
      }
    </p>
  </FormDialog>
}
