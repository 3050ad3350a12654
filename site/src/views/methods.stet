// The methods, in order of accuracy.
import icons { Icon }
import extra/sortable { Sortable }
import ../rules/chart { Chart }
import ../rules/curve { Curve }
import ../rules/edits
import ../rules/lab { Lab, Method, MethodId, Percent, Power }
import ../state
import ./parts { Editing, FormDialog, RowButtons }
import ./scaling_chart { ScalingChart }

pub view Methods() {
  var editing: Editing<Method>? = none

  <section class="panel">
    <header>
      <hgroup>
        <h2>"Methods"</h2>
        <p>"Drag them into order, with the most accurate at the top."</p>
      </hgroup>
      <button on.click={@editing = Editing { existing: none }}>
        <Icon name={icons.plus}/>"Add method"
      </button>
    </header>
    if state.lab.methods.is_empty() {
      <p class="empty">"Add the methods that your group can run."</p>
    }
    <div class="methods">
      <Sortable
        class="cards"
        items={state.lab.methods}
        id={method => method.id}
        name={method => method.name}
        label="Methods, most accurate first"
        on.move={reorder(value)}
      >
        view row(method) {
          <MethodCard method={method} on.open={@editing = Editing { existing: method }}/>
        }
      </Sortable>
      if Chart.of(state.lab) is some(drawing) { <ScalingChart chart={drawing}/> }
    </div>
  </section>
  if @editing is some(it) {
    <MethodForm key={it.existing?.id} existing={it.existing} on.close={@editing = none}/>
  }
}

fn reorder(move: sortable.Move<MethodId>) {
  state.change(lab => move.apply(edit lab.methods, method => method.id))
}

fn delete(method: Method) {
  id = method.id
  state.delete(method.name, lab => edits.remove_method(edit lab, id))
}

view MethodCard(method: Method, on.open) {
  rank = state.lab.methods.find_where(it => it.id == method.id) else return

  <div class="method series-{rank % 8}">
    <h3>{method.name}</h3>
    <RowButtons name={method.name} on.open={on.open()} on.delete={delete(method)}/>
    <p>{describe(state.lab, method)}</p>
  </div>
}

fn describe(lab: Lab, method: Method) -> Text {
  samples = curve.samples(lab, method)
  fit = Curve.fit(samples, F64(method.power))
    else return "It needs a timing before it can be planned."
  timed = "{samples.size.with_noun("timing", "timings")}, up to {fit.largest} electrons."
  power = if fit.is_power_fitted {
    "Its cost grows as size to the power {fit.power.to_fixed(1)}, where the textbook says {method.power}."
  } else {
    "Its cost is taken to grow by the textbook's power, {method.power}."
  }

  "{timed} {power}"
}

view MethodForm(existing: Method?, on.close) {
  var name: Text = existing?.name else ""
  var power: Power? = existing?.power else 4
  var parallel: Percent? = existing?.parallel_percent else 95
  var problem: Text? = none

  fn save() {
    (some(exponent), some(percent)) = (@power, @parallel) else {
      @problem = "Fill in every field."
      return
    }

    (opened, typed_name) = (copy existing, copy @name)
    state.change(lab => {
      edits.check_unchanged(opened, lab.methods.first_where(it => it.id == opened?.id))
      edits.save_method(edit lab, opened?.id, typed_name, exponent, percent)
    }) catch refusal {
      @problem = refusal.message
      return
    }

    on.close()
  }

  <FormDialog
    title={if existing is none { "Add a method" } else { "Edit the method" }}
    problem={@problem}
    on.save={save()}
    on.close={on.close()}
  >
    <label>
      "Name"
      <input aria-label="Name" value={edit @name}/>
      <small>"Count each basis set as a method of its own."</small>
    </label>
    <div class="fields">
      <label>
        "Textbook power"
        <input aria-label="Textbook power" inputmode="numeric" value={edit @power}/>
        <small>"How the cost grows with size: 3 for DFT, 5 for MP2 and 7 for CCSD(T)."</small>
      </label>
      <label>
        "Percent in parallel"
        <input aria-label="Percent in parallel" inputmode="numeric" value={edit @parallel}/>
        <small>"How much of a job gets faster with more cores."</small>
      </label>
    </div>
  </FormDialog>
}
