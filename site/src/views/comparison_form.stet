// The form for a comparison, whose reactions are typed as equations.
import icons { Icon }
import locale
import widgets/combobox
import ../rules/edits
import ../rules/equation
import ../rules/lab { Comparison, Lab, MethodId, Reaction }
import ../rules/refusal { Refusal }
import ../state
import ./parts { FormDialog }

pub view ComparisonForm(existing: Comparison?, on.close) {
  var name: Text = existing?.name else ""
  var lines: List<Text> = first_lines(existing)
  var lowest: MethodId? = existing?.lowest
  var problem: Text? = none

  fn save() {
    (opened, typed_name, equations, floor) = (copy existing, copy @name, copy @lines, @lowest)
    state.change(lab => save_typed(edit lab, opened, typed_name, equations, floor)) catch e {
      @problem = match e {
        Refusal(refusal) => Text(refusal.message)
        equation.Mistake(mistake) => mistake.message()
      }

      return
    }

    on.close()
  }

  <FormDialog
    title={if existing is none { "Add a comparison" } else { "Edit the comparison" }}
    problem={@problem}
    on.save={save()}
    on.close={on.close()}
  >
    <label>"Name" <input value={edit @name}/></label>
    <fieldset>
      <legend>"Reactions"</legend>
      <small class="muted">
        "Use molecules' names or formulas, as in CH4 + 2 O2 -> CO2 + 2 water. Clear a line to remove it."
      </small>
      for i, _ in @lines key i { <EquationField number={i + 1} text={edit @lines[i]}/> }
      <div>
        <button type="button" class="small" on.click={@lines.push("")}>
          <Icon name={icons.plus}/>
          "Another reaction"
        </button>
      </div>
    </fieldset>
    <label>
      "Roughest useful method"
      <select aria-label="Roughest useful method" value={edit @lowest}>
        <option value="">"Any"</option>
        for method in state.lab.methods { <option value="{Int(method.id)}">{method.name}</option> }
      </select>
      <small>"If the hours don't reach this, the comparison is dropped."</small>
    </label>
  </FormDialog>
}

fn first_lines(existing: Comparison?) -> List<Text> {
  comparison = existing else return ["", ""]
  comparison.reactions.map(reaction => equation.write_reaction(state.lab, reaction))
}

// The form leaves a comparison's pin and its accepted method alone, so those may have changed.
fn form_fields(comparison: Comparison) -> (Text, List<Reaction>, MethodId?) {
  (comparison.name, comparison.reactions, comparison.lowest)
}

fn save_typed(edit lab: Lab, opened: Comparison?, name: Str, lines: [Text], lowest: MethodId?) {
  newest = lab.comparisons.first_where(it => it.id == opened?.id).map(form_fields)
  edits.check_unchanged(opened.map(form_fields), newest)

  var reactions = List<Reaction>()
  for line in lines {
    if not line.is_blank() { reactions.push(equation.read_reaction(edit lab, line)) }
  }

  edits.save_comparison(edit lab, opened?.id, name, reactions, lowest)
}

view EquationField(number: Int, edit text: Text) {
  live feedback = feedback_on(state.lab, @text)

  <div class="equation">
    <combobox.Combobox
      aria-label="Reaction {number}"
      text={@text}
      options={equation.completions(state.lab, @text)}
      on.input={@text = value}
      on.pick={@text = value.equation}
    >
      view row(completion) { {completion.name} }
    </combobox.Combobox>
    <small class={@feedback.0}>{@feedback.1}</small>
  </div>
}

// A class and a sentence. A mistake is only muted, since the equation may be half typed.
fn feedback_on(lab: Lab, typed: Str) -> (Literal, Text) {
  if typed.is_blank() { return ("muted", "") }
  reading = equation.preview(lab, typed) catch mistake { return ("muted", mistake.message()) }
  added = if reading.new_molecules.is_empty() {
    ""
  } else {
    " Adds {locale.list(reading.new_molecules)}."
  }

  if reading.is_balanced {
    ("success", "{reading.formulas} balances.{added}")
  } else {
    ("warning", "{reading.formulas} doesn't balance.{added}")
  }
}
