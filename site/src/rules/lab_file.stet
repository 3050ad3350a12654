// Reading a saved lab, from the browser's storage or from a file. Either may have been written by
// hand.
import json
import ./edits
import ./lab { Comparison, Lab, Molecule, Reaction, max_next_id }
import ./names { has_signs, is_same_name }
import ./refusal { Refusal }

pub type Flaw = not_a_lab | refused(part: Text, Refusal)

pub fn Flaw.message(self) -> Text {
  match self {
    :not_a_lab => "That file isn't a lab that this page saved."
    :refused(part, refusal) => "That file wasn't opened, because of {part}. {refusal.message}"
  }
}

// The same, for someone who has just saved the file and may be about to rely on it.
pub fn Flaw.warning(self) -> Text {
  match self {
    :not_a_lab => "The file was saved, but it won't open."
    :refused(part, refusal) =>
      "The file was saved, but it won't open, because of {part}. {refusal.message}"
  }
}

// A stored lab only has to hold together. It may have come from a file before those were held to
// more, and would be lost if it were refused.
pub fn read_stored(text: Str) -> Lab? {
  claim if result is some(lab) {
    lab.molecules.all_distinct(it => it.id) and lab.comparisons.all_distinct(it => it.id)
  }

  lab = try json.try_decode<Lab>(text)
  if has_sound_ids(lab) and has_sound_links(lab) { lab } else { none }
}

fn has_sound_ids(lab: Lab) -> Bool {
  ids = lab.molecules.map(it => Int(it.id))
    + lab.methods.map(it => Int(it.id))
    + lab.comparisons.map(it => Int(it.id))
    + lab.timings.map(it => Int(it.id))
  Set.of(ids).size == ids.size and ids.all(id => id < lab.next_id)
}

fn has_sound_links(lab: Lab) -> Bool {
  lab.timings.all(it => lab.knows_calculation(it.run.calculation))
    and lab.running.all(it => lab.knows_calculation(it.calculation))
    and lab.comparisons.all(it => knows_comparison(lab, it))
}

fn knows_comparison(lab: Lab, comparison: Comparison) -> Bool {
  if comparison.accepted is some(:planned(method)) and not lab.knows_method(method) { return false }
  lab.knows_method(comparison.pin)
    and lab.knows_method(comparison.lowest)
    and comparison.reactions.all(it => lab.knows_reaction(it))
}

// Each record of a file also goes through the same function as it would from a form.
pub fn read(text: Str) -> Lab {
  claim if succeeds {
    result.budget.reserve <= result.budget.allowance
      and result.next_id <= max_next_id
      and have_usable_names(result.molecules)
      and every it in result.comparisons { is_written_out(it.reactions) }
  }

  var lab = read_stored(text) else fail Flaw.not_a_lab
  if lab.next_id > max_next_id { fail Flaw.not_a_lab }

  edits.set_budget(edit lab, copy lab.budget) catch refusal {
    fail Flaw.refused("its reserve", refusal)
  }

  resave_molecules(edit lab)
  resave_methods(edit lab)
  resave_comparisons(edit lab)
  lab
}

// An equation can name each one, and can't mean another by it.
spec fn have_usable_names(molecules: [Molecule]) -> Bool {
  every later, it in molecules {
    not it.name.is_empty()
      and not has_signs(it.name)
      and every earlier in 0..later { not is_same_name(molecules[earlier].name, it.name) }
  }
}

spec fn is_written_out(reactions: [Reaction]) -> Bool {
  reactions.size > 0 and every it in reactions { it.reactants.size > 0 and it.products.size > 0 }
}

fn resave_molecules(edit lab: Lab) {
  proved require lab.molecules.all_distinct(it => it.id)
  claim if succeeds { have_usable_names(lab.molecules) }
  claim lab.next_id == old lab.next_id

  found = copy lab.molecules
  for i, it in found {
    invariant every at in 0..found.size { lab.molecules[at].id == found[at].id }
    invariant have_usable_names(lab.molecules[..i])

    _ = edits.save_molecule(edit lab, it.id, it.name, it.formula) catch refusal {
      fail Flaw.refused("the molecule “{it.name}”", refusal)
    }
  }
}

fn resave_methods(edit lab: Lab) {
  claim lab.next_id == old lab.next_id

  for it in copy lab.methods {
    edits.save_method(edit lab, it.id, it.name, it.power, it.parallel_percent) catch refusal {
      fail Flaw.refused("the method “{it.name}”", refusal)
    }
  }
}

fn resave_comparisons(edit lab: Lab) {
  proved require lab.comparisons.all_distinct(it => it.id)
  claim if succeeds {
    every it in lab.comparisons { is_written_out(it.reactions) }
  }

  claim lab.next_id == old lab.next_id

  found = copy lab.comparisons
  for it in found {
    invariant every at in 0..found.size { lab.comparisons[at].id == found[at].id }

    edits.save_comparison(edit lab, it.id, it.name, it.reactions, it.lowest) catch refusal {
      fail Flaw.refused("the comparison “{it.name}”", refusal)
    }
  }
}
