// Why a change to a lab is refused, in the words that the page uses.

pub table Refusal   | message: Str {
  no_name           | "Give it a name."
  name_taken        | "That name is already in use."
  name_has_signs    | "That would read as part of an equation. Leave out any arrow, lone + or count."
  no_reactions      | "Write at least one reaction."
  empty_side        | "Each reaction needs a molecule on both sides."
  reserve_too_large | "The reserve is part of the allowance, so it can't be larger."
  out_of_ids        | "This lab has used up its ids, so nothing more can be added to it."
  has_result        | "That calculation already has a result. Edit its timing instead."
  already_done      | "That calculation already has a result, so it needs no job."
  already_running   | "That calculation is already running."
  still_running     | "That calculation is running. End its job with a new timing, or take it back."
  not_running       | "That job is no longer running."
  has_running_job   | "It has a running job, so end that or take it back first."
  in_comparison     | "A comparison uses it, so change that first."
  has_timings       | "It has timings, so delete those first."
  moves_timings     | "Its timings or running jobs would count for another formula."
  not_alike         | "Choose another molecule that has the same atoms and charge."
  jobs_clash        | "They can't be merged yet, since a calculation has just one result or running job."
  gone              | "Something that this refers to has been deleted."
  changed_elsewhere | "This has been changed in another tab. Cancel, and open it again."
}
