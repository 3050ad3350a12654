// The lab and its plan, which follows every change to it, and the ways in which a view changes it.
import widgets/toasts
import ./rules/changes
import ./rules/first_methods
import ./rules/history { Step }
import ./rules/lab { Lab }
import ./rules/plan { Plan }
import ./rules/refusal { Refusal }
import ./rules/tally { Tally }
import ./state/clock
import ./state/saved_lab
import ./state/unreadable

pub live lab = saved_lab.current
pub live hours_left = clock.hours_left(@lab.budget, clock.now)

// While the end is far off, the passing hours don't change the plan, so it isn't worked out again.
live usable_hours = clock.usable_hours(@lab.budget, clock.now)

pub live plan = Plan(@lab, @usable_hours)
pub live tally = Tally(@lab, @plan)

live first_methods_shown = first_methods.in_plan(@lab, @plan)

// Passing time can bring a first method, which is saved as soon as it's shown.
task save_first_methods_shown {
  run while not @first_methods_shown.is_empty()
  restart on @first_methods_shown

  saved_lab.accept(copy @first_methods_shown)
}

// Changes the newest saved lab, and returns what the change did. If it fails, nothing is saved. The
// first methods that it brings are part of it, so Undo takes those back too.
pub fn change<R: Owned, E>(make_change: pure fn(edit Lab) -> R fails E) -> R fails E {
  moment = clock.now
  answer = saved_lab.change(saved => {
    returned = make_change(edit saved)
    brought = first_methods.once_planned(saved, clock.usable_hours(saved.budget, moment))
    first_methods.accept(edit saved, brought)
    returned
  })

  unreadable.look_again()
  answer
}

// The same for a button that has no form in which to say why it was refused.
pub fn attempt(make_change: pure fn(edit Lab) fails Refusal) -> ignorable Bool {
  change(lab => make_change(edit lab)) catch refusal {
    toasts.show(refusal.message, kind: :warning)
    return false
  }

  true
}

pub fn delete(name: Str, remove: pure fn(edit Lab) fails Refusal) {
  if attempt(lab => remove(edit lab)) { toasts.show("Deleted “{name}”. Undo brings it back.") }
}

pub fn replace_lab(other: Lab) { change(lab => lab = copy other) }

pub fn accept_plan() {
  hours = @usable_hours
  change(lab => changes.accept(edit lab, hours))
}

pub fn undo_or_redo(step: Step) {
  unreadable.look_again()
  saved_lab.undo_or_redo(step)
}
