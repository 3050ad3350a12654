// The versions of the lab that Undo and Redo step through.
import extra/undo
import ./first_methods { FirstMethod }
import ./lab { Lab }

pub type Step = undo | redo

// `latest` is the version that the steps lead up to.
pub type History { steps: undo.History<Lab>, pub readonly latest: Lab }

pub fn History.new(lab: Lab) -> History {
  History { steps: undo.History<Lab>.new(max_steps: 100), latest: lab }
}

pub fn History.can(self, step: Step) -> Bool {
  match step {
    :undo => @steps.can_undo()
    :redo => @steps.can_redo()
  }
}

// Moves `latest` back or on, and returns false if there's no such step.
pub fn History.step(edit self, step: Step) -> ignorable Bool {
  match step {
    :undo => @steps.undo(edit @latest)
    :redo => @steps.redo(edit @latest)
  }
}

// Takes in a change that was made in this tab.
pub fn History.record(edit self, take before: Lab, after: Lab) {
  if before != after { @steps.record(before) }
  @latest = after
}

// Takes in a lab that was saved without a change in this tab. If that's just first methods, every
// version gets them, since no step brought them. Anything else is another tab's change, which Undo
// would erase, so the history starts again.
pub fn History.catch_up(edit self, saved: Lab) {
  found = first_methods.accepted_since(@latest, saved)
  first_methods.accept(edit @latest, found)
  if @latest == saved { @accept_throughout(found) } else { self = History(saved) }
}

// A version is only given out by stepping to it, so this goes to the oldest, on to the newest, and
// back.
fn History.accept_throughout(edit self, found: [FirstMethod]) {
  var steps_ahead = 0
  while @step(:undo) { steps_ahead -= 1 }
  loop {
    first_methods.accept(edit @latest, found)
    if not @step(:redo) { break }
    steps_ahead += 1
  }

  for _ in 0..steps_ahead { @step(:undo) }
}
