// The lab in the browser's storage, and its history. Every write to it is here.
import storage
import ../rules/example
import ../rules/first_methods { FirstMethod }
import ../rules/history { History, Step }
import ../rules/lab { Lab }
import ../rules/lab_file
import ./clock

pub const lab_key = "lab"

var first_lab = example.example(clock.day_of(Clock.now()))

live store =
  storage.slot(lab_key, @first_lab, from_text: lab_file.read_stored, on.outside_change: catch_up())

var history = History(@store.value)

pub live current = @store.value
pub live is_unreadable = @store.is_unreadable
pub live can_undo = @history.can(:undo)
pub live can_redo = @history.can(:redo)

fn catch_up() { @history.catch_up(@current) }

// Finds whatever another tab has saved that this one hasn't heard of.
pub fn read_again() { @store.read_again() }

// Changes the newest saved lab, as one step to undo. If it fails, nothing is saved.
pub fn change<R: Owned, E>(make_change: pure fn(edit Lab) -> R fails E) -> R fails E {
  (before, answer) = @store.change(saved => {
    unchanged = copy saved
    (unchanged, make_change(edit saved))
  })

  @history.record(before, @current)
  answer
}

// Saves first methods that no change brought, and so leaves nothing to undo.
pub fn accept(found: [FirstMethod]) {
  @store.change(saved => first_methods.accept(edit saved, found))
  catch_up()
}

pub fn undo_or_redo(step: Step) {
  read_again()
  if @history.step(step) { @store.set(@history.latest) }
}
