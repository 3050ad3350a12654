// The lab, which is saved in the browser, and its plan, which follows every change to it.
import locale
import storage
import time
import widgets/toasts
import ./rules/changes
import ./rules/example
import ./rules/first_methods
import ./rules/history { History, Step }
import ./rules/lab { Budget, Lab }
import ./rules/lab_file
import ./rules/plan { Plan }
import ./rules/refusal { Refusal }
import ./rules/tally { Tally }

var now = Clock.now()
var first_lab = example.example(day_of(Clock.now()))

const lab_key = "lab"

live store =
  storage.slot(lab_key, @first_lab, from_text: lab_file.read_stored, on.outside_change: catch_up())

pub var history = History(@store.value)

pub live lab = @store.value
pub live today = day_of(@now)
pub live hours_left = hours_until_end_of(@lab.budget.last_day, @now)

// While the end is far off, the passing hours don't change the plan, so it isn't worked out again.
live usable_hours = usable_hours_in(@lab.budget, @now)

pub live plan = Plan(@lab, @usable_hours)
pub live tally = Tally(@lab, @plan)

// What the browser has held in place of a lab, until it's discarded.
pub var unreadable_texts = find_unreadable()

live other_tabs = storage.watch(lab_key, on.outside_change: read_again())

task keep_time {
  loop {
    await sleep(1m)
    @now = Clock.now()
  }
}

live first_methods_shown = first_methods.in_plan(@lab, @plan)

// A change saves the first methods that it brings. Passing time can bring one too, which is saved
// as soon as it's shown.
task save_first_methods_shown {
  run while not @first_methods_shown.is_empty()
  restart on @first_methods_shown

  shown = copy @first_methods_shown
  @store.change(saved => first_methods.accept(edit saved, shown))
  catch_up()
}

fn catch_up() { @history.catch_up(@lab) }

fn day_of(moment: Moment) -> time.Date { locale.local_date(moment) else time.date(moment) }

fn hours_until_end_of(day: time.Date, moment: Moment) -> Int {
  last_second = time.TimeOfDay.of(23, 59, 59) else panic("that's a time")
  end = locale.moment_at(day, last_second) else return 0
  max((end + 1s - moment).ms() / 1h.ms(), 0)
}

fn usable_hours_in(budget: Budget, moment: Moment) -> Int {
  min(hours_until_end_of(budget.last_day, moment), budget.max_job_hours)
}

// Changes the newest saved lab, and returns what the change did. If it fails, nothing is saved.
pub fn change<R: Owned, E>(make_change: pure fn(edit Lab) -> R fails E) -> R fails E {
  moment = @now
  (before, answer) = @store.change(saved => {
    unchanged = copy saved
    returned = make_change(edit saved)
    brought = first_methods.once_planned(saved, usable_hours_in(saved.budget, moment))
    first_methods.accept(edit saved, brought)
    (unchanged, returned)
  })

  @history.record(before, @lab)
  read_again()
  answer
}

// The same for a button that has no form in which to say why it was refused.
pub fn attempt(make_change: pure fn(edit Lab) fails Refusal) -> ignorable Bool {
  change(lab => make_change(edit lab)) catch refusal {
    toasts.show(refusal.message, kind: :warning)
    return false
  }

  true
}

pub fn delete(name: Str, remove: pure fn(edit Lab) fails Refusal) {
  if attempt(lab => remove(edit lab)) { toasts.show("Deleted “{name}”. Undo brings it back.") }
}

pub fn replace_lab(other: Lab) { change(lab => lab = copy other) }

pub fn accept_plan() {
  hours = @usable_hours
  change(lab => changes.accept(edit lab, hours))
}

pub fn undo_or_redo(step: Step) {
  read_again()
  if @history.step(step) { @store.set(@history.latest) }
}

// Before the slot saves over text that it can't read, it copies that to "lab.unread", or if that's
// taken to "lab.unread.2" and so on.
fn unreadable_keys() -> List<Text> {
  Storage.keys(:local)
    .filter(key => key.starts_with("{lab_key}.unread") or (key == lab_key and @store.is_unreadable))
}

fn find_unreadable() -> Set<Text> {
  Set.of(unreadable_keys().filter_map(key => Storage.get(:local, key)))
}

// Brings the lab and the unreadable texts up to date.
fn read_again() {
  @store.read_again()
  @unreadable_texts = find_unreadable()
}

pub fn discard_unreadable(text: Str) {
  read_again()
  for key in unreadable_keys() {
    if Storage.get(:local, key) == text { _ = Storage.set(:local, key, none) }
  }

  read_again()
}
