import ./helpers { ample_time, water_lab }

// The allowance has been 1, 2 and 3, and the last change has been undone.
fn history_in_the_middle() -> History {
  var history = History(water_lab(1))
  for allowance in [2, 3] { history.record(copy history.latest, water_lab(allowance)) }
  history.step(:undo)
  history
}

test "first methods that no change brought are in every version, and add no step" {
  var history = history_in_the_middle(), saved = water_lab(2)
  first_methods.accept(edit saved, first_methods.once_planned(saved, ample_time))
  expect saved != water_lab(2)
  history.catch_up(saved)
  expect history.latest == saved

  (step, allowance) = each((Step.undo, 1), (Step.redo, 3))
  expect history.step(step) and not history.can(step)
  expect history.latest.budget.allowance == allowance
  expect history.latest.comparisons == saved.comparisons
}

test "any other change that's saved elsewhere starts the history again" {
  var history = history_in_the_middle(), saved = water_lab(2)
  match each(0..3) {
    0 => saved.comparisons[0].name = "Renamed"
    1 => saved.comparisons[0].accepted = some(:dropped)
    else => saved.strategy = :top_first
  }

  history.catch_up(saved)
  expect history.latest == saved and not history.can(:undo) and not history.can(:redo)
}
