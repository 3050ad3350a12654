fn fitted(points: [(Electrons, F64)], textbook_power: F64) -> Curve {
  timed = points.map(((electrons, work)) => Sample { electrons, work })
  Curve.fit(timed, textbook_power) else panic("there are samples")
}

test "one timing is scaled by the textbook's power" {
  curve = fitted([(20, 800.0)], 3.0)
  expect curve.work(10).round() == 100.0 and curve.work(40).round() == 6400.0
}

test "timings of nearly one size give their geometric mean, and no slope" {
  curve = fitted([(20, 100.0), (20, 400.0)], 3.0)
  expect curve.work(20).round() == 200.0
  expect not fitted([(20, 100.0), (29, 9000.0)], 3.0).is_power_fitted
  expect fitted([(20, 100.0), (30, 9000.0)], 3.0).is_power_fitted
}

test "the fitted power holds among the timings, and the steeper one beyond them" {
  flat = fitted([(40, 1600.0), (10, 100.0)], 5.0)
  expect flat.work(20).round() == 400.0 and flat.work(80).round() == 51_200.0
  steep = fitted([(10, 100.0), (20, 1600.0)], 3.0)
  expect steep.work(40).round() == 25_600.0
}

test "wild timings can't make the power less than one, or far above the textbook's" {
  expect fitted([(10, 900.0), (40, 100.0)], 3.0).power == 1.0
  expect fitted([(10, 1.0), (20, 1_000_000.0)], 3.0).power == 4.0
}

test "a larger molecule never costs less" (
  points: List<(Electrons, u16)>,
  a: Electrons,
  b: Electrons,
) {
  if points.is_empty() { return }
  curve = fitted(points.map(((electrons, work)) => (electrons, F64(work) + 1.0)), 7.0)
  expect curve.work(min(a, b)) <= curve.work(max(a, b))
}

test "a molecule is never expected to be quicker than the largest timing, if it's as large" {
  curve = fitted([(10, 100.0), (20, 200.0), (40, 6400.0)], 3.0)
  expect curve.work(40).round() == 6400.0 and curve.work(41) > 6400.0
}
