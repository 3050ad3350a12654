// How a method's cost grows with the size of a molecule, as learned from its timings.
import ./formula { Electrons }
import ./lab { Lab, Method, Run }

// Timings say little about the slope unless the largest molecule is this many times the smallest.
const least_spread = 1.5

// A timing, as the seconds that the job would have taken on one core.
pub data Sample { electrons: Electrons, work: F64 }

// A power law that's fitted to the samples, up to the largest of them.
pub type Curve {
  pub readonly largest: Electrons,
  pub readonly power: F64,
  pub readonly is_power_fitted: Bool,
  power_beyond: F64,
  work_at_largest: F64,
}

// A job that failed or hung is left out, since nobody knows how long it would have taken.
pub fn samples(lab: Lab, method: Method) -> List<Sample> {
  lab.timings
    .filter(timing => timing.run.calculation.method == method.id and timing.run.outcome.is_complete)
    .map(timing => sample_of(lab, method, timing.run))
}

fn sample_of(lab: Lab, method: Method, run: Run) -> Sample {
  parallel = F64(method.parallel_percent) / 100.0
  speedup = 1.0 / (1.0 - parallel + parallel / F64(run.cores))  // This is Amdahl's law.
  Sample { electrons: lab.electrons(run.calculation.molecule), work: F64(run.seconds) * speedup }
}

// Fits a line to the logarithms by least squares. With no samples there's nothing to go by.
pub fn Curve.fit(timed: [Sample], textbook_power: F64) -> Curve? {
  claim (result is none) == timed.is_empty()
  claim if result is some(curve) {
    timed.any(it => it.electrons == curve.largest)
      and timed.all(it => it.electrons <= curve.largest)
  }

  smallest = (try timed.min_by(it => it.electrons)).electrons
  largest = (try timed.max_by(it => it.electrons)).electrons
  points = timed.map(logarithms)
  (mean_x, mean_y) = center(points)

  // Noisy timings could otherwise make a larger molecule cheaper, or absurdly dear.
  is_power_fitted = F64(largest) >= F64(smallest) * least_spread
  power = if is_power_fitted {
    slope(points).clamp(1.0, textbook_power + 1.0)
  } else {
    textbook_power
  }

  // Most of the hours go to large molecules, so the line is raised if it passes under the largest.
  on_line = mean_y + power * (F64(largest).ln() - mean_x)
  (_, measured) = center(timed.filter(it => it.electrons == largest).map(logarithms))

  Curve {
    largest,
    power,
    is_power_fitted,
    power_beyond: power.max_ignoring_nan(textbook_power),
    work_at_largest: on_line.max_ignoring_nan(measured).exp(),
  }
}

// The seconds that a molecule would take on one core. Small jobs are mostly overhead, which
// flattens the fit, so beyond the timings the cost grows at least as fast as the textbook says.
pub fn Curve.work(self, electrons: Electrons) -> F64 {
  power = if electrons > @largest { @power_beyond } else { @power }
  @work_at_largest * (F64(electrons) / F64(@largest)).pow(power)
}

fn logarithms(sample: Sample) -> (F64, F64) { (F64(sample.electrons).ln(), sample.work.ln()) }

fn center(points: [(F64, F64)]) -> (F64, F64) {
  count = F64(points.size)
  (points.sum(((x, _)) => x) / count, points.sum(((_, y)) => y) / count)
}

fn slope(points: [(F64, F64)]) -> F64 {
  (mean_x, mean_y) = center(points)
  points.sum(((x, y)) => (x - mean_x) * (y - mean_y)) / points.sum(((x, _)) => (x - mean_x).powi(2))
}
