// Lays out the chart of cost against size. Both axes are logarithmic, so a power law is a straight
// line. A position is a percentage of the plot, from its left and from its top.
import ./curve { Curve, Sample }
import ./formula { Electrons, max_electrons }
import ./lab { Lab, MethodId }

const most_cost_ticks = 9

pub data Point { x: F64, y: F64 }
pub data Tick { at: F64, label: Text }
pub data Dot { point: Point, sample: Sample }

// The line is within the timings from `start` to `last_timed`, and uncertain from there to `end`.
pub data Series {
  key method: MethodId,
  dots: List<Dot>,
  start: Point,
  last_timed: Point,
  end: Point,
}

pub data Chart { size_ticks: List<Tick>, cost_ticks: List<Tick>, series: List<Series> }

// The base-ten logarithms of the values at an axis's ends.
data Axis { low: F64, high: F64 }

fn Axis.percent(self, value: F64) -> F64 {
  (100.0 * (value.log10() - @low) / (@high - @low)).round_to(2)
}

data Fit { method: MethodId, samples: List<Sample>, curve: Curve }

// There's no chart until some method has a timing.
pub fn Chart.of(lab: Lab) -> Chart? {
  fits = lab.methods.filter_map(method => {
    samples = curve.samples(lab, method)
    Curve.fit(samples, F64(method.power))
      .map(fitted => Fit { method: method.id, samples, curve: fitted })
  })

  sizes = lab.molecules.map(it => it.formula.electrons)
  (smallest, largest) = (try sizes.min(), try sizes.max())
  works = fits.flat_map(
    it => it.samples.map(sample => sample.work) + [it.curve.work(smallest), it.curve.work(largest)]
  )
  exponents = works.map(work => (work / 3600.0).log10().round_to(6).floor().to_int_clamped(-99, 99))

  marks = size_marks(smallest, largest)
  decades = cost_marks(try exponents.min(), (try exponents.max()) + 1)
  across = Axis { low: F64(marks[0]).log10(), high: F64(try marks.last()).log10() }
  down = Axis { low: F64(try decades.last()), high: F64(decades[0]) }
  Chart {
    size_ticks: marks.map(it => Tick { at: across.percent(F64(it)), label: it.with_commas() }),
    cost_ticks: decades.map(it => Tick {
      at: down.percent(F64(10).powi(it)),
      label: decade_label(it),
    }),
    series: fits.map(fit => series_of(fit, smallest, largest, across, down)),
  }
}

fn series_of(
  fit: Fit,
  smallest: Electrons,
  largest: Electrons,
  across: Axis,
  down: Axis,
) -> Series {
  on_curve = [smallest, fit.curve.largest, largest].map(
    electrons => place(Sample { electrons, work: fit.curve.work(electrons) }, across, down)
  )
  Series {
    method: fit.method,
    dots: fit.samples.map(sample => Dot { point: place(sample, across, down), sample }),
    start: on_curve[0],
    last_timed: on_curve[1],
    end: on_curve[2],
  }
}

fn place(sample: Sample, across: Axis, down: Axis) -> Point {
  Point { x: across.percent(F64(sample.electrons)), y: down.percent(sample.work / 3600.0) }
}

// The sizes from 1, 2, 5, 10 and so on that enclose the molecules. There are at least two.
fn size_marks(smallest: Electrons, largest: Electrons) -> List<Int> {
  var marks = List<Int>(), decade = 1
  while decade <= max_electrons {
    marks.extend([decade, decade * 2, decade * 5])
    decade *= 10
  }

  first = marks.partition_point(mark => mark <= smallest) - 1
  marks[first..=marks.partition_point(mark => mark <= largest)]
}

// Evenly spaced exponents, from `lowest` to at least `highest`.
fn cost_marks(lowest: Int, highest: Int) -> List<Int> {
  stride = (highest - lowest).ceil_div(most_cost_ticks)
  List.filled_by((highest - lowest).ceil_div(stride) + 1, i => lowest + i * stride)
}

table decade_label(exponent: Int) -> Text {
  -4..=-1 => F64(10).powi(exponent).to_fixed(-exponent)
  0..=6   => 10.pow(exponent).with_commas()
  else    => "1e{exponent}"
}
