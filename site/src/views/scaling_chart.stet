// Draws each method's timings, and the line that its estimates come from.
import ../rules/chart { Chart, Point, Series }
import ../rules/wall_time
import ../state

// The plot's positions are percentages, so it stretches while its text and dots keep their size.
pub view ScalingChart(chart: Chart) {
  <figure class="chart">
    <figcaption>"Hours on one core, by number of electrons"</figcaption>
    <svg role="img" aria-label="How each method's cost grows with a molecule's size">
      for tick in chart.size_ticks key tick.label {
        <line class="grid" x1="{tick.at}%" x2="{tick.at}%" y1="0" y2="100%"/>
        <text class="size-tick" x="{tick.at}%" y="100%" dy="20">{tick.label}</text>
      }
      for tick in chart.cost_ticks key tick.label {
        <line class="grid" x1="0" x2="100%" y1="{tick.at}%" y2="{tick.at}%"/>
        <text class="cost-tick" x="-8" y="{tick.at}%" dy="4">{tick.label}</text>
      }
      for series in chart.series { <MethodLine series={series}/> }
    </svg>
    <p class="footnote">
      "Each dot is a timing. A line is dashed beyond its method's largest, where estimates are uncertain. "
      "So is an estimate that a failed job has raised."
    </p>
  </figure>
}

view MethodLine(series: Series) {
  name = state.lab.method(series.method).name

  <g class="series-{state.lab.rank(series.method) % 8}">
    <Segment class="timed" from={series.start} to={series.last_timed}/>
    <Segment class="beyond" from={series.last_timed} to={series.end}/>
    for i, dot in series.dots key i {
      time = wall_time.describe(dot.sample.work.round().to_int_clamped(low: 1))
      <circle
        cx="{dot.point.x}%"
        cy="{dot.point.y}%"
        r="5"
        data-tip="{name}, {dot.sample.electrons} electrons: {time} on one core"
      />
    }
  </g>
}

view Segment(from: Point, to: Point, ...line) {
  <line x1="{from.x}%" y1="{from.y}%" x2="{to.x}%" y2="{to.y}%" .../>
}
