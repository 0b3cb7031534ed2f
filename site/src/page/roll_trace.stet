// A graph of her roll, between the two lines of the marked tilt. Up is toward the river.
import ../rules/trial { Reading, Trial, shortest }

const width = 400.0
const readings_a_point = 6

fn degrees(tenths: Int) -> Text { "{tenths / 10}.{tenths % 10}°" }

// `range` is the roll at the top of the graph.
fn height_of(roll: Int, range: Int) -> F64 { 50.0 - F64(roll) * 48.0 / F64(range) }

fn points_of(readings: [Reading], span: Int, range: Int) -> Text {
  var points = ""
  for k in 0..readings.size by readings_a_point {
    x = F64(k) * width / F64(span)
    points.add("{x.to_fixed(1)},{height_of(readings[k].roll, range).to_fixed(1)} ")
  }

  points
}

// The `earlier` launch is drawn faintly, to show what a change to the design has done.
pub view RollTrace(trial: Trial, earlier: [Reading]) {
  live range = max(trial.marked_tilt * 4 / 3, trial.worst_tilt)
  live span = max(trial.readings.size, shortest)
  live margin = height_of(trial.marked_tilt, @range)

  <section class="panel trace" class.over={trial.worst_tilt > trial.marked_tilt}>
    <p>
      <span>"Worst roll " <b>{degrees(trial.worst_tilt)}</b></span>
      <span class="mark">"Marked tilt {trial.marked_tilt / 10}°"</span>
    </p>
    <svg
      viewBox="0 0 {width} 100"
      preserveAspectRatio="none"
      role="img"
      aria-label="Her roll over time"
    >
      <rect x="0" y="0" width={width} height={@margin}/>
      <rect x="0" y={100.0 - @margin} width={width} height={@margin}/>
      <line x1="0" y1="50" x2={width} y2="50"/>
      <polyline class="earlier" points={points_of(earlier, @span, @range)}/>
      <polyline class="roll" points={points_of(trial.readings, @span, @range)}/>
    </svg>
  </section>
}
