// A graph of her roll, between the two lines of the marked tilt. Up is toward the river.
import ../rules/trial { Reading, Trial, readings_a_second, shortest, whole_degrees }
import ./figures { written }

const width = 400.0
const readings_a_point = 6
const seconds_a_tick = 5

// `range` is the roll at the top of the graph.
fn height_of(roll: Int, range: Int) -> F64 { 50.0 - F64(roll) * 48.0 / F64(range) }

fn points_of(readings: [Reading], span: Int, range: Int) -> Text {
  var points = ""
  for k in 0..readings.size by readings_a_point {
    x = F64(k) * width / F64(span)
    points.add("{x.to_fixed(1)},{height_of(readings[k].roll, range).to_fixed(1)} ")
  }

  points
}

// The seconds that are marked on the scale, each with its share of the way across the graph.
fn ticks_of(span: Int) -> List<(Int, F64)> {
  gap = seconds_a_tick * readings_a_second
  List.filled_by(span / gap + 1, k => (k * seconds_a_tick, F64(k * gap) / F64(span)))
}

// The `earlier` launch is drawn faintly, to show what a change to the design has done. `star_limit`
// is none if her order has no star for her roll.
pub view RollTrace(trial: Trial, earlier: [Reading], star_limit: Size?) {
  live range = max(trial.marked_tilt * 4 / 3, trial.worst_tilt)
  live span = max(trial.readings.size, shortest)
  live margin = height_of(trial.marked_tilt, @range)

  <section class="panel trace" class.over={trial.is_past_mark()}>
    <p>
      <span>"Worst roll " <b>{written(:roll, trial.worst_tilt)}</b></span>
      if star_limit is some(limit) { <span class="limit">"★ up to {written(:roll, limit)}"</span> }
      <span class="mark">"Marked tilt {whole_degrees(trial.marked_tilt)}°"</span>
    </p>
    <svg
      viewBox="0 0 {width} 100"
      preserveAspectRatio="none"
      role="img"
      aria-label="Her roll over time"
    >
      <rect x="0" y="0" width={width} height={@margin}/>
      <rect x="0" y={100.0 - @margin} width={width} height={@margin}/>
      <line x1="0" y1="50" x2={width} y2="50"/>
      for (seconds, share) in ticks_of(@span) key seconds {
        <line x1={share * width} y1="0" x2={share * width} y2="100"/>
      }
      if star_limit is some(limit) {
        for roll in [Int(limit), -limit] {
          y = height_of(roll, @range)
          <line class="limit" x1="0" y1={y} x2={width} y2={y}/>
        }
      }
      <polyline class="earlier" points={points_of(earlier, @span, @range)}/>
      <polyline class="roll" points={points_of(trial.readings, @span, @range)}/>
    </svg>
    <div class="seconds">
      for (seconds, share) in ticks_of(@span) key seconds {
        <span style.left="{share * 100.0}%">"{seconds} s"</span>
      }
    </div>
  </section>
}
