// Makes a fair hull out of a freehand stroke.
import shading { Vec2 }
import ../geometry { Segment }
import ../tolerances { rounding, sum_error }
import ./outlines { is_hull, symmetric, without_repeats }
import ./pegs { Peg, peg }

// A wobble smaller than this is the hand's, and not the hull's.
const wobble: F32 = 0.17

// The stroke is closed with a straight plate. This is none if it's too small or too tangled.
pub fn outline_from(stroke: [Vec2], is_mirrored: Bool) -> List<Peg>? {
  if is_mirrored {
    mirrored = longest_hull(corners_of(fuller_side(stroke)), side => symmetric(side))
    if mirrored is not none { return mirrored }
  }

  longest_hull(corners_of(stroke), corners => without_repeats(corners))
}

// A hand often runs on past where it began, so up to half of the corners may be left off the end.
fn longest_hull(corners: [Peg], close: fn([Peg]) -> List<Peg>) -> List<Peg>? {
  for count in reverse corners.size / 2..=corners.size {
    outline = close(corners[..count])
    if is_hull(outline) { return on_cradle(outline) }
  }

  none
}

// The longest stretch of the stroke that keeps to one side of the center line. The stroke is taken
// as a loop, so the stretch may run on from its end to its start.
fn fuller_side(stroke: [Vec2]) -> List<Vec2> {
  var stretches = List<List<Vec2>>()
  for k, point in stroke {
    if k == 0 or (point.x < 0) != (stroke[k - 1].x < 0) { stretches.push([]) }
    stretches[stretches.size - 1].push(point)
  }

  crosses_over = stroke.any(point => point.x < -1) and stroke.any(point => point.x > 1)
  if crosses_over and stretches.size % 2 == 1 {
    stretches.push(stretches[stretches.size - 1] + stretches[0])
  }

  stretches.max_by(stretch => stretch.size) else []
}

fn corners_of(stroke: [Vec2]) -> List<Peg> {
  last = stroke.last() else return []

  // A point that's halfway between two pegs goes the same way on either side of the board.
  (bends(stroke) + [last]).map(point => Peg.near(point + rounding))
}

// The Douglas-Peucker method, which splits a stroke where it strays furthest from a straight line.
// The stroke's last point is left out. Along a plate that's parallel to that line, the first point
// is taken, which is its corner.
fn bends(stroke: [Vec2]) -> List<Vec2> {
  chord = Segment { from: stroke[0], to: stroke[stroke.size - 1] }
  var furthest = 0
  for k, point in stroke {
    if chord.distance(point) > chord.distance(stroke[furthest]) + sum_error { furthest = k }
  }

  if chord.distance(stroke[furthest]) < wobble { return [chord.from] }
  bends(stroke[..=furthest]) + bends(stroke[furthest..])
}

// Centers an outline, and lowers it to the foot of the board. An odd peg of width goes on the
// yard's side.
fn on_cradle(outline: [Peg]) -> List<Peg> {
  require not outline.is_empty()

  // She keeps her shape, and has just one place that she can be put.
  claim result.size == outline.size and every k in 0..outline.size {
    result[k].column - result[0].column == outline[k].column - outline[0].column
      and result[k].row - result[0].row == outline[k].row - outline[0].row
  }

  claim result.any(corner => corner.row == 0)
  claim every left in result {
    every right in result {
      if result.all(corner => left.column <= corner.column <= right.column) {
        -1 <= left.column + right.column <= 0
      }
    }
  }

  columns = outline.map(corner => corner.column).sorted()
  middle = (columns[0] + columns[columns.size - 1]).ceil_div(2)
  keel = outline.map(corner => corner.row).sorted()[0]
  outline.map(corner => peg(corner.column - middle, corner.row - keel))
}
