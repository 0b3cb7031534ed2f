// An outline is the corners of her shell, in the order that they were drawn.
import ../geometry { Polygon }
import ./pegs { Peg }

// A hull with fewer square meters than this is taken for a slip of the hand.
const least_area: F32 = 4

pub fn polygon_of(outline: [Peg]) -> Polygon { Polygon.through(outline.map(corner => corner.at())) }

pub fn is_hull(outline: [Peg]) -> Bool {
  shape = polygon_of(outline)
  shape.area() >= least_area and shape.is_simple()
}

// A whole outline, from the corners of one side.
pub fn symmetric(side: [Peg]) -> List<Peg> {
  without_repeats(side + side.reversed().map(corner => corner.mirrored()))
}

pub fn without_repeats(outline: [Peg]) -> List<Peg> {
  var kept = List<Peg>()
  for k, corner in outline {
    if corner != outline[(k + 1) % outline.size] { kept.push(corner) }
  }

  kept
}

// This is positive where the outline turns left, and zero for a corner on a straight plate.
fn turn_at(outline: [Peg], k: Int) -> F32 {
  (before, after) =
    (outline[(k + outline.size - 1) % outline.size], outline[(k + 1) % outline.size])
  (outline[k].at() - before.at()).cross(after.at() - outline[k].at())
}

// Her shape, which is the same to the last digit however the outline was traced. It has only the
// corners where the shell turns, and runs counterclockwise from the lowest of the leftmost.
pub fn hull_of(outline: [Peg]) -> Polygon {
  var corners = List<Peg>()
  for k, corner in outline {
    if turn_at(outline, k) != 0 { corners.push(corner) }
  }

  corners.rotate_left(corners.find_min_by(corner => corner) else panic("a hull has corners"))
  if turn_at(corners, 0) < 0 { corners[1..].reverse() }
  polygon_of(corners)
}
