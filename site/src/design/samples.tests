import shading { Vec2, vec2 }
import ../geometry { Segment }
import ./design { Design, peg }

// A closed box, 8 meters wide and 4 deep.
pub fn box() -> Design {
  Design { outline: [peg(-8, 0), peg(8, 0), peg(8, 8), peg(-8, 8)] }
}

// The pointer's path, if it went straight from each of these points to the next.
pub fn stroke(points: [(F32, F32)]) -> List<Vec2> {
  var path = List<Vec2>()
  for (x, y) in points {
    if path.pop() is some(from) { path += Segment { from, to: vec2(x, y) }.points(0.2) }
    path.push(vec2(x, y))
  }

  path
}
