// What each tool does to a design. A stroke is the path of the pointer while it's held down.
import shading { Vec2, vec2 }
import ./design { Design, Peg, Wall, is_hull, polygon_of, without_repeats }
import ./sketch

pub table Tool | title: Str  | hint: Str {
  outline      | "Draw hull" | "Draw her outline in one stroke. With the mirror on, one side is enough."
  reshape      | "Reshape"   | "Drag a corner, or pull a new one out of a plate."
  wall         | "Wall"      | "Drag a watertight wall across the hold."
  opening      | "Opening"   | "Touch the shell to cut an opening. Water can get in nowhere else."
  weight       | "Weight"    | "Drag inside the hull to stow iron. The lower it lies, the steadier she is."
  erase        | "Erase"     | "Rub out weights, walls and openings."
}

// The pointer has to come this near to a part of the hull to take hold of it.
const grasp: F32 = 0.6

// Returns the design as it would be if the stroke ended now.
pub fn Tool.applied(self, design: Design, stroke: [Vec2], is_mirrored: Bool) -> Design {
  var changed = design
  if stroke.is_empty() { return changed }
  var strokes: List<List<Vec2>> = [stroke]
  if is_mirrored { strokes.push(stroke.map(point => mirrored(point))) }
  points = strokes.flat_map(path => path)

  match self {
    :outline => if sketch.outline_from(stroke, is_mirrored) is some(outline) {
      // The old walls would seldom reach the new shell.
      changed.walls.clear()
      changed.set_outline(outline)
    }
    :reshape => reshape(edit changed, stroke, is_mirrored)
    :wall => for path in strokes {
      changed.add_wall(Wall { from: Peg.near(path[0]), to: Peg.near(path[path.size - 1]) })
    }
    :opening => for point in points {
      if design.hull().distance(point) < grasp { changed.add_opening(point) }
    }
    :weight => for point in points { changed.add_weight(Peg.near(point)) }
    :erase => for point in points { erase(edit changed, point) }
  }

  changed
}

pub fn mirrored(point: Vec2) -> Vec2 { vec2(-point.x, point.y) }

fn erase(edit design: Design, point: Vec2) {
  hull = design.hull()
  design.weights.retain(weight => (weight.at() - point).length() > 0.36)
  design.walls.retain(wall => hull.clip(wall.line()).all(plate => plate.distance(point) > 0.3))
  design.openings.retain(opening => (hull.nearest(opening.at()) - point).length() > grasp)
}

// If the pointer has gone where the hull can't, the corner stays at the last place where it could.
fn reshape(edit design: Design, stroke: [Vec2], is_mirrored: Bool) {
  var outline = copy design.outline
  held = take_hold(edit outline, stroke[0]) else return
  twin = if is_mirrored { take_hold(edit outline, held.mirrored().at()) } else { none }
  for point in reverse stroke {
    // A corner on the center line is its own twin, and has to stay there.
    goal = Peg.near(if twin == held { vec2(0, point.y) } else { point })
    moved = without_repeats(outline.map(corner => {
      if corner == held { goal } else if corner == twin { goal.mirrored() } else { corner }
    }))

    if is_hull(moved) {
      design.set_outline(moved)
      return
    }
  }
}

// Returns the corner at this point. If there's only a plate there, it's given a new corner.
fn take_hold(edit outline: List<Peg>, point: Vec2) -> Peg? {
  nearest = try outline.min_by(corner => (corner.at() - point).length())
  if (nearest.at() - point).length() < grasp { return nearest }
  edge = try polygon_of(outline).edges.find_where(edge => edge.distance(point) < grasp)
  outline.insert(edge + 1, Peg.near(point))
  Peg.near(point)
}
