// What each tool does to a design. A stroke is the path of the pointer while it's held down.
import shading { Vec2 }
import ../geometry { mirrored }
import ./changes { add_opening, add_wall, add_weight, erase, grasp, replace_hull }
import ./design { Design }
import ./pegs { Peg }
import ./reshape
import ./sketch
import ./walls { Wall }

pub table Tool | title: Str  | hint: Str {
  outline      | "Draw hull" | "Draw her outline in one stroke. With the mirror on, one side is enough."
  reshape      | "Reshape"   | "Drag a corner, or pull a new one out of a plate."
  wall         | "Wall"      | "Drag a watertight wall across the hold."
  opening      | "Opening"   | "Touch the shell to cut an opening. Water can get in nowhere else."
  weight       | "Weight"    | "Drag inside the hull to stow iron. The lower it lies, the steadier she is."
  erase        | "Erase"     | "Rub out weights, walls and openings."
}

// Reshape takes hold of her shell from a little way off, so a mere click could dent her. It does
// nothing until its press has become a drag, while the other tools act at once.
pub fn Tool.is_waiting(self, is_drag: Bool) -> Bool { self == :reshape and not is_drag }

// Returns the design as it would be if the stroke ended now.
pub fn Tool.applied(self, design: Design, stroke: [Vec2], is_mirrored: Bool) -> Design {
  var changed = design
  is_drag = stroke.size > 1
  if stroke.is_empty() or @is_waiting(is_drag) { return changed }
  var strokes: List<List<Vec2>> = [stroke]
  if is_mirrored { strokes.push(stroke.map(point => mirrored(point))) }
  points = strokes.flat_map(path => path)

  match self {
    :outline => if sketch.outline_from(stroke, is_mirrored) is some(outline) {
      replace_hull(edit changed, outline)
    }
    :reshape => reshape.drag(edit changed, stroke, is_mirrored)
    :wall => for path in strokes {
      add_wall(edit changed, Wall { from: Peg.near(path[0]), to: Peg.near(path[path.size - 1]) })
    }
    :opening => for point in points {
      if design.hull().distance(point) < grasp { add_opening(edit changed, point) }
    }
    :weight => for point in points { add_weight(edit changed, Peg.near(point)) }
    :erase => for point in points { erase(edit changed, point) }
  }

  changed
}
