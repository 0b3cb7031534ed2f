// Drags a corner of the hull, or a new one that's pulled out of a plate.
import shading { Vec2, vec2 }
import ../geometry { Polygon, mirrored }
import ./changes { grasp, move_corners }
import ./design { Design }
import ./outlines { is_hull, without_repeats }
import ./pegs { Peg }

// A corner on the center line is its own twin, so with the mirror it's `centered`, and stays there.
type Grip = free | held | twin | centered

// `at` is where it is on the shell before the drag. A new corner needn't be at a peg.
data Corner { at: Vec2, grip: Grip = :free }

fn Corner.goal(self, pointer: Vec2) -> Peg {
  match @grip {
    :free => Peg.near(@at)
    :held => Peg.near(pointer)
    :twin => Peg.near(pointer).mirrored()
    :centered => Peg.near(vec2(0, pointer.y))
  }
}

// If the pointer has gone where the hull can't, the corner stays at the last place where it could.
pub fn drag(edit design: Design, stroke: [Vec2], is_mirrored: Bool) {
  var corners = design.outline.map(corner => Corner { at: corner.at() })
  if is_mirrored and design.hull().is_symmetric() { even_up(edit corners) }
  if not take_hold(edit corners, stroke[0], is_mirrored) { return }
  for point in reverse stroke {
    goals = corners.map(corner => corner.goal(point))
    if is_hull(without_repeats(goals)) {
      move_corners(edit design, shape_of(corners), goals)
      return
    }
  }
}

// A corner on a straight plate would bend only its own side of her, unless the other had one too.
fn even_up(edit corners: List<Corner>) {
  for far in corners.map(corner => mirrored(corner.at)) {
    if corners.all(corner => corner.at != far) { insert(edit corners, far, :free) }
  }
}

// Grips the corner at this point. If there's only a plate there, it's given a new corner, and so is
// the far side's. Returns false if there's nothing to grip.
fn take_hold(edit corners: List<Corner>, point: Vec2, is_mirrored: Bool) -> Bool {
  if corner_at(corners, point) is some(k) {
    corners[k].grip = :held
    if is_mirrored { hold_twin_of(edit corners, k) }
    return true
  }

  shape = shape_of(corners)
  plate = shape.edges.first_where(edge => edge.distance(point) < grasp) else return false
  foot = plate.nearest(point)
  is_own_twin =
    Peg.near(point).column == 0 and shape.edges[shape.edge_near(mirrored(foot))] == plate
  if is_mirrored and is_own_twin {
    insert(edit corners, plate.nearest(vec2(0, foot.y)), :centered)
  } else {
    insert(edit corners, foot, :held)
    if is_mirrored { insert(edit corners, mirrored(foot), :twin) }
  }

  true
}

fn hold_twin_of(edit corners: List<Corner>, held: Int) {
  far = mirrored(corners[held].at)
  match corner_at(corners, far) {
    some(k) => corners[k].grip = if k == held { :centered } else { :twin }
    none => insert(edit corners, far, :twin)
  }
}

fn corner_at(corners: [Corner], point: Vec2) -> Int? {
  k = try corners.find_min_by(corner => (corner.at - point).length())
  if (corners[k].at - point).length() < grasp { k } else { none }
}

// Gives the nearest plate a new corner, if it's within grasp.
fn insert(edit corners: List<Corner>, near: Vec2, grip: Grip) {
  shape = shape_of(corners)
  k = shape.edge_near(near)
  if shape.edges[k].distance(near) < grasp {
    corners.insert(k + 1, Corner { at: shape.edges[k].nearest(near), grip })
  }
}

fn shape_of(corners: [Corner]) -> Polygon { Polygon.through(corners.map(corner => corner.at)) }
