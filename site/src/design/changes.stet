// The changes that can be made to a design. One that makes no sense, such as a weight outside the
// hull, leaves the design as it was.
import shading { Vec2 }
import ../geometry { Polygon }
import ./design { Design }
import ./openings { are_apart, opening_center }
import ./outlines { is_hull, polygon_of, without_repeats }
import ./pegs { Peg }
import ./recutting
import ./walls { Wall }

// The pointer has to come this near to a part of the hull to take hold of it.
pub const grasp: F32 = 0.6

// Gives her a new hull, whose plates have nothing to do with the old one's. Her walls would seldom
// reach its shell, so they go.
pub fn replace_hull(edit design: Design, take outline: List<Peg>) {
  if not is_hull(outline) { return }
  was = copy design
  design.walls.clear()
  refit(edit design, outline)
  design.openings = recutting.on_top(was, design.hull())
}

// Takes each corner of `shell`, which traces her hull, to its goal. Neighbors that meet become one.
pub fn move_corners(edit design: Design, shell: Polygon, goals: [Peg]) {
  require goals.size == shell.edges.size

  outline = without_repeats(goals)
  if not is_hull(outline) { return }
  was = copy design
  refit(edit design, outline)
  if design.hull() != was.hull() {
    design.openings = recutting.with_plates(was, shell, polygon_of(goals), design.hull())
  }
}

// The walls and weights that are left outside the new hull are taken off the ship.
fn refit(edit design: Design, take outline: List<Peg>) {
  design.outline = outline
  hull = design.hull()
  design.walls.retain(wall => not hull.clip(wall.line()).is_empty())
  design.weights.retain(weight => has_room(hull, weight))
}

fn has_room(hull: Polygon, weight: Peg) -> Bool {
  hull.contains(weight.at()) and hull.distance(weight.at()) > 0.3
}

pub fn add_wall(edit design: Design, wall: Wall) {
  is_new =
    not design.walls.has(wall) and not design.walls.has(Wall { from: wall.to, to: wall.from })
  if is_new and wall.from != wall.to and not design.hull().clip(wall.line()).is_empty() {
    design.walls.push(wall)
  }
}

pub fn add_opening(edit design: Design, near: Vec2) {
  hull = design.hull()
  opening = Peg.near(hull.nearest(near))
  center = opening_center(hull, opening)
  if design.opening_centers().all(other => are_apart(center, other)) {
    design.openings.push(opening)
  }
}

pub fn add_weight(edit design: Design, weight: Peg) {
  if has_room(design.hull(), weight) and not design.weights.has(weight) {
    design.weights.push(weight)
  }
}

pub fn erase(edit design: Design, point: Vec2) {
  hull = design.hull()
  design.weights.retain(weight => (weight.at() - point).length() > 0.36)
  design.walls.retain(wall => hull.clip(wall.line()).all(plate => plate.distance(point) > 0.3))
  design.openings.retain(opening => (opening_center(hull, opening) - point).length() > grasp)
}
