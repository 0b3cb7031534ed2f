// A ship's cross section, as the player has drawn it, and the plates that she's built of.
import json { Json }
import shading { Vec2 }
import ../geometry { Polygon, Segment }
import ./outlines { hull_of, is_hull, polygon_of, without_repeats }
import ./pegs { Peg }
import ./recutting
import ./walls { Wall, joined }

pub const opening_radius: F32 = 0.65

// The pointer has to come this near to a part of the hull to take hold of it.
pub const grasp: F32 = 0.6

// An opening is cut at the point of the shell that's nearest to its peg. A launch magnifies even a
// rounding, so each part of her is put in one form and one order before any sums are done with it,
// and how it was drawn doesn't count.
pub data Design {
  outline: List<Peg>,
  walls: List<Wall> = [],
  openings: List<Peg> = [],
  weights: List<Peg> = [],
}

pub Design is Json { is_saved = true }

pub fn Design.hull(self) -> Polygon { hull_of(@outline) }

// Her greatest width, in pegs.
pub fn Design.beam(self) -> Int {
  columns = @outline.map(corner => corner.column)
  (columns.max() else 0) - (columns.min() else 0)
}

pub fn Design.opening_centers(self) -> List<Vec2> {
  hull = @hull()
  @openings.map(opening => hull.nearest(opening.at()))
}

// The hull's plates, with the openings cut out of them.
pub fn Design.shell(self) -> List<Segment> {
  var plates = @hull().edges
  for center in @opening_centers().sorted_by(at => (Peg.near(at).column.abs(), Peg.near(at))) {
    plates = plates.flat_map(plate => plate.without_circle(center, opening_radius))
  }

  plates
}

// An opening takes in all of the outline that's within its radius, even around a corner.
pub fn Design.is_open_below(self, height: F32) -> Bool {
  wetted = @hull().edges.filter_map(edge => edge.below(height))
  @opening_centers().any(center => wetted.any(edge => edge.distance(center) < opening_radius))
}

// Walls are trimmed to the hull, so one that's drawn right across it fits tightly.
pub fn Design.inner_plates(self) -> List<Segment> {
  hull = @hull()
  joined(@walls).flat_map(wall => hull.clip(wall.line()))
}

// Whether the two differ only in how they were drawn.
pub fn Design.is_same_ship(self, other: Design) -> Bool {
  @hull() == other.hull()
    and @shell() == other.shell()
    and @openings.size == other.openings.size
    and @inner_plates() == other.inner_plates()
    and @weights.sorted() == other.weights.sorted()
}

fn has_room(hull: Polygon, weight: Peg) -> Bool {
  hull.contains(weight.at()) and hull.distance(weight.at()) > 0.3
}

// Openings crowd each other at 0.9 meters, whichever way that distance is rounded.
pub fn are_apart(center: Vec2, other: Vec2) -> Bool { (other - center).length() > 0.90001 }

// ## Changes
// One that makes no sense, such as a weight outside the hull, leaves the design as it was.

// Gives her a new hull, whose plates have nothing to do with the old one's.
pub fn Design.set_outline(edit self, take outline: List<Peg>) {
  if not is_hull(outline) { return }
  was = copy self
  @refit(outline)
  @openings = recutting.on_top(was, @hull())
}

// Takes each corner of `shell`, which traces her hull, to its goal. Neighbors that meet become one.
pub fn Design.move_corners(edit self, shell: Polygon, goals: [Peg]) {
  require goals.size == shell.edges.size

  outline = without_repeats(goals)
  if not is_hull(outline) { return }
  was = copy self
  @refit(outline)
  if @hull() != was.hull() {
    @openings = recutting.with_plates(was, shell, polygon_of(goals), @hull())
  }
}

// The walls and weights that are left outside the new hull are taken off the ship.
fn Design.refit(edit self, take outline: List<Peg>) {
  @outline = outline
  hull = @hull()
  @walls.retain(wall => not hull.clip(wall.line()).is_empty())
  @weights.retain(weight => has_room(hull, weight))
}

pub fn Design.add_wall(edit self, wall: Wall) {
  is_new = not @walls.has(wall) and not @walls.has(Wall { from: wall.to, to: wall.from })
  if is_new and wall.from != wall.to and not @hull().clip(wall.line()).is_empty() {
    @walls.push(wall)
  }
}

pub fn Design.add_opening(edit self, near: Vec2) {
  hull = @hull()
  opening = Peg.near(hull.nearest(near))
  center = hull.nearest(opening.at())
  if @opening_centers().all(other => are_apart(center, other)) { @openings.push(opening) }
}

pub fn Design.add_weight(edit self, weight: Peg) {
  if has_room(@hull(), weight) and not @weights.has(weight) { @weights.push(weight) }
}
