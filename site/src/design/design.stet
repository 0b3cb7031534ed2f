// A ship's cross section, as the player has drawn it on a board of pegs. The origin is at the foot
// of the board's center line.
import json { Json }
import shading { Vec2, vec2 }
import ../geometry { Polygon, Segment }
import ./recutting

pub const pegs_a_meter = 2
pub const peg_gap = 1 / F32(pegs_a_meter)
pub const last_column = 12
pub const last_row = 14
pub const opening_radius: F32 = 0.65

// The pointer has to come this near to a part of the hull to take hold of it.
pub const grasp: F32 = 0.6

// A hull with fewer square meters than this is taken for a slip of the hand.
const least_area: F32 = 4

pub type Column = Int where -last_column <= it <= last_column
pub type Row = Int where 0 <= it <= last_row
pub data Peg { column: Column, row: Row }
Peg is Ordered

pub fn peg(column: Column, row: Row) -> Peg { Peg { column, row } }

pub fn Peg.near(point: Vec2) -> Peg {
  Peg {
    column: (point.x / peg_gap).round().to_int_clamped(-last_column, last_column),
    row: (point.y / peg_gap).round().to_int_clamped(0, last_row),
  }
}

pub fn Peg.at(self) -> Vec2 { vec2(F32(@column), F32(@row)) * peg_gap }
pub fn Peg.mirrored(self) -> Peg { peg(-@column, @row) }

pub data Wall { from: Peg, to: Peg }

pub fn Wall.line(self) -> Segment { Segment { from: @from.at(), to: @to.at() } }

// Walls that lie on one line, and point the same way, have the same course.
fn Wall.course(self) -> (Int, Int, Int) {
  (across, up) = (@to.column - @from.column, @to.row - @from.row)
  steps = across.gcd(up)
  (across / steps, up / steps, (up * @from.column - across * @from.row) / steps)
}

// Walls that meet or overlap on one line are made into one.
fn joined(walls: [Wall]) -> List<Wall> {
  forward = walls
    .filter(wall => wall.from != wall.to)
    .map(wall => Wall { from: min(wall.from, wall.to), to: max(wall.from, wall.to) })

  var runs = List<Wall>()
  for wall in forward.sorted_by(wall => (wall.course(), wall.from)) {
    if edit runs.last() is some(run) and run.course() == wall.course() and wall.from <= run.to {
      run.to = max(run.to, wall.to)
    } else {
      runs.push(wall)
    }
  }

  runs
}

// An opening is cut at the point of the shell that's nearest to its peg. A launch magnifies even a
// rounding, so each part of her is put in one form and one order before any sums are done with it,
// and how it was drawn doesn't count.
pub data Design {
  outline: List<Peg>,
  walls: List<Wall> = [],
  openings: List<Peg> = [],
  weights: List<Peg> = [],
}

pub Design is Json { is_saved = true }

pub fn polygon_of(outline: [Peg]) -> Polygon { Polygon.through(outline.map(corner => corner.at())) }

pub fn is_hull(outline: [Peg]) -> Bool {
  shape = polygon_of(outline)
  shape.area() >= least_area and shape.is_simple()
}

// A whole outline, from the corners of one side.
pub fn symmetric(side: [Peg]) -> List<Peg> {
  without_repeats(side + side.reversed().map(corner => corner.mirrored()))
}

pub fn without_repeats(outline: [Peg]) -> List<Peg> {
  var kept = List<Peg>()
  for k, corner in outline {
    if corner != outline[(k + 1) % outline.size] { kept.push(corner) }
  }

  kept
}

// This is positive where the outline turns left, and zero for a corner on a straight plate.
fn turn_at(outline: [Peg], k: Int) -> F32 {
  (before, after) =
    (outline[(k + outline.size - 1) % outline.size], outline[(k + 1) % outline.size])
  (outline[k].at() - before.at()).cross(after.at() - outline[k].at())
}

// Her shape, which is the same to the last digit however the outline was traced. It has only the
// corners where the shell turns, and runs counterclockwise from the lowest of the leftmost.
pub fn Design.hull(self) -> Polygon {
  var corners = List<Peg>()
  for k, corner in @outline {
    if turn_at(@outline, k) != 0 { corners.push(corner) }
  }

  corners.rotate_left(corners.find_min_by(corner => corner) else panic("a hull has corners"))
  if turn_at(corners, 0) < 0 { corners[1..].reverse() }
  polygon_of(corners)
}

// Her greatest width, in pegs.
pub fn Design.beam(self) -> Int {
  columns = @outline.map(corner => corner.column)
  (columns.max() else 0) - (columns.min() else 0)
}

pub fn Design.opening_centers(self) -> List<Vec2> {
  hull = @hull()
  @openings.map(opening => hull.nearest(opening.at()))
}

// The hull's plates, with the openings cut out of them.
pub fn Design.shell(self) -> List<Segment> {
  var plates = @hull().edges
  for center in @opening_centers().sorted_by(at => (Peg.near(at).column.abs(), Peg.near(at))) {
    plates = plates.flat_map(plate => plate.without_circle(center, opening_radius))
  }

  plates
}

// An opening takes in all of the outline that's within its radius, even around a corner.
pub fn Design.is_open_below(self, height: F32) -> Bool {
  wetted = @hull().edges.filter_map(edge => edge.below(height))
  @opening_centers().any(center => wetted.any(edge => edge.distance(center) < opening_radius))
}

// Walls are trimmed to the hull, so one that's drawn right across it fits tightly.
pub fn Design.inner_plates(self) -> List<Segment> {
  hull = @hull()
  joined(@walls).flat_map(wall => hull.clip(wall.line()))
}

// Whether the two differ only in how they were drawn.
pub fn Design.is_same_ship(self, other: Design) -> Bool {
  @hull() == other.hull()
    and @shell() == other.shell()
    and @openings.size == other.openings.size
    and @inner_plates() == other.inner_plates()
    and @weights.sorted() == other.weights.sorted()
}

fn has_room(hull: Polygon, weight: Peg) -> Bool {
  hull.contains(weight.at()) and hull.distance(weight.at()) > 0.3
}

// Openings crowd each other at 0.9 meters, whichever way that distance is rounded.
pub fn are_apart(center: Vec2, other: Vec2) -> Bool { (other - center).length() > 0.90001 }

// ## Changes
// One that makes no sense, such as a weight outside the hull, leaves the design as it was.

// Gives her a new hull, whose plates have nothing to do with the old one's.
pub fn Design.set_outline(edit self, take outline: List<Peg>) {
  if not is_hull(outline) { return }
  was = copy self
  @refit(outline)
  @openings = recutting.on_top(was, @hull())
}

// Takes each corner of `shell`, which traces her hull, to its goal. Neighbors that meet become one.
pub fn Design.move_corners(edit self, shell: Polygon, goals: [Peg]) {
  require goals.size == shell.edges.size

  outline = without_repeats(goals)
  if not is_hull(outline) { return }
  was = copy self
  @refit(outline)
  if @hull() != was.hull() {
    @openings = recutting.with_plates(was, shell, polygon_of(goals), @hull())
  }
}

// The walls and weights that are left outside the new hull are taken off the ship.
fn Design.refit(edit self, take outline: List<Peg>) {
  @outline = outline
  hull = @hull()
  @walls.retain(wall => not hull.clip(wall.line()).is_empty())
  @weights.retain(weight => has_room(hull, weight))
}

pub fn Design.add_wall(edit self, wall: Wall) {
  is_new = not @walls.has(wall) and not @walls.has(Wall { from: wall.to, to: wall.from })
  if is_new and wall.from != wall.to and not @hull().clip(wall.line()).is_empty() {
    @walls.push(wall)
  }
}

pub fn Design.add_opening(edit self, near: Vec2) {
  hull = @hull()
  opening = Peg.near(hull.nearest(near))
  center = hull.nearest(opening.at())
  if @opening_centers().all(other => are_apart(center, other)) { @openings.push(opening) }
}

pub fn Design.add_weight(edit self, weight: Peg) {
  if has_room(@hull(), weight) and not @weights.has(weight) { @weights.push(weight) }
}
