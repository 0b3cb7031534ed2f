// A ship's cross section, as the player has drawn it, and the plates that she's built of.
import json { Json }
import shading { Vec2 }
import ../geometry { Polygon, Segment }
import ./openings { opening_center, opening_radius }
import ./outlines { hull_of }
import ./pegs { Peg }
import ./walls { Wall, joined }

// A launch magnifies even a rounding, so each part of her is put in one form and one order before
// any sums are done with it, and how it was drawn doesn't count.
pub data Design {
  outline: List<Peg>,
  walls: List<Wall> = [],
  openings: List<Peg> = [],
  weights: List<Peg> = [],
}

pub Design is Json { is_saved = true }

pub fn Design.hull(self) -> Polygon { hull_of(@outline) }

// Her greatest width, in pegs.
pub fn Design.beam(self) -> Int {
  columns = @outline.map(corner => corner.column)
  (columns.max() else 0) - (columns.min() else 0)
}

pub fn Design.opening_centers(self) -> List<Vec2> {
  hull = @hull()
  @openings.map(opening => opening_center(hull, opening))
}

// The hull's plates, with the openings cut out of them.
pub fn Design.shell(self) -> List<Segment> {
  var plates = @hull().edges
  for center in @opening_centers().sorted_by(at => (Peg.near(at).column.abs(), Peg.near(at))) {
    plates = plates.flat_map(plate => plate.without_circle(center, opening_radius))
  }

  plates
}

// An opening takes in all of the outline that's within its radius, even around a corner.
pub fn Design.is_open_below(self, height: F32) -> Bool {
  wetted = @hull().edges.filter_map(edge => edge.below(height))
  @opening_centers().any(center => wetted.any(edge => edge.distance(center) < opening_radius))
}

// Walls are trimmed to the hull, so one that's drawn right across it fits tightly.
pub fn Design.inner_plates(self) -> List<Segment> {
  hull = @hull()
  joined(@walls).flat_map(wall => hull.clip(wall.line()))
}

// Whether the two differ only in how they were drawn.
pub fn Design.is_same_ship(self, other: Design) -> Bool {
  @hull() == other.hull()
    and @shell() == other.shell()
    and @openings.size == other.openings.size
    and @inner_plates() == other.inner_plates()
    and @weights.sorted() == other.weights.sorted()
}
