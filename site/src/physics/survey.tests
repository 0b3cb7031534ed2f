// A slow, plain account of what a drawing has at each point, for tests to compare the chart and the
// tally with. It works from the pegs, and must share no sums with geometry.stet or plating.stet.
import ../design/design { Design }
import ../design/pegs { Peg }
import ../rules/chart { Material }

// This is in meters, from the foot of the board's center line.
pub data Point { x: F64, y: F64 }

fn point_at(peg: Peg) -> Point { Point { x: F64(peg.column) / 2.0, y: F64(peg.row) / 2.0 } }

fn Point.gap_to(self, other: Point) -> F64 {
  ((@x - other.x) * (@x - other.x) + (@y - other.y) * (@y - other.y)).sqrt()
}

pub data Line { from: Point, to: Point }

pub fn line_between(from: Peg, to: Peg) -> Line { Line { from: point_at(from), to: point_at(to) } }

// How far the point is to the left of the line, if that went on for ever.
pub fn Line.offset_of(self, point: Point) -> F64 {
  ((@to.x - @from.x) * (point.y - @from.y) - (@to.y - @from.y) * (point.x - @from.x))
    / @from.gap_to(@to)
}

fn Line.foot_of(self, point: Point) -> Point {
  (across, up) = (@to.x - @from.x, @to.y - @from.y)
  share = ((point.x - @from.x) * across + (point.y - @from.y) * up) / (across * across + up * up)
  if share <= 0.0 { return @from }
  if share >= 1.0 { return @to }
  Point { x: @from.x + across * share, y: @from.y + up * share }
}

fn Line.gap_to(self, point: Point) -> F64 { @foot_of(point).gap_to(point) }

pub type Survey { outline: List<Line>, walls: List<Line>, openings: List<Point> }

pub fn Survey.new(design: Design) -> Survey {
  corners = design.outline
  outline =
    List.filled_by(corners.size, k => line_between(corners[k], corners[(k + 1) % corners.size]))
  walls = design.walls.map(wall => line_between(wall.from, wall.to))
  openings = design.opening_centers().map(center => Point { x: F64(center.x), y: F64(center.y) })
  survey = Survey { outline, walls, openings }

  // A peg can be as near to one plate as to another, so the design's choice is checked and kept.
  expect openings.size == design.openings.size
  for k, center in openings {
    peg = point_at(design.openings[k])
    expect survey.gap_to_outline(center) < 0.001
    expect center.gap_to(peg) < survey.gap_to_outline(peg) + 0.001
  }

  survey
}

pub fn Survey.gap_to_outline(self, point: Point) -> F64 {
  var gap = 1000.0
  for edge in @outline { gap = min(gap, edge.gap_to(point)) }
  gap
}

// The outline winds once around a point that's inside it.
pub fn Survey.encloses(self, point: Point) -> Bool {
  var turns = 0
  for edge in @outline {
    if edge.from.x <= point.x < edge.to.x and edge.offset_of(point) > 0.0 { turns += 1 }
    if edge.to.x <= point.x < edge.from.x and edge.offset_of(point) < 0.0 { turns -= 1 }
  }

  turns != 0
}

// A line has to take in the cells within 5 cm of it, or water could step over it. It may take in
// those within 7.
const least_reach = 0.0501
const most_reach = 0.07
const half_opening = 0.65

// Whether a cell whose middle is at this point may be charted as that material.
pub fn Survey.allows(self, point: Point, material: Material) -> Bool {
  gap = @gap_to_outline(point)
  if gap > most_reach and not @encloses(point) { return material == :outside }
  is_in_wall = @walls.any(wall => wall.gap_to(point) < least_reach and @holds(wall.foot_of(point)))
  is_in_shell = @outline.any(
    edge => edge.gap_to(point) < least_reach and not @is_cut(edge.foot_of(point), 0.001)
  )
  if is_in_wall or is_in_shell { return material == :steel }
  match material {
    :outside => gap > least_reach and not @encloses(point)
    :hold => gap > least_reach and @encloses(point)
    :opening => gap < most_reach and @is_cut(point, 0.001)
    :steel => @walls.any(wall => wall.gap_to(point) < most_reach)
      or (gap < most_reach and not @is_cut(point, -most_reach))
  }
}

// This is none for a speck that's too near to call: one that's in an opening, or on the outline.
pub fn Survey.has_aboard(self, point: Point) -> Bool? {
  gap = @gap_to_outline(point)
  if gap < 0.02 or (gap < 0.14 and @is_cut(point, 0.08)) { none } else { @encloses(point) }
}

// A wall is trimmed off where it's outside the hull, and may be where it's buried in the shell.
fn Survey.holds(self, point: Point) -> Bool { @encloses(point) and @gap_to_outline(point) > 0.02 }

pub fn Survey.is_cut(self, point: Point, slack: F64) -> Bool {
  @openings.any(center => center.gap_to(point) < half_opening + slack)
}
