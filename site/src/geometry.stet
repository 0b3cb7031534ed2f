// Lines and polygons. Throughout the program, lengths are in meters and y runs upward.
import shading { Vec2, saturate, vec2 }
import ./tolerances { hairline, rounding }

pub fn mirrored(point: Vec2) -> Vec2 { vec2(-point.x, point.y) }

pub fn is_at(point: Vec2, other: Vec2) -> Bool { (point - other).length() < rounding }

pub data Segment { from: Vec2, to: Vec2 }

pub fn Segment.length(self) -> F32 { (@to - @from).length() }

// `share` runs from 0 at one end to 1 at the other.
pub fn Segment.at(self, share: F32) -> Vec2 { @from.mix(@to, share) }

pub fn Segment.part(self, start: F32, end: F32) -> Segment {
  Segment { from: @at(start), to: @at(end) }
}

pub fn Segment.share_near(self, point: Vec2) -> F32 {
  along = @to - @from
  saturate((point - @from).dot(along) / max(along.length_squared(), 1e-9))
}

pub fn Segment.nearest(self, point: Vec2) -> Vec2 { @at(@share_near(point)) }

pub fn Segment.distance(self, point: Vec2) -> F32 { (point - @nearest(point)).length() }

// Where the other crosses or touches it. Parallel segments never cross. Between pegs only the last
// division rounds, so the point is the same however far either segment runs on.
pub fn Segment.crossing(self, other: Segment) -> Vec2? {
  (mine, theirs, gap) = (@to - @from, other.to - other.from, other.from - @from)
  turn = mine.cross(theirs)
  if turn == 0 { return none }
  (share, their_share) = (gap.cross(theirs) / turn, gap.cross(mine) / turn)
  if not (0 <= share <= 1 and 0 <= their_share <= 1) { return none }
  (@from * turn + mine * gap.cross(theirs)) / turn
}

// Whether a ray that goes right from the point would cross it.
pub fn Segment.passes_right_of(self, point: Vec2) -> Bool {
  is_on_left = (@to - @from).cross(point - @from) > 0
  (@from.y > point.y) != (@to.y > point.y) and (@to.y > @from.y) == is_on_left
}

// The part of it that's no higher than this.
pub fn Segment.below(self, height: F32) -> Segment? {
  (low, high) = if @from.y < @to.y { (@from, @to) } else { (@to, @from) }
  if low.y > height { return none }
  if high.y <= height { return self }
  Segment { from: low, to: low.mix(high, (height - low.y) / (high.y - low.y)) }
}

// A hole leaves no stub that's less than this share of its segment. So it isn't a length, as
// `rounding` is.
const least_stub: F32 = 0.001

// What's left of the segment after a round hole is punched through it.
pub fn Segment.without_circle(self, center: Vec2, radius: F32) -> List<Segment> {
  if @distance(center) >= radius { return [self] }
  middle = (center - @from).dot(@to - @from) / (@length() * @length())
  half = max(radius * radius - (center - @at(middle)).length_squared(), 0).sqrt() / @length()
  var left = List<Segment>()
  if middle - half > least_stub { left.push(@part(0, middle - half)) }
  if middle + half < 1 - least_stub { left.push(@part(middle + half, 1)) }
  left
}

// Evenly spaced points, no more than `gap` apart, which leave out the far end.
pub fn Segment.points(self, gap: F32) -> List<Vec2> {
  count = (@length() / gap).ceil().to_int_clamped(1, 1000)
  List.filled_by(count, k => @at(F32(k) / F32(count)))
}

pub data Polygon { edges: List<Segment> }

pub fn Polygon.through(corners: [Vec2]) -> Polygon {
  edges = List.filled_by(corners.size, k => Segment {
    from: corners[k],
    to: corners[(k + 1) % corners.size],
  })

  Polygon { edges }
}

pub fn Polygon.contains(self, point: Vec2) -> Bool {
  @edges.count(edge => edge.passes_right_of(point)) % 2 == 1
}

// The nearest point on any edge. A tie is settled by place, so the order of the edges doesn't
// count.
pub fn Polygon.nearest(self, point: Vec2) -> Vec2 {
  feet = @edges.map(edge => edge.nearest(point))
  feet.min_by(foot => ((point - foot).length(), foot.x, foot.y)) else point
}

pub fn Polygon.distance(self, point: Vec2) -> F32 { (point - @nearest(point)).length() }

pub fn Polygon.edge_near(self, point: Vec2) -> Int {
  @edges.find_min_by(edge => edge.distance(point)) else panic("a polygon has edges")
}

pub fn Polygon.is_symmetric(self) -> Bool {
  @edges.all(edge => @edges.has(Segment { from: mirrored(edge.to), to: mirrored(edge.from) }))
}

pub fn Polygon.area(self) -> F32 { @edges.sum(edge => edge.from.cross(edge.to)).abs() / 2 }

// Whether edges meet only where one ends and the next begins.
pub fn Polygon.is_simple(self) -> Bool {
  for k, edge in @edges {
    next = @edges[(k + 1) % @edges.size]
    doubles_back = edge.distance(next.to) < rounding or next.distance(edge.from) < rounding
    if doubles_back { return false }
    for ahead in 2..@edges.size - 1 {
      if edge.crossing(@edges[(k + ahead) % @edges.size]) is not none { return false }
    }
  }

  true
}

// The parts of a line that are inside the polygon, in order.
pub fn Polygon.clip(self, line: Segment) -> List<Segment> {
  var cuts = @edges.filter_map(edge => line.crossing(edge))
  cuts.extend([line.from, line.to])
  cuts.sort_by(cut => cut.dot(line.to - line.from))
  pieces = List.filled_by(cuts.size - 1, k => Segment { from: cuts[k], to: cuts[k + 1] })
  pieces.filter(piece => @contains(piece.at(0.5)) and @distance(piece.at(0.5)) > hairline)
}

// The bottom left and top right corners of the box around it.
pub fn Polygon.bounds(self) -> (Vec2, Vec2) {
  var low = @edges[0].from, high = low
  for edge in @edges { (low, high) = (low.min(edge.to), high.max(edge.to)) }
  (low, high)
}

// The lowest and highest points at which a vertical line meets it.
pub fn Polygon.span_at(self, x: F32) -> (Vec2, Vec2)? {
  plumb = Segment { from: vec2(x, -16), to: vec2(x, 16) }
  cuts = @edges.filter_map(edge => plumb.crossing(edge))
  (try cuts.min_by(cut => cut.y), try cuts.max_by(cut => cut.y))
}
