import random
import shading { Vec2, vec2 }
import ../geometry { Polygon, Segment }
import ./changes { add_opening, add_wall }
import ./design { Design }
import ./outlines { is_hull, symmetric }
import ./pegs { Column, Peg, Row, peg }
import ./walls { Wall }

// A closed box, 8 meters wide and 4 deep.
pub fn box() -> Design { plain_hull(8, 8, 4) }

// The same outline, begun at each of its corners and drawn both ways round.
pub fn every_way_round(outline: [Peg]) -> List<List<Peg>> {
  starts = List.filled_by(outline.size, k => outline[k..] + outline[..k])
  starts + starts.map(corners => corners.reversed())
}

// The pointer's path, if it went straight from each of these points to the next.
pub fn stroke(points: [(F32, F32)]) -> List<Vec2> {
  var path = List<Vec2>()
  for (x, y) in points {
    if path.pop() is some(from) { path += Segment { from, to: vec2(x, y) }.points(0.2) }
    path.push(vec2(x, y))
  }

  path
}

pub fn any_peg(edit rng: random.Rng) -> Peg { peg(rng.below(25) - 12, rng.below(15)) }

// A closed hull of 3 to 10 corners, anywhere on the board. Most have notches or spikes.
pub fn any_hull(edit rng: random.Rng) -> Design {
  var outline = List<Peg>()
  while not is_hull(outline) {
    outline = [any_peg(edit rng), any_peg(edit rng), any_peg(edit rng)]
  }

  for _ in 0..rng.below(8) {
    corner = any_peg(edit rng)
    grown = List.filled_by(outline.size, k => outline[..k] + [corner] + outline[k..])
    if grown.first_where(longer => is_hull(longer)) is some(longer) { outline = longer }
  }

  Design { outline }
}

// The same, with up to four walls and four openings, all at any angle.
pub fn any_design(edit rng: random.Rng) -> Design {
  var design = any_hull(edit rng)
  for _ in 0..rng.below(5) {
    add_wall(edit design, Wall { from: any_peg(edit rng), to: any_peg(edit rng) })
  }

  for _ in 0..rng.below(5) { add_opening(edit design, any_peg(edit rng).at()) }
  design
}

// A hull with openings cut at any points along its plates, as close together as they'll go.
pub fn riddled(edit rng: random.Rng) -> Design {
  var design = any_hull(edit rng)
  places = design.hull().edges.flat_map(edge => edge.points(0.07))
  for place in rng.sample(places, 40) { add_opening(edit design, place) }
  design
}

// A hull whose two sides are alike, though one may have more corners on its straight plates.
pub fn any_symmetric_hull(edit rng: random.Rng) -> Design {
  loop {
    side = List.filled_by(2 + rng.below(4), _ => peg(rng.below(13), rng.below(15)))
    outline = symmetric(side)
    if not is_hull(outline) { continue }
    return Design { outline: if rng.chance(0.3) { retraced(edit rng, outline) } else { outline } }
  }
}

// A drag that begins on or near her shell. It ends close by, or anywhere on the board, or on one of
// her corners.
pub fn any_pull(edit rng: random.Rng, design: Design) -> List<Vec2> {
  places = design.hull().edges.flat_map(edge => edge.points(0.5))
  corner = design.outline[rng.below(design.outline.size)].at()
  from = if rng.chance(0.4) { corner } else { places[rng.below(places.size)] }
  press = from + vec2(F32(rng.float() - 0.5), F32(rng.float() - 0.5)) * 1.4
  to = match rng.below(5) {
    0 => design.outline[rng.below(design.outline.size)].at()
    1 | 2 => any_peg(edit rng).at()
    else => from + vec2(F32(rng.between(-3, 3)), F32(rng.between(-3, 3))) / 2
  }

  stroke([(press.x, press.y), (to.x, to.y)])
}

// Every peg from one end of a straight line to the other.
pub fn pegs_along(from: Peg, to: Peg) -> List<Peg> {
  (across, up) = (to.column - from.column, to.row - from.row)
  steps = across.gcd(up)
  List.filled_by(steps + 1, k => peg(from.column + across / steps * k, from.row + up / steps * k))
}

// The same shape, begun anywhere and drawn either way round, with corners on its straight plates.
pub fn retraced(edit rng: random.Rng, outline: [Peg]) -> List<Peg> {
  var corners = List<Peg>()
  for k, corner in outline {
    for on_plate in pegs_along(corner, outline[(k + 1) % outline.size]) {
      if on_plate == corner or (not outline.has(on_plate) and rng.chance(0.4)) {
        corners.push(on_plate)
      }
    }
  }

  every_way_round(corners)[rng.below(corners.size * 2)]
}

// The wall, run on by as many as three pegs, so long as all that's added is outside the hull.
fn run_on(edit rng: random.Rng, hull: Polygon, take wall: Wall) -> Wall {
  step = pegs_along(wall.to, wall.from)[1]
  (across, up) = (wall.to.column - step.column, wall.to.row - step.row)
  for _ in 0..rng.below(4) {
    (some(column), some(row)) =
      (Column.of(wall.to.column + across), Row.of(wall.to.row + up)) else break
    added = Segment { from: wall.to.at(), to: peg(column, row).at() }
    if added.points(0.005)[1..].any(point => hull.contains(point)) { break }
    wall.to = peg(column, row)
  }

  wall
}

// The same inner plates, from walls that are drawn in pieces, over each other, and past the shell.
pub fn rewalled(edit rng: random.Rng, design: Design) -> List<Wall> {
  var walls = List<Wall>()
  for wall in design.walls {
    pegs = pegs_along(wall.from, wall.to)
    start = rng.below(pegs.size - 1)
    end = start + rng.below(pegs.size - start)
    if end > 0 {
      walls.push(run_on(edit rng, design.hull(), Wall { from: pegs[end], to: wall.from }))
    }

    walls.push(run_on(edit rng, design.hull(), Wall { from: pegs[start], to: wall.to }))
  }

  rng.shuffle(edit walls)
  walls
}

// Any peg that puts an opening in the same place as this one does.
pub fn repegged(edit rng: random.Rng, hull: Polygon, opening: Peg) -> Peg {
  around =
    List.filled_by(25, k => Peg.near(opening.at() + vec2(F32(k % 5 - 2), F32(k / 5 - 2)) / 2))
  alike = around.filter(other => hull.nearest(other.at()) == hull.nearest(opening.at()))
  alike[rng.below(alike.size)]
}

// A centered hull with straight sides and a flat deck, whose sizes are in meters. Her `hatches` are
// in her deck and her `weights` just above her keel, this many meters toward the river. `holes` are
// any other openings.
pub fn plain_hull(
  keel: F32,
  deck: F32,
  depth: F32,
  hatches: [F32] = [],
  weights: [F32] = [],
  holes: [Peg] = [],
  walls: [Wall] = [],
) -> Design {
  (foot, top) = (Peg.near(vec2(keel / 2, 0)), Peg.near(vec2(deck / 2, depth)))
  Design {
    outline: [foot.mirrored(), foot, top, top.mirrored()],
    walls,
    openings: hatches.map(x => Peg.near(vec2(x, depth))) + holes,
    weights: weights.map(x => Peg.near(vec2(x, 0.5))),
  }
}

// Every half meter from one place to another.
pub fn row_of(first: F32, last: F32) -> List<F32> {
  var places: List<F32> = [first]
  while places[places.size - 1] < last { places.push(places[places.size - 1] + 0.5) }
  places
}

// As a coal barge, she's passed with 180 specks aboard, and lies listing under them.
pub fn wet_barge() -> Design {
  plain_hull(10, 10, 3, hatches: [-3.5, -2.5, -1.5, 1.5, 2.5, 3.5])
}

pub fn is_own_reflection(points: [Vec2]) -> Bool {
  points.all(point => points.any(other => (other - vec2(-point.x, point.y)).length() < 0.001))
}
