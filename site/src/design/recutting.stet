// Where her openings go when her hull is changed.
import shading { Vec2, saturate }
import ../geometry { Polygon, Segment, is_at, mirrored, rounding }
import ./design { Design }
import ./openings { are_apart, opening_center }
import ./pegs { Peg, last_column, last_row, peg, peg_gap }

const board = List.filled_by(
  (2 * last_column + 1) * (last_row + 1),
  k => peg(k / (last_row + 1) - last_column, k % (last_row + 1)),
)

// A slanted plate has few pegs on it, so those this far to either side of it are tried too.
const reach: F32 = 0.8

// An opening that was cut `from` one place is bound `to` another, on this `plate` of the new hull.
data Move { opening: Peg, from: Vec2, to: Vec2, plate: Segment }

// Her openings, in the top of a new hull and as far from the center line as they were.
pub fn on_top(design: Design, hull: Polygon) -> List<Peg> {
  var moves = List<Move>()
  for k, from in design.opening_centers() {
    // A rounding mustn't take it past a corner.
    column = Peg.near(from).at().x
    x = if (from.x - column).abs() < 0.0001 { column } else { from.x }
    (_, to) = hull.span_at(x) else continue
    plate = hull.edges[hull.edge_near(to)]
    moves.push(Move { opening: design.openings[k], from, to, plate })
  }

  recut(hull, moves, leeway: 0)
}

// Her openings, once each plate of `before` has become the same plate of `after`, which make up
// this hull. One that's in a corner belongs to two plates, so it goes with the corner.
pub fn with_plates(design: Design, before: Polygon, after: Polygon, hull: Polygon) -> List<Peg> {
  var moves = List<Move>()
  for k, from in design.opening_centers() {
    (was, plate) = match before.edges.find_where(edge => is_at(edge.from, from)) {
      some(j) => (before.edges[j].part(0, 0), after.edges[j].part(0, 0))
      none => (before.edges[before.edge_near(from)], after.edges[before.edge_near(from)])
    }

    moves.push(Move { opening: design.openings[k], from, to: carried(from, was, plate), plate })
  }

  recut(hull, moves, leeway: peg_gap)
}

// A plate swings about the point of it that moves least, and grows or shrinks at its ends. So its
// openings keep their spacing, unless they're pushed in by an end.
fn carried(point: Vec2, was: Segment, plate: Segment) -> Vec2 {
  if plate.from == plate.to { return plate.from }
  pivot = Segment { from: plate.from - was.from, to: plate.to - was.to }.share_near(Vec2.zero())
  along = (was.share_near(point) - pivot) * was.length()
  plate.at(saturate(pivot + along / plate.length()))
}

// Finds a peg for each opening that there's room for. Those with least far to go choose first, and
// one may stand aside by as much as `leeway`.
fn recut(hull: Polygon, moves: [Move], leeway: F32) -> List<Peg> {
  twins = twins_in(hull, moves)
  var pegs = List<Peg?>(), taken = List<Vec2>(), waiting = List<Int>()
  for k, move in moves {
    twin = moves[twins?.get(k) else k]
    if move.is_undisturbed(hull) and twin.is_undisturbed(hull) {
      pegs.push(move.opening)
      taken.push(move.from)
    } else {
      pegs.push(none)

      // The far side of a symmetric ship copies the near side, so no tie can part them.
      if twin.from.x <= move.from.x { waiting.push(k) }
    }
  }

  for k in waiting.sorted_by(k => moves[k].rank()) {
    twin = twins?.get(k)
    opening = moves[k].choices(hull, leeway).first_where(choice => {
      center = moves[k].plate.nearest(choice.at())
      suits_twin = twin is none
        or is_at(center, mirrored(center))
        or (twin != k and are_apart(center, mirrored(center)))
      suits_twin and taken.all(other => are_apart(center, other))
    }) else continue

    center = opening_center(hull, opening)
    pegs[k] = opening
    taken.push(center)
    if twin is some(j) and not is_at(center, mirrored(center)) {
      pegs[j] = opening.mirrored()
      taken.push(mirrored(center))
    }
  }

  pegs.filter_map(opening => opening)
}

// Which move is the mirror image of each, if she's symmetric.
fn twins_in(hull: Polygon, moves: [Move]) -> List<Int>? {
  if not hull.is_symmetric() { return none }
  var twins = List<Int>()
  for move in moves {
    twins.push(try moves.find_where(other => other.is_twin_of(move)))
  }

  twins
}

fn Move.is_twin_of(self, other: Move) -> Bool {
  is_at(@from, mirrored(other.from)) and is_at(@to, mirrored(other.to))
}

fn Move.is_undisturbed(self, hull: Polygon) -> Bool {
  is_at(@to, @from) and is_at(opening_center(hull, @opening), @from)
}

fn Move.rank(self) -> (Int, Peg) { (millimeters(@from, @to), Peg.near(@from)) }

// The pegs that would put it in its plate, best first. The plate's own ends are among them, so
// there's always one, though it may miss by more than the leeway.
fn Move.choices(self, hull: Polygon, leeway: F32) -> List<Peg> {
  ranked = board
    .filter(choice => @plate.distance(choice.at()) < reach and cuts(hull, @plate, choice.at()))
    .sorted_by(choice => (@miss_of(choice), millimeters(choice.at(), @to)))

  ranked.filter(choice => choice == ranked[0] or F32(@miss_of(choice)) <= leeway * 1000)
}

fn Move.miss_of(self, choice: Peg) -> Int { millimeters(@plate.nearest(choice.at()), @to) }

// Whether an opening that's pegged here is cut in this plate, with no other as near.
fn cuts(hull: Polygon, plate: Segment, point: Vec2) -> Bool {
  (center, gap) = (plate.nearest(point), plate.distance(point))
  hull.edges.all(
    edge => edge.distance(point) > gap + rounding or is_at(edge.nearest(point), center)
  )
}

// Distances are compared in these, so that a rounding doesn't settle a tie.
fn millimeters(from: Vec2, to: Vec2) -> Int {
  ((to - from).length() * 1000).round().to_int() else panic("a distance is a number")
}
