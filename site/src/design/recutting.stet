// Where her openings go when her hull is changed.
import shading { Vec2, saturate }
import ../geometry { Polygon, Segment, is_at, mirrored }
import ../tolerances { rounding, sum_error, whole_millimeters }
import ./design { Design }
import ./openings { are_apart, opening_center }
import ./pegs { Peg, last_column, last_row, peg, peg_gap }

const board = List.filled_by(
  (2 * last_column + 1) * (last_row + 1),
  k => peg(k / (last_row + 1) - last_column, k % (last_row + 1)),
)

// A slanted plate has few pegs on it, so those this far to either side of it are tried too.
const reach: F32 = 0.8

// The opening that has this `number` in her list was cut `from` one place, and is bound `to`
// another, on this `plate` of the new hull.
data Move { number: Int, opening: Peg, from: Vec2, to: Vec2, plate: Segment }

// If she's symmetric, each move has a `twin`, which is its mirror image. One on the center line is
// its own.
data Pair { move: Move, twin: Move? }

// A peg that an opening might be given. Its `center` would then `miss` its place by this many
// millimeters, and the peg itself by `peg_miss`.
data Choice { opening: Peg, center: Vec2, miss: Int, peg_miss: Int }

// An opening that has been given its place in the new hull.
data Cut { number: Int, opening: Peg, center: Vec2 }

// Her openings, in the top of a new hull and as far from the center line as they were.
pub fn on_top(design: Design, hull: Polygon) -> List<Peg> {
  var moves = List<Move>()
  for number, from in design.opening_centers() {
    // A rounding mustn't take it past a corner.
    column = Peg.near(from).at().x
    x = if (from.x - column).abs() < sum_error { column } else { from.x }
    (_, to) = hull.span_at(x) else continue
    plate = hull.edges[hull.edge_near(to)]
    moves.push(Move { number, opening: design.openings[number], from, to, plate })
  }

  recut(hull, moves, leeway: 0)
}

// Her openings, once each plate of `before` has become the same plate of `after`, which make up
// this hull. One that's in a corner belongs to two plates, so it goes with the corner.
pub fn with_plates(design: Design, before: Polygon, after: Polygon, hull: Polygon) -> List<Peg> {
  var moves = List<Move>()
  for number, from in design.opening_centers() {
    (was, plate) = match before.edges.find_where(edge => is_at(edge.from, from)) {
      some(j) => (before.edges[j].part(0, 0), after.edges[j].part(0, 0))
      none => (before.edges[before.edge_near(from)], after.edges[before.edge_near(from)])
    }

    to = carried(from, was, plate)
    moves.push(Move { number, opening: design.openings[number], from, to, plate })
  }

  recut(hull, moves, leeway: peg_gap)
}

// A plate swings about the point of it that moves least, and grows or shrinks at its ends. So its
// openings keep their spacing, unless they're pushed in by an end.
fn carried(point: Vec2, was: Segment, plate: Segment) -> Vec2 {
  if plate.from == plate.to { return plate.from }
  pivot = Segment { from: plate.from - was.from, to: plate.to - was.to }.share_near(Vec2.zero())
  along = (was.share_near(point) - pivot) * was.length()
  plate.at(saturate(pivot + along / plate.length()))
}

// Finds a peg for each opening that there's room for, and keeps them in their order. Those that are
// undisturbed stay. Of the rest, those with least far to go choose first, and one may stand aside
// by as much as `leeway`.
fn recut(hull: Polygon, moves: [Move], leeway: F32) -> List<Peg> {
  var made = List<Cut>(), waiting = List<Pair>()
  for pair in paired(hull, moves) {
    if pair.is_undisturbed(hull) {
      made.push(pair.move.left_as_it_was())
    } else if pair.is_leader() {
      waiting.push(pair)
    }
  }

  for pair in waiting.sorted_by(pair => pair.move.rank()) {
    if pair.first_choice(hull, leeway, made) is some(opening) { made += pair.cut_at(hull, opening) }
  }

  moves.filter_map(move => made.last_where(cut => cut.number == move.number)?.opening)
}

// There are twins only if her hull is symmetric and every move has one.
fn paired(hull: Polygon, moves: [Move]) -> List<Pair> {
  if hull.is_symmetric() {
    pairs =
      moves.map(move => Pair { move, twin: moves.first_where(other => other.is_twin_of(move)) })
    if pairs.all(pair => pair.twin is not none) { return pairs }
  }

  moves.map(move => Pair { move, twin: none })
}

fn Pair.is_undisturbed(self, hull: Polygon) -> Bool {
  @move.is_undisturbed(hull) and (@twin?.is_undisturbed(hull) else true)
}

// The twin on the river's side chooses for both, so no tie can part them.
fn Pair.is_leader(self) -> Bool { @twin is not some(twin) or twin.from.x <= @move.from.x }

// The best peg that leaves room for the cuts that have been made, and for its twin.
fn Pair.first_choice(self, hull: Polygon, leeway: F32, made: [Cut]) -> Peg? {
  @move.choices(hull, leeway)
    .first_where(choice => {
      @suits_twin(choice.center) and made.all(cut => are_apart(choice.center, cut.center))
    })?.opening
}

// Twins become one on the center line, or else stand apart. An opening that's its own twin has to
// stay on the line.
fn Pair.suits_twin(self, center: Vec2) -> Bool {
  twin = @twin else return true
  is_on_center_line(center) or (twin.number != @move.number and are_apart(center, mirrored(center)))
}

fn Pair.cut_at(self, hull: Polygon, opening: Peg) -> List<Cut> {
  center = opening_center(hull, opening)
  var both: List<Cut> = [Cut { number: @move.number, opening, center }]
  if @twin is some(twin) and not is_on_center_line(center) {
    both.push(Cut { number: twin.number, opening: opening.mirrored(), center: mirrored(center) })
  }

  both
}

fn is_on_center_line(point: Vec2) -> Bool { is_at(point, mirrored(point)) }

fn Move.is_twin_of(self, other: Move) -> Bool {
  is_at(@from, mirrored(other.from)) and is_at(@to, mirrored(other.to))
}

fn Move.is_undisturbed(self, hull: Polygon) -> Bool {
  is_at(@to, @from) and is_at(opening_center(hull, @opening), @from)
}

fn Move.left_as_it_was(self) -> Cut { Cut { number: @number, opening: @opening, center: @from } }

fn Move.rank(self) -> (Int, Peg) { (millimeters_between(@from, @to), Peg.near(@from)) }

// The pegs that would put it in its plate, best first. The plate's own ends are among them, so
// there's always one, though it may miss by more than the leeway.
fn Move.choices(self, hull: Polygon, leeway: F32) -> List<Choice> {
  ranked = board
    .filter(near => @plate.distance(near.at()) < reach and is_cut_in(hull, @plate, near.at()))
    .map(near => @choice_of(near))
    .sorted_by(choice => (choice.miss, choice.peg_miss))

  most_miss = whole_millimeters(leeway)
  ranked.filter(choice => choice.opening == ranked[0].opening or choice.miss <= most_miss)
}

// The peg is nearer to this plate than to any other, so the rest of the hull needn't be searched.
fn Move.choice_of(self, opening: Peg) -> Choice {
  center = @plate.nearest(opening.at())
  Choice {
    opening,
    center,
    miss: millimeters_between(center, @to),
    peg_miss: millimeters_between(opening.at(), @to),
  }
}

// Whether an opening that's pegged here is cut in this plate, with no other as near.
fn is_cut_in(hull: Polygon, plate: Segment, point: Vec2) -> Bool {
  (center, gap) = (plate.nearest(point), plate.distance(point))
  hull.edges.all(
    edge => edge.distance(point) > gap + rounding or is_at(edge.nearest(point), center)
  )
}

fn millimeters_between(from: Vec2, to: Vec2) -> Int { whole_millimeters((to - from).length()) }
