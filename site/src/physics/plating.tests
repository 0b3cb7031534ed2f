import random
import ../design/changes { add_opening, add_wall }
import ../design/orders { Order }
import ../design/outlines { is_hull }
import ../design/pegs { Peg, peg }
import ../design/samples { any_design, any_hull, any_peg, box }
import ../design/walls { Wall }
import ./survey { Point, Survey, line_between }

test "the chart has each part of a design where it was drawn" {
  wall = Wall { from: peg(-4, 0), to: peg(-4, 12) }
  charted = chart_of(Design { ..box(), openings: [peg(2, 8)], walls: [wall] })
  expect charted.at(cell_at(vec2(0, 2))) == :hold
  expect charted.at(cell_at(vec2(3.9, 0.1))) == :hold
  expect charted.at(cell_at(vec2(4, 2))) == :steel
  expect charted.at(cell_at(vec2(4.1, 2))) == :outside
  expect charted.at(cell_at(vec2(1, 4))) == :opening
  expect charted.at(cell_at(vec2(-1, 4))) == :steel
  expect charted.at(cell_at(vec2(-2, 2))) == :steel
  expect charted.at(cell_at(vec2(-2, 5))) == :outside
}

test "plates at any angle leave no cell of the hold beside the outside" (a: Peg, b: Peg, c: Peg) {
  if not is_hull([a, b, c]) { return }
  charted = chart_of(Design { outline: [a, b, c] })
  expect charted.cells.has(:hold)
  for k, found in charted.cells {
    if found != :hold { continue }
    expect [k - 1, k + 1, k - columns, k + columns].all(next => charted.cells[next] != :outside)
  }
}

fn every_cell() -> List<Cell> {
  List.filled_by(columns * rows, k => Cell { column: k % columns, row: k / columns })
}

fn middle_of(cell: Cell) -> Point {
  Point { x: F64(cell.column - 75) / 10.0, y: F64(cell.row - 15) / 10.0 }
}

fn expect_charted_as_drawn(design: Design) {
  (charted, drawn) = (chart_of(design), Survey(design))
  expect every_cell().first_where(cell => not drawn.allows(middle_of(cell), charted.at(cell)))
    is none
}

test "every cell of each first design's chart is what the drawing has there" {
  expect_charted_as_drawn(each(Order.all).first_design())
}

test "every cell of a chart is what the drawing has there, whatever is drawn" (seed: u32) {
  var rng = random.new(seed)
  expect_charted_as_drawn(any_design(edit rng))
}

// Every cell of the hold that water could reach from outside, by any number of moves.
fn flooded(design: Design) -> List<Point> {
  charted = chart_of(design)
  var is_wet = List.filled(columns * rows, false)
  var waiting: List<Cell> = [Cell { column: 0, row: 0 }]
  while waiting.pop() is some(from) {
    for (across, up) in [(1, 0), (-1, 0), (0, 1), (0, -1), (3, 2), (-2, 3), (-3, -2), (2, -3)] {
      goal = Cell {
        column: (from.column + across).clamp(0, columns - 1),
        row: (from.row + up).clamp(0, rows - 1),
      }

      end = charted.walk(from, goal)
      if not replace(edit is_wet[end.row * columns + end.column], true) { waiting.push(end) }
    }
  }

  every_cell()
    .filter(cell => is_wet[cell.row * columns + cell.column] and charted.at(cell) == :hold)
    .map(cell => middle_of(cell))
}

fn wall_across_board(edit rng: random.Rng) -> Wall {
  if rng.chance(0.5) {
    Wall { from: peg(-12, rng.below(15)), to: peg(12, rng.below(15)) }
  } else {
    Wall { from: peg(rng.below(25) - 12, 0), to: peg(rng.below(25) - 12, 14) }
  }
}

test "a wall at any angle, across any hull, keeps dry the side that has no opening" (seed: u32) {
  var rng = random.new(seed)

  // A ship is drawn again until she'd flood on both sides of the line, if there were no wall on it.
  for _ in 0..1000 {
    var design = any_hull(edit rng)
    wall = wall_across_board(edit rng)
    (line, side) = (line_between(wall.from, wall.to), if rng.chance(0.5) { 1.0 } else { -1.0 })
    for _ in 0..4 { add_opening(edit design, any_peg(edit rng).at()) }
    hull = design.hull()
    design.openings.retain(opening => {
      center = hull.nearest(opening.at())
      line.offset_of(Point { x: F64(center.x), y: F64(center.y) }) * side > 0.65
    })

    if flooded(design).all(point => line.offset_of(point) * side > -0.1) { continue }
    add_wall(edit design, wall)
    expect flooded(design).all(point => line.offset_of(point) * side > 0.0)
    return
  }

  panic("none of them flooded")
}

// The box has one opening, at the left of her deck. This is how far right water gets along her
// floor.
fn reach_past(walls: [(Peg, Peg)]) -> F64? {
  design = Design {
    ..box(),
    openings: [peg(-6, 8)],
    walls: walls.map(((from, to)) => Wall { from, to }),
  }

  flooded(design).filter(point => point.y == 0.1).map(point => point.x).max()
}

test "walls hold where they meet or cross, and not where they stop a peg short" {
  expect reach_past([]) == 3.9
  expect reach_past([(peg(0, 0), peg(0, 8))]) == -0.1
  expect reach_past([(peg(0, 0), peg(0, 7))]) == 3.9
  expect reach_past([(peg(0, 0), peg(0, 4)), (peg(0, 4), peg(5, 8))]) == -0.1
  expect reach_past([(peg(0, 0), peg(0, 4)), (peg(1, 4), peg(5, 8))]) == 3.9
  expect reach_past([(peg(0, 0), peg(0, 2)), (peg(-3, 2), peg(8, 7))]) == 3.9
  expect reach_past([(peg(0, 0), peg(0, 6)), (peg(-3, 2), peg(8, 7))]) == -0.1
  expect reach_past([(peg(-8, 0), peg(8, 8))]) is none
}

test "a point is in the cell whose middle is nearest, on the chart or beyond it" {
  for column in -400..600 {
    cell = Cell { column, row: column / 2 }
    middle = vec2(F32(middle_of(cell).x), F32(middle_of(cell).y))
    expect (center_of(cell) - middle).length() < 0.001
    expect cell_at(middle - 0.049) == cell and cell_at(middle + 0.049) == cell
  }
}

test "the field pushes water away from both faces of a plate" {
  pushing = field_of(box())
  (outer, inner) = (pushing.at(vec2(4.33, 2)), pushing.at(vec2(3.67, 2)))
  expect (outer.gap - 0.22).abs() < 0.001 and (inner.gap - 0.22).abs() < 0.001
  expect outer.normal.x > 0.99 and inner.normal.x < -0.99
}
