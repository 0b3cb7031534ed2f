import random
import ../design/design { Peg, Wall, is_hull, peg }
import ../design/orders { Order }
import ../design/samples { any_design, box }
import ./survey { Point, Survey }

test "the chart has each part of a design where it was drawn" {
  wall = Wall { from: peg(-4, 0), to: peg(-4, 12) }
  charted = chart_of(Design { ..box(), openings: [peg(2, 8)], walls: [wall] })
  expect charted.at(cell_at(vec2(0, 2))) == :hold
  expect charted.at(cell_at(vec2(3.9, 0.1))) == :hold
  expect charted.at(cell_at(vec2(4, 2))) == :steel
  expect charted.at(cell_at(vec2(4.1, 2))) == :outside
  expect charted.at(cell_at(vec2(1, 4))) == :opening
  expect charted.at(cell_at(vec2(-1, 4))) == :steel
  expect charted.at(cell_at(vec2(-2, 2))) == :steel
  expect charted.at(cell_at(vec2(-2, 5))) == :outside
}

test "plates at any angle leave no cell of the hold beside the outside" (a: Peg, b: Peg, c: Peg) {
  if not is_hull([a, b, c]) { return }
  charted = chart_of(Design { outline: [a, b, c] })
  expect charted.cells.has(:hold)
  for k, found in charted.cells {
    if found != :hold { continue }
    expect [k - 1, k + 1, k - columns, k + columns].all(next => charted.cells[next] != :outside)
  }
}

fn every_cell() -> List<Cell> {
  List.filled_by(columns * rows, k => Cell { column: k % columns, row: k / columns })
}

fn middle_of(cell: Cell) -> Point {
  Point { x: F64(cell.column - 75) / 10.0, y: F64(cell.row - 15) / 10.0 }
}

fn expect_charted_as_drawn(design: Design) {
  (charted, drawn) = (chart_of(design), Survey(design))
  expect every_cell().first_where(cell => not drawn.allows(middle_of(cell), charted.at(cell)))
    is none
}

test "every cell of each first draft's chart is what the drawing has there" {
  expect_charted_as_drawn(each(Order.all).first_draft())
}

test "every cell of a chart is what the drawing has there, whatever is drawn" (seed: u32) {
  var rng = random.new(seed)
  expect_charted_as_drawn(any_design(edit rng))
}

test "a point is in the cell whose middle is nearest, on the chart or beyond it" {
  for column in -400..600 {
    cell = Cell { column, row: column / 2 }
    middle = vec2(F32(middle_of(cell).x), F32(middle_of(cell).y))
    expect (center_of(cell) - middle).length() < 0.001
    expect cell_at(middle - 0.049) == cell and cell_at(middle + 0.049) == cell
  }
}

test "the field pushes water away from both faces of a plate" {
  pushing = field_of(box())
  (outer, inner) = (pushing.at(vec2(4.33, 2)), pushing.at(vec2(3.67, 2)))
  expect (outer.gap - 0.22).abs() < 0.001 and (inner.gap - 0.22).abs() < 0.001
  expect outer.normal.x > 0.99 and inner.normal.x < -0.99
}
