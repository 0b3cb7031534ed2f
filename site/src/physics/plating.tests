import ../design/design { Peg, Wall, is_hull, peg }
import ../design/samples { box }

test "the chart has each part of a design where it was drawn" {
  wall = Wall { from: peg(-4, 0), to: peg(-4, 12) }
  charted = chart_of(Design { ..box(), openings: [peg(2, 8)], walls: [wall] })
  expect charted.at(cell_at(vec2(0, 2))) == :hold
  expect charted.at(cell_at(vec2(3.9, 0.1))) == :hold
  expect charted.at(cell_at(vec2(4, 2))) == :steel
  expect charted.at(cell_at(vec2(4.1, 2))) == :outside
  expect charted.at(cell_at(vec2(1, 4))) == :opening
  expect charted.at(cell_at(vec2(-1, 4))) == :steel
  expect charted.at(cell_at(vec2(-2, 2))) == :steel
  expect charted.at(cell_at(vec2(-2, 5))) == :outside
}

test "plates at any angle leave no cell of the hold beside the outside" (a: Peg, b: Peg, c: Peg) {
  if not is_hull([a, b, c]) { return }
  charted = chart_of(Design { outline: [a, b, c] })
  expect charted.cells.has(:hold)
  for k, found in charted.cells {
    if found != :hold { continue }
    expect [k - 1, k + 1, k - columns, k + columns].all(next => charted.cells[next] != :outside)
  }
}

test "the field pushes water away from both faces of a plate" {
  pushing = field_of(box())
  (outer, inner) = (pushing.at(vec2(4.33, 2)), pushing.at(vec2(3.67, 2)))
  expect (outer.gap - 0.22).abs() < 0.001 and (inner.gap - 0.22).abs() < 0.001
  expect outer.normal.x > 0.99 and inner.normal.x < -0.99
}
