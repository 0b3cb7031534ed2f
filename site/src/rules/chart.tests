import ./sample_charts { box_chart, cell }

test "water stops at the shell, even if it's fast enough to jump the whole ship" {
  expect box_chart(:steel).walk(cell(-40, 15), cell(400, 15)) == cell(9, 15)
}

test "water falls through an opening, but not through the deck beside it" {
  chart = box_chart(:opening)
  expect chart.walk(cell(15, 35), cell(15, 20)) == cell(15, 20)
  expect chart.walk(cell(16, 35), cell(16, 20)) == cell(16, 31)
}

test "water can leave the way it came" {
  expect box_chart(:opening).walk(cell(15, 20), cell(15, 35)) == cell(15, 35)
}

test "an inner wall holds water back" {
  expect box_chart(:opening).walk(cell(12, 15), cell(28, 15)) == cell(19, 15)
}

test "a flaw in the charted shell isn't an opening" {
  expect box_chart(:hold).walk(cell(15, 35), cell(15, 20)) == cell(15, 31)
}

test "water that's headed for the deck beside an opening doesn't go round by the opening" {
  expect box_chart(:opening).walk(cell(11, 31), cell(16, 29)) == cell(12, 31)
}

test "water that comes through an opening at a slant gets in" {
  expect box_chart(:opening).walk(cell(14, 33), cell(16, 27)) == cell(16, 27)
}

// How near a move from the origin comes to the middle of a cell, in cells. It's measured along the
// rows or the columns, whichever is further, so the cell's own edge is at a half.
fn nearest_approach(goal: (Int, Int), target: (Int, Int)) -> F64 {
  gaps = List.filled_by(201, k => {
    (x, y) = (F64(goal.0 * k) / 200.0, F64(goal.1 * k) / 200.0)
    max((x - F64(target.0)).abs(), (y - F64(target.1)).abs())
  })

  gaps.min() else panic("there are 201")
}

test "one cell of steel stops just the moves that a ruler puts through it, in every direction" {
  nearby = List.filled_by(9 * 9, k => (k % 9 - 4, k / 9 - 4))
  for block in nearby.filter(offset => offset != (0, 0)) {
    var charted = Chart { cells: List.filled(columns * rows, Material.outside) }
    charted.cells[(50 + block.1) * columns + 50 + block.0] = :steel
    for move in nearby {
      goal = cell(50 + move.0, 50 + move.1)
      gap = nearest_approach(move, block)
      if gap < 0.49 { expect charted.walk(cell(50, 50), goal) != goal }
      if gap > 0.51 { expect charted.walk(cell(50, 50), goal) == goal }
    }
  }
}
