import ./sample_charts { box_chart, cell }

test "water stops at the shell, even if it's fast enough to jump the whole ship" {
  expect box_chart(:steel).walk(cell(-40, 15), cell(400, 15)) == cell(9, 15)
}

test "water falls through an opening, but not through the deck beside it" {
  chart = box_chart(:opening)
  expect chart.walk(cell(15, 35), cell(15, 20)) == cell(15, 20)
  expect chart.walk(cell(16, 35), cell(16, 20)) == cell(16, 31)
}

test "water can leave the way it came" {
  expect box_chart(:opening).walk(cell(15, 20), cell(15, 35)) == cell(15, 35)
}

test "an inner wall holds water back" {
  expect box_chart(:opening).walk(cell(12, 15), cell(28, 15)) == cell(19, 15)
}

test "a flaw in the charted shell isn't an opening" {
  expect box_chart(:hold).walk(cell(15, 35), cell(15, 20)) == cell(15, 31)
}
