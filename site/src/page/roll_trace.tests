test "a roll toward the river goes up the graph, and time runs across it" {
  readings = List.filled_by(13, k => Reading { roll: i16(300 - 50 * k), situation: :clear })
  expect points_of(readings, 24, 600) == "0.0,26.0 100.0,50.0 200.0,74.0 "
}

test "the scale has a tick at every fifth second, however long the trial runs" {
  expect ticks_of(20 * 60) == [(0, 0.0), (5, 0.25), (10, 0.5), (15, 0.75), (20, 1.0)]
  expect ticks_of(45 * 60 - 1).last()?.0 == 40
}
