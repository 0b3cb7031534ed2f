test "a roll toward the river goes up the graph, and time runs across it" {
  readings = List.filled_by(13, k => Reading { roll: i16(300 - 50 * k), berth: :clear })
  expect points_of(readings, 24, 600) == "0.0,26.0 100.0,50.0 200.0,74.0 "
}
