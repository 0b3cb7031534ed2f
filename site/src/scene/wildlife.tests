test "a duck rises with the river, flies from the ship, and comes down when she has gone" {
  raised = List.filled(33, Swell { height: 1 })
  var duck = ducks()[0]
  for (ship_x, is_afloat) in [(F32(10), true), (F32(20), false), (F32(10), true)] {
    for _ in 0..400 { duck.ride(raised, vec2(ship_x, 0), 0.02) }
    expect duck.is_afloat == is_afloat
    expect if is_afloat { (duck.at.y - 1.22).abs() < 0.01 } else { duck.at.y > 8 }
  }
}
