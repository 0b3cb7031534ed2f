test "the crowd takes fright at a wave on its own bank, and calms down afterward" {
  calm = List.filled(33, Swell { height: 0 })
  wave = Swell { height: 3, velocity: vec2(2, 2) }
  var crowd = Crowd {}
  crowd.watch([wave] + calm, 0.5)
  expect crowd.alarm == 0
  crowd.watch(calm + [wave], 0.5)
  expect crowd.alarm == 1
  crowd.watch(calm, 4)
  expect crowd.alarm == 0
}
