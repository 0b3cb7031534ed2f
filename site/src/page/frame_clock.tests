// The steps that each of 120 frames takes, if every other one comes a millisecond early.
fn steps_at(frames_a_second: F64, is_slow: Bool = false) -> List<Size> {
  var clock = FrameClock(0.0), steps = List<Size>()
  for k in 1..=120 {
    steps.push(clock.tick(F64(k) * 1000.0 / frames_a_second - F64(k % 2), is_slow).steps)
  }

  steps
}

test "the steps come evenly, though the frames don't" {
  expect steps_at(60.0) == List.filled(120, Size(1))
  expect steps_at(120.0) == List.filled_by(120, k => Size(k % 2))
}

test "the world takes 60 steps a second, or 15 in slow motion" {
  expect steps_at(30.0).sum() == 4 * 60
  expect steps_at(30.0, is_slow: true).sum() == 4 * 15
}

test "a tab that was hidden for a minute goes on from where it was" {
  var clock = FrameClock(0.0)
  expect clock.tick(60_000.0, false).steps == 3
}
