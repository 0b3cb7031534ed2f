const upright = Reading { roll: 0, situation: :clear }

// Runs a trial, with the tilt marked at 40 degrees, until it has a verdict.
fn trial_of(reading_at: fn(Int) -> Reading) -> Trial {
  var trial = Trial(400)
  while trial.verdict is none { trial.record(reading_at(trial.readings.size)) }
  trial
}

fn with_one(odd: Reading) -> Trial {
  trial_of(k => if k == 300 { odd } else { upright })
}

test "she may roll right up to the mark on either side, but not past it for an instant" {
  expect with_one(Reading { ..upright, roll: 400 }).verdict == :success
  expect with_one(Reading { ..upright, roll: -400 }).verdict == :success
  expect with_one(Reading { ..upright, roll: 401 }).verdict == :rolled_too_far
  expect with_one(Reading { ..upright, roll: -401 }).verdict == :rolled_too_far
}

test "a ship that rolls right round during her trial fails, though she's upright at every reading" {
  roll: i16 = each(3600, -3600)
  expect trial_of(k => if k < 300 { upright } else { Reading { ..upright, roll } }).verdict
    == :rolled_too_far
}

test "a ship that doesn't float clear fails, however upright she is" {
  expect trial_of(_ => Reading { roll: 0, situation: :on_slip }).verdict == :stuck
  expect trial_of(_ => Reading { roll: 0, situation: :aground }).verdict == :aground
  expect trial_of(_ => Reading { roll: 0, situation: :sunk }).verdict == :sunk
}

test "a late bump puts the verdict off until she has been clear for a while" {
  trial = trial_of(k => if k == shortest - 1 {
    Reading { roll: 0, situation: :aground }
  } else {
    upright
  })

  expect (trial.verdict, trial.readings.size) == (some(:success), shortest + steady_spell)
}

test "a ship that never stops bumping is aground" {
  trial =
    trial_of(k => if k % 100 == 0 { Reading { roll: 0, situation: :aground } } else { upright })
  expect (trial.verdict, trial.readings.size) == (some(:aground), longest)
}

test "water aboard is allowed once it has stopped coming in" {
  expect trial_of(k => Reading { ..upright, aboard: min(k, 200) }).verdict == :success
  expect trial_of(k => Reading { ..upright, aboard: k / 10 }).verdict == :leaking
}

// She's upright, and this is the verdict with the number of readings that it took.
fn outcome(situation: Situation, aboard_at: fn(Int) -> Size) -> (Verdict?, Int) {
  trial = trial_of(k => Reading { roll: 0, situation, aboard: aboard_at(k) })
  (trial.verdict, trial.readings.size)
}

test "a dry ship is passed at 18 seconds" {
  expect outcome(:clear, _ => 0) == (some(:success), 18 * 60)
}

test "three specks at 12 seconds are drips, but four put the verdict off for ten seconds" {
  expect outcome(:clear, k => if k < 12 * 60 { 0 } else { 3 }) == (some(:success), 18 * 60)
  expect outcome(:clear, k => if k < 12 * 60 { 0 } else { 4 }) == (some(:success), 22 * 60 + 1)
}

test "new water counts even if it's gone again the next moment" {
  expect outcome(:clear, k => if k == 12 * 60 { 4 } else { 0 }) == (some(:success), 22 * 60 + 1)
}

test "water that sloshes out and back in is no leak" {
  expect outcome(:clear, k => if k == 300 or k > 17 * 60 { 80 } else { 20 })
    == (some(:success), 18 * 60)
}

test "her last new water has to be ten seconds old at 45 seconds" {
  expect outcome(:clear, k => min(k, 35 * 60 - 1) * 4) == (some(:success), 45 * 60)
  expect outcome(:clear, k => min(k, 35 * 60) * 4) == (some(:leaking), 45 * 60)
}

test "a ship that isn't afloat is failed three seconds after she stops filling" {
  (situation, verdict) =
    each((Situation.on_slip, Verdict.stuck), (:aground, :aground), (:sunk, :sunk))
  expect outcome(situation, k => min(k, 20 * 60) * 4) == (some(verdict), 23 * 60)
}

test "a leak that never stops is never passed, though it comes in spurts" {
  seconds_apart = each(1..=10)
  delay = each(0, 1, 59, 200, 599)
  trial = trial_of(k => Reading { ..upright, aboard: (k + delay) / (seconds_apart * 60) * 4 })
  expect (trial.verdict, trial.readings.size) == (some(:leaking), 45 * 60)
}

test "the wet mark stays where the wave reached" {
  expect with_one(Reading { ..upright, run_up: 170 }).wet_mark == 170
}

test "the most that she had aboard counts though it sloshes out, and is fixed at the verdict" {
  var trial = with_one(Reading { ..upright, aboard: 7 })
  trial.record(Reading { ..upright, aboard: 90 })
  expect trial.most_aboard == 7
}
