import ../design/design { Design, peg, symmetric }
import ../design/orders { Order }
import ../physics/launch { Launch }
import ../physics/trials { run_trial }
import ../rules/trial { Reading }

fn judged(berth: Berth) -> Trial {
  var trial = Trial(400)
  while trial.verdict is none { trial.record(Reading { roll: 0, berth }) }
  trial
}

// Each stretch is a berth, and the number of readings that she stays in it.
test "a passed ship is said to have sunk whenever she's under" (stretches: List<(Berth, u8)>) {
  var trial = judged(:clear), has_been_under = false
  for (berth, length) in stretches {
    for _ in 0..length {
      trial.record(Reading { roll: 0, berth })
      has_been_under = has_been_under or berth == :sunk
      if berth == :sunk {
        expect words_for(trial) == "She was passed, but has since sunk."
      }

      if not has_been_under { expect words_for(trial).starts_with("A good launch!") }
      expect trial.verdict == :success
    }
  }
}

test "a passed ship that comes up again floats clear after three clear seconds on end" {
  var trial = judged(:clear)
  trial.record(Reading { roll: 0, berth: :sunk })
  for k in 0..100 + 3 * 60 {
    expect words_for(trial) == "She was passed, but has since sunk."
    trial.record(Reading { roll: 0, berth: if k == 99 { :aground } else { :clear } })
  }

  expect words_for(trial).starts_with("A good launch!")
}

test "a ship that failed and then goes under isn't said to have been passed" {
  var trial = judged(:aground)
  trial.record(Reading { roll: 0, berth: :sunk })
  expect words_for(trial).starts_with("She's aground.")
}

test "a yacht that's passed and then turns over isn't said to have stayed within her mark" {
  set_time_limit(12m)
  raft = Design {
    outline: symmetric([peg(6, 0), peg(6, 3)]),
    weights: [0, -1, 1, -2, 2, -3, 3].map(column => peg(column, 1)),
  }

  var launch = Launch(raft, Order.yacht.mass_of(raft))
  var trial = run_trial(edit launch, 600)
  expect trial.verdict == :success
  for _ in trial.readings.size..60 * 60 { trial.record(launch.step()) }

  reading = launch.step()
  expect reading.tilt() > 1500 and reading.berth == :clear
  expect not words_for(trial).starts_with("A good launch!")
}

test "a ship that's passed and then grounds isn't said to float clear" {
  var trial = judged(:clear)
  trial.record(Reading { roll: 0, berth: :aground })
  expect not words_for(trial).starts_with("A good launch!")
}
