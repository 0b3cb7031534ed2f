import ../design/samples { plain_hull, row_of }
import ../physics/trials { launched }
import ../rules/trial { Reading }

fn judged(situation: Situation) -> Trial {
  var trial = Trial(400)
  while trial.verdict is none { trial.record(Reading { roll: 0, situation }) }
  trial
}

// She stays in one situation and one roll for this many readings, after so many whole turns.
data Stretch { situation: Situation, roll: Roll, turns: Turns, length: u8 }
type Roll = i32 where -500 <= it <= 500
type Turns = i32 where -100 <= it <= 100

test "a passed ship has her good report just while she's steadily sound" (
  stretches: List<Stretch>,
) {
  var trial = judged(:clear), sound_for = 3 * 60
  for stretch in stretches {
    is_sound = stretch.situation == :clear and -400 <= stretch.roll <= 400
    for _ in 0..stretch.length {
      trial.record(Reading {
        roll: stretch.roll + stretch.turns * 3600,
        situation: stretch.situation,
      })

      sound_for = if is_sound { sound_for + 1 } else { 0 }
      if stretch.situation == :sunk {
        expect words_for(trial) == "She was passed, but has since sunk."
      }

      expect words_for(trial).starts_with("A good launch!") == (sound_for >= 3 * 60)
      expect trial.verdict == :success
    }
  }
}

test "a passed ship that comes up again floats clear after three clear seconds on end" {
  var trial = judged(:clear)
  trial.record(Reading { roll: 0, situation: :sunk })
  for k in 0..100 + 3 * 60 {
    expect words_for(trial) == "She was passed, but has since sunk."
    trial.record(Reading { roll: 0, situation: if k == 99 { :aground } else { :clear } })
  }

  expect words_for(trial).starts_with("A good launch!")
}

test "a ship that failed and then goes under isn't said to have been passed" {
  var trial = judged(:aground)
  trial.record(Reading { roll: 0, situation: :sunk })
  expect words_for(trial).starts_with("She's aground.")
}

test "a yacht that's passed and then turns over isn't said to have stayed within her mark" {
  set_time_limit(12m)
  raft = plain_hull(6, 6, 1.5, weights: row_of(-1.5, 1.5))
  var yacht = launched(:yacht, raft)
  edit trial = yacht.trial
  expect trial.verdict == :success
  for _ in trial.readings.size..60 * 60 { trial.record(yacht.launch.step()) }

  reading = yacht.launch.step()
  expect reading.tilt() > 1500 and reading.situation == :clear

  // She went under as she turned.
  expect words_for(trial) == "She was passed, but has since sunk."
}

test "a ship that's passed and then grounds or rolls past her mark is told which" {
  var trial = judged(:clear)
  trial.record(Reading { roll: 400, situation: :aground })
  expect words_for(trial) == "She was passed, but has since run aground."
  trial.record(Reading { roll: -401, situation: :clear })
  expect words_for(trial) == "She was passed, but has since rolled too far."
}

test "a ship that bobs under and up to the end, and never touches, isn't told that she's aground" {
  var trial = Trial(400)
  while trial.verdict is none {
    situation: Situation = if trial.readings.size % 120 < 30 { :sunk } else { :clear }
    trial.record(Reading { roll: 0, situation })
  }

  expect words_for(trial) == "She never stayed afloat for long. Try higher sides, or less weight."
}
