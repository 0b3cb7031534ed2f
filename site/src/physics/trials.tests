import ../rules/trial { Trial }
import ./launch { Launch }

pub fn run_trial(edit launch: Launch, marked_tilt: Size) -> Trial {
  var trial = Trial(marked_tilt)
  launch.knock_away_blocks()
  while trial.verdict is none { trial.record(launch.step()) }
  trial
}
