// Real launches, without the page.
import ../design/design { Design }
import ../design/orders { Order }
import ../rules/trial { Trial }
import ./launch { Launch }

pub fn run_trial(edit launch: Launch, marked_tilt: Size) -> Trial {
  var trial = Trial(marked_tilt)
  launch.knock_away_blocks()
  while trial.verdict is none { trial.record(launch.step()) }
  trial
}

pub fn on_blocks(order: Order, design: Design) -> Launch { Launch(design, order.mass_of(design)) }

// `launch` is as it was at her verdict, and can be stepped on from there.
pub unique data Launched { launch: Launch, trial: Trial }

// Launches a ship that meets her owner's terms, and judges her by her order's mark.
pub fn launched(order: Order, design: Design) -> Launched {
  expect order.complaint(design) is none
  var launch = on_blocks(order, design)
  trial = run_trial(edit launch, order.marked_tilt)
  Launched { launch, trial }
}
