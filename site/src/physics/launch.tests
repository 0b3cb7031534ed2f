import shading { vec2 }
import ../design/design { Wall, peg }
import ../design/samples { box }
import ./trials { run_trial }
import ./weighing { Load }

fn launch_of(design: Design, top_weight: F32 = 2) -> Launch {
  Launch(design, weighing.mass_of(design, Load { at: vec2(0, 2), mass: top_weight }))
}

fn ballasted(rows: Int) -> Design {
  Design { ..box(), weights: List.filled_by(13 * rows, k => peg(k % 13 - 6, k / 13 + 1)) }
}

// This goes by where the specks really are, and not by the ledger. Those that are within half a
// cell of the outline are still in an opening, and not yet aboard.
fn specks_in(launch: Launch, left: F32, right: F32) -> Int {
  launch.water.specks.count(speck => {
    at = launch.ship.body.pose.to_local(speck.at)
    left + 0.05 <= at.x < right - 0.05 and 0.05 <= at.y < 3.95
  })
}

test "she stays put until the blocks are knocked away" {
  var launch = launch_of(box())
  for _ in 0..20 { expect launch.step().berth == :on_slip }
  expect launch.ship.body.pose == ship.berth
}

test "a sealed box rolls toward the river, raises a wave, stays dry and floats as Archimedes says" {
  set_time_limit(12m)
  var launch = launch_of(ballasted(1))
  trial = run_trial(edit launch, 600)
  expect trial.verdict == :success
  expect trial.readings.any(seen => seen.roll > 200) and trial.wet_mark > 150
  expect specks_in(launch, -4, 4) == 0

  var draft: F32 = 0
  for _ in 0..600 {
    _ = launch.step()
    draft += (gauges.river_level(launch.water.specks) - launch.ship.body.pose.origin.y) / 600
  }

  expect (draft - launch.ship.body.mass.total / 8).abs() < 0.3
}

test "a holed and heavy ship fills and sinks, and the tally agrees with where the specks are" {
  set_time_limit(12m)
  var launch = launch_of(Design { ..ballasted(2), openings: [peg(-4, 0), peg(4, 0), peg(8, 3)] })
  expect run_trial(edit launch, 1800).verdict == :sunk
  tally = launch.ledger.tally()
  expect tally.aboard > 500 and tally.aboard == specks_in(launch, -4, 4)
  expect tally.ashore == launch.water.specks.count(speck => not (0 <= speck.at.x <= 33))
  expect launch.water.specks.all(speck => land.distance(speck.at) > 0)
}

test "a wall keeps a leak to its own side" {
  set_time_limit(12m)
  wall = Wall { from: peg(4, 0), to: peg(4, 8) }
  var launch = launch_of(Design { ..ballasted(1), openings: [peg(6, 0)], walls: [wall] })
  expect run_trial(edit launch, 1800).verdict == :success
  expect specks_in(launch, 2, 4) > 50 and specks_in(launch, -4, 2) == 0
}

test "a top-heavy ship capsizes" {
  set_time_limit(12m)
  var launch = launch_of(box(), top_weight: 12)
  trial = run_trial(edit launch, 600)
  expect trial.verdict == :rolled_too_far and trial.worst_tilt > 900
}

test "a speck that's forced through the shell is put back outside" {
  var launch = launch_of(box())
  launch.water.put_back(0, ship.berth.to_world(vec2(0, 2)), vec2(0, 0))
  expect launch.step().aboard == 0
  expect specks_in(launch, -4, 4) == 0
}

test "a ship that stands on the bed is aground, though her hull shows above the water" {
  set_time_limit(12m)
  outline = [peg(-12, 0), peg(12, 0), peg(12, 14), peg(-12, 14)]
  weights = List.filled_by(23 * 13, k => peg(k % 23 - 11, k / 23 + 1))
  var launch = launch_of(Design { outline, weights })
  expect run_trial(edit launch, 3600).verdict == :aground
}

test "a hull that's drawn behind its cradle topples backward, and never leaves the slip" {
  set_time_limit(12m)
  var launch = launch_of(Design { outline: [peg(-8, 8), peg(-12, 8), peg(-12, 14), peg(-8, 14)] })
  expect run_trial(edit launch, 3600).verdict == :stuck
}
