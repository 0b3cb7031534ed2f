import random
import shading { vec2 }
import ../design/changes { add_opening, add_weight }
import ../design/orders { Order }
import ../design/outlines { symmetric }
import ../design/pegs { peg }
import ../design/samples {
  any_design, any_peg, box, every_way_round, repegged, retraced, rewalled, stroke,
}
import ../design/tools { Tool }
import ../design/walls { Wall }
import ../rules/trial { Trial }
import ./body { Pose }
import ./survey { Point, Survey, line_between }
import ./trials { launched, on_blocks, run_trial }
import ./weighing { Load }

fn launch_of(design: Design, top_weight: F32 = 2) -> Launch {
  Launch(design, weighing.mass_of(design, Load { at: vec2(0, 2), mass: top_weight }))
}

fn ballasted(rows: Int) -> Design {
  Design { ..box(), weights: List.filled_by(13 * rows, k => peg(k % 13 - 6, k / 13 + 1)) }
}

// This goes by where the specks really are, and not by the ledger. Those that are within half a
// cell of the outline are still in an opening, and not yet aboard.
fn specks_in(launch: Launch, left: F32, right: F32) -> Int {
  launch.water.specks.count(speck => {
    at = launch.ship.body.pose.to_local(speck.at)
    left + 0.05 <= at.x < right - 0.05 and 0.05 <= at.y < 3.95
  })
}

// Where each speck really is on the drawing.
fn points_on_drawing(launch: Launch) -> List<Point> {
  (origin, angle) = (launch.ship.body.pose.origin, F64(launch.ship.body.angle))
  (cos, sin) = (angle.cos(), angle.sin())
  launch.water.specks.map(speck => {
    (x, y) = (F64(speck.at.x - origin.x), F64(speck.at.y - origin.y))
    Point { x: x * cos + y * sin, y: y * cos - x * sin }
  })
}

// Counts the specks by where they really are. The ledger is only asked about those too near to
// call.
fn expect_true_tally(launch: Launch, drawn: Survey) {
  var counted = Tally {}
  for id, point in points_on_drawing(launch) {
    booked = launch.ledger.place_of(launch.ledger.spots[id])
    if drawn.has_aboard(point) else (booked == :aboard) {
      counted.aboard += 1
    } else if 0 <= launch.water.specks[id].at.x <= 33 {
      counted.basin += 1
    } else {
      counted.ashore += 1
    }
  }

  expect launch.snapshot(0).tally == counted
}

test "the tally is true of any ship at any angle, however the water is flung at her" (seed: u32) {
  var rng = random.new(seed)
  design = any_design(edit rng)
  var launch = launch_of(design)
  for _ in 0..4 {
    // She lies across the quay, or across the crest of the far bank, or in midstream.
    origin = vec2([F32(0), 33, 12][rng.below(3)], 2)
    launch.ship.body.angle = F32(rng.float() * 12.0 - 6.0)
    launch.ship.body.pose = Pose { origin, turn: shading.direction(launch.ship.body.angle) }
    for id in 0..speck_count {
      at = origin + vec2(F32(rng.float()), F32(rng.float())) * 20 - 10
      launch.water.put_back(id, at, vec2(0, 0))
    }

    launch.post_to_ledger()
    expect_true_tally(launch, Survey(design))
  }
}

test "a speck that's put back is counted where it's put, and not where it was going" {
  var launch = launch_of(box())
  launch.ship.body.pose = Pose { origin: vec2(0, 2) }

  // It comes from the river, and would cross the whole ship to reach the yard.
  for at in [vec2(5, -5), vec2(5, 4), vec2(-5, 4)] {
    launch.water.put_back(0, at, vec2(0, 0))
    launch.post_to_ledger()
  }

  expect launch.water.specks[0].at.x > 4
    and launch.ledger.place_of(launch.ledger.spots[0]) == :basin
}

// A launch magnifies the least difference, so the two ships have to agree in every digit.
fn are_alike(first: Launch, second: Launch) -> Bool {
  first.ship == second.ship and first.plates == second.plates and first.ledger == second.ledger
}

// Ships that are alike on the blocks have one launch, so only the first and the last are sent down.
fn one_trial_of(order: Order, drawings: [Design]) -> Trial {
  ships = drawings.map(drawn => on_blocks(order, drawn))
  expect ships.count(other => not are_alike(other, ships[0])) == 0
  (first, last) = (launched(order, drawings[0]), launched(order, drawings[drawings.size - 1]))
  expect last.trial == first.trial and last.launch.snapshot(0) == first.launch.snapshot(0)
  first.trial
}

test "a barge has one launch, wherever her outline begins, and with corners on her sides" {
  set_time_limit(12m)
  (square, dragged_square) =
    (symmetric([peg(10, 0), peg(10, 6)]), symmetric([peg(10, 0), peg(10, 1), peg(10, 6)]))
  barges = (every_way_round(square) + every_way_round(dragged_square)).map(outline => Design {
    outline,
    openings: symmetric([peg(3, 6), peg(5, 6), peg(7, 6)]),
    weights: [peg(0, 1)],
  })

  expect barges.size == 20
  expect one_trial_of(:coaler, barges).verdict == :sunk
}

test "the tug has one launch, wherever her outline begins, and with a corner put back on her deck" {
  set_time_limit(12m)
  tug = Order.tug.first_design()
  var tugs = every_way_round(tug.outline).map(outline => Design { ..tug, outline })
  expect tugs.size == 16
  for height in [F32(5), 6, 7] {
    peaked = Tool.reshape.applied(tug, stroke([(0, 4.5), (0, height)]), true)
    flattened = Tool.reshape.applied(peaked, stroke([(0, height), (0, 4.5)]), true)
    expect peaked.hull().area() > tug.hull().area() and flattened.outline.has(peg(0, 9))
    tugs.push(flattened)
  }

  expect one_trial_of(:tug, tugs).verdict == :success
}

test "she's the same ship in whatever order she was fitted out" (seed: u32) {
  var rng = random.new(seed)
  var design = any_design(edit rng)
  for _ in 0..30 { add_weight(edit design, any_peg(edit rng)) }
  var refitted = copy design
  rng.shuffle(edit refitted.openings)
  rng.shuffle(edit refitted.weights)
  rng.shuffle(edit refitted.walls)
  for edit wall in refitted.walls {
    if rng.chance(0.5) { wall = Wall { from: wall.to, to: wall.from } }
  }

  expect are_alike(launch_of(design), launch_of(refitted))
}

test "she's the same ship however her outline was traced" (seed: u32) {
  var rng = random.new(seed)
  design = any_design(edit rng)
  redrawn = Design { ..design, outline: retraced(edit rng, design.outline) }
  expect are_alike(launch_of(design), launch_of(redrawn))
}

test "she's the same ship whichever pegs gave her the same walls and openings" (seed: u32) {
  var rng = random.new(seed)
  var design = any_design(edit rng)
  for _ in 0..10 { add_opening(edit design, any_peg(edit rng).at()) }
  var redrawn = Design { ..design, walls: rewalled(edit rng, design) }
  for edit opening in redrawn.openings { opening = repegged(edit rng, design.hull(), opening) }
  expect are_alike(launch_of(design), launch_of(redrawn))
}

test "a wall across her is the same in halves, drawn past her sides, or mirrored onto itself" {
  plain = Tool.wall.applied(box(), stroke([(-4, 2), (4, 2)]), false)
  drag = each(stroke([(0, 2), (4, 2)]), stroke([(-5.5, 2), (5.5, 2)]), stroke([(-4, 2), (5, 2)]))
  expect are_alike(launch_of(Tool.wall.applied(box(), drag, true)), launch_of(plain))
}

test "she stays put until the blocks are knocked away" {
  var launch = launch_of(box())
  for _ in 0..20 { expect launch.step().situation == :on_slip }
  expect launch.ship.body.pose == ship.berth
}

test "a sealed box rolls toward the river, raises a wave, stays dry and floats as Archimedes says" {
  set_time_limit(12m)
  var launch = launch_of(ballasted(1))
  trial = run_trial(edit launch, 600)
  expect trial.verdict == :success
  expect trial.readings.any(seen => seen.roll > 200) and trial.wet_mark > 150
  expect specks_in(launch, -4, 4) == 0

  var draft: F32 = 0
  for _ in 0..600 {
    _ = launch.step()
    draft += (gauges.river_level(launch.water.specks) - launch.ship.body.pose.origin.y) / 600
  }

  expect (draft - launch.ship.body.mass.total / 8).abs() < 0.3
}

test "a holed and heavy ship fills and sinks, and the tally agrees with where the specks are" {
  set_time_limit(12m)
  var launch = launch_of(Design { ..ballasted(2), openings: [peg(-4, 0), peg(4, 0), peg(8, 3)] })
  expect run_trial(edit launch, 1800).verdict == :sunk
  tally = launch.ledger.tally()
  expect tally.aboard > 500 and tally.aboard == specks_in(launch, -4, 4)
  expect tally.ashore == launch.water.specks.count(speck => not (0 <= speck.at.x <= 33))
  expect launch.water.specks.all(speck => land.distance(speck.at) > 0)
}

test "a wall keeps a leak to its own side" {
  set_time_limit(12m)
  wall = Wall { from: peg(4, 0), to: peg(4, 8) }
  var launch = launch_of(Design { ..ballasted(1), openings: [peg(6, 0)], walls: [wall] })
  expect run_trial(edit launch, 1800).verdict == :success
  expect specks_in(launch, 2, 4) > 50 and specks_in(launch, -4, 2) == 0
}

type Partition = slanted | level | corner_to_corner | in_twin_hull

// Each of these ships has her openings to the right of her first wall, as it was drawn.
fn partitioned(partition: Partition) -> Design {
  (wall, openings) = match partition {
    :slanted => (Wall { from: peg(2, 0), to: peg(7, 8) }, [peg(6, 0), peg(8, 3)])
    :level => (Wall { from: peg(-10, 3), to: peg(10, 3) }, [peg(-5, 0), peg(5, 0)])
    :corner_to_corner => (Wall { from: peg(-8, 0), to: peg(8, 8) }, [peg(0, 0), peg(8, 4)])
    :in_twin_hull => (Wall { from: peg(4, 4), to: peg(3, 8) }, [peg(7, 0), peg(10, 3)])
  }

  hull = if partition == :in_twin_hull { Order.yacht.first_design() } else { ballasted(1) }
  Design { ..hull, walls: [wall], openings }
}

// The dial and the trace show the roll, so it has to be the angle that she's drawn at.
fn expect_true_reading(launch: Launch, reading: Reading, design: Design) {
  pose = launch.ship.body.pose
  mast = shading.direction((90 - F32(reading.roll) / 10) * F32(pi) / 180)
  expect (pose.to_world(vec2(0, 1)) - pose.origin - mast).length() < 0.001
  expect reading.aboard == launch.snapshot(0).tally.aboard
  if reading.situation == :clear {
    corners = design.outline.map(corner => pose.to_world(corner.at()))
    expect corners.all(corner => land.distance(corner) > 0)
    expect corners.any(corner => corner.y > 0) and pose.origin.x > 0
  }
}

test "her roll is read truly, however many turns she has made" {
  var launch = launch_of(box())
  launch.ship.body.angle = F32(each(1, -1, 9, -9, 100)) * 2 * F32(pi) + 0.3
  launch.ship.body.advance(0)
  reading = launch.step()
  expect_true_reading(launch, reading, box())
}

test "at every step of a launch, the far side of a wall is dry, and the tally and reading are true" {
  set_time_limit(12m)
  design = partitioned(each(Partition.all))
  (drawn, wall) = (Survey(design), line_between(design.walls[0].from, design.walls[0].to))
  var launch = launch_of(design)
  launch.knock_away_blocks()
  for _ in 0..trial.shortest {
    reading = launch.step()
    expect_true_reading(launch, reading, design)
    expect_true_tally(launch, drawn)
    beyond = points_on_drawing(launch).filter(point => wall.offset_of(point) > 0.02)
    expect beyond.all(point => drawn.has_aboard(point) != true)
  }

  expect launch.snapshot(0).tally.aboard > 100
}

test "a top-heavy ship capsizes" {
  set_time_limit(12m)
  var launch = launch_of(box(), top_weight: 12)
  trial = run_trial(edit launch, 600)
  expect trial.verdict == :rolled_too_far and trial.worst_tilt > 900
}

test "a speck that's forced through the shell is put back outside" {
  var launch = launch_of(box())
  launch.water.put_back(0, ship.berth.to_world(vec2(0, 2)), vec2(0, 0))
  expect launch.step().aboard == 0
  expect specks_in(launch, -4, 4) == 0
}

test "a ship that stands on the bed is aground, though her hull shows above the water" {
  set_time_limit(12m)
  outline = [peg(-12, 0), peg(12, 0), peg(12, 14), peg(-12, 14)]
  weights = List.filled_by(23 * 13, k => peg(k % 23 - 11, k / 23 + 1))
  var launch = launch_of(Design { outline, weights })
  expect run_trial(edit launch, 3600).verdict == :aground
}

test "a hull that's drawn behind its cradle topples backward, and never leaves the slip" {
  set_time_limit(12m)
  var launch = launch_of(Design { outline: [peg(-8, 8), peg(-12, 8), peg(-12, 14), peg(-8, 14)] })
  expect run_trial(edit launch, 3600).verdict == :stuck
}

// ## The pump

// The specks that have gone further than this.
fn moved_since(before: [Speck], launch: Launch, meters: F32) -> List<Int> {
  var ids = List<Int>()
  for id, speck in launch.water.specks {
    if (speck.at - before[id].at).length() > meters { ids.push(id) }
  }

  ids
}

test "however any ship lies, the pump throws her lowest speck into the open air" (seed: u32) {
  var rng = random.new(seed)
  design = any_design(edit rng)
  drawn = Survey(design)
  var launch = launch_of(design)

  // She lies on the slip, in midstream, on the bed, or against the far bank.
  origin = [vec2(-9, 4), vec2(12, 0), vec2(12, -5), vec2(26, 0)][rng.below(4)]
  launch.ship.body.angle = F32(rng.float() * 12.0 - 6.0)
  launch.ship.body.pose = Pose { origin, turn: shading.direction(launch.ship.body.angle) }
  for id in 0..speck_count by 5 {
    at = origin + vec2(F32(rng.float()), F32(rng.float())) * 20 - 10
    launch.water.put_back(id, at, vec2(0, 0))
  }

  launch.post_to_ledger()
  for _ in 0..3 {
    (before, points, aboard) =
      (copy launch.water.specks, points_on_drawing(launch), launch.ledger.tally().aboard)
    launch.pump_one()
    if aboard == 0 {
      expect launch.water.specks == before
      return
    }

    [taken] = moved_since(before, launch, 0) else panic("a stroke takes one speck")
    expect drawn.has_aboard(points[taken]) != false
    for id, point in points {
      if drawn.has_aboard(point) == true { expect before[id].at.y >= before[taken].at.y }
    }

    (thrown, on_drawing) = (launch.water.specks[taken].at, points_on_drawing(launch)[taken])
    expect not drawn.encloses(on_drawing) and drawn.gap_to_outline(on_drawing) > 0.5
    expect thrown.y > 0 and land.distance(thrown) > 0.2
    expect launch.ledger.tally().aboard == aboard - 1
    expect_true_tally(launch, drawn)
  }
}

test "the pump takes 20 specks a second from both sides of a wall, and no more if it's jiggled" {
  set_time_limit(12m)
  wall = Wall { from: peg(0, 0), to: peg(0, 8) }
  design = Design { ..ballasted(2), openings: [peg(-4, 0), peg(4, 0)], walls: [wall] }
  drawn = Survey(design)
  var launch = launch_of(design), rng = random.new(1), sides = Set<Bool>()
  _ = run_trial(edit launch, 1800)
  for chance in [1.0, 1.0, 0.0, 0.5, 0.9] {
    var taken = 0
    for _ in 0..60 {
      (before, points, is_on) =
        (copy launch.water.specks, points_on_drawing(launch), rng.chance(chance))
      _ = launch.step(is_pumping: is_on)
      expect_true_tally(launch, drawn)

      // Only the pump can move a speck a meter in one step.
      for id in moved_since(before, launch, 1) {
        expect is_on and drawn.has_aboard(points[id]) != false
        sides.add(points[id].x > 0.0)
        taken += 1
      }
    }

    expect if chance == 1.0 { taken == 20 } else { taken <= 20 }
  }

  expect sides.size == 2
}
