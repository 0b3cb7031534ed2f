// Where her openings go when her hull is changed.
import random
import shading { vec2 }
import ./orders { Order }
import ./outlines { is_hull, polygon_of, symmetric, without_repeats }
import ./pegs { Peg, peg }
import ./samples {
  any_hull, any_peg, any_pull, any_symmetric_hull, box, is_own_reflection, riddled,
}
import ./tools { Tool }

fn gap(point: Vec2, other: Vec2) -> F32 { (point - other).length() }

// Where each of her openings would go, if it were her only one.
fn each_alone(ship: Design, change: fn(Design) -> Design) -> List<Vec2?> {
  ship.openings.map(opening => {
    centers = change(Design { ..ship, openings: [opening] }).opening_centers()
    if centers.is_empty() { none } else { some(centers[0]) }
  })
}

// Together they go much where they'd go alone, and one is missing only if another is in its way.
fn expect_only_crowding(alone: [Vec2], together: [Vec2], leeway: F32) {
  expect together.size <= alone.size
  for k, center in together {
    expect alone.any(place => gap(place, center) <= leeway)
    expect together[..k].all(other => gap(other, center) > 0.9)
  }

  for place in alone { expect together.any(center => gap(place, center) < 0.9001) }
}

test "Reshape keeps each opening in its plate, or its part of one, unless it's crowded" (
  seed: u32,
) {
  var rng = random.new(seed)
  ship = riddled(edit rng)
  (k, goal) = (rng.below(ship.outline.size), any_peg(edit rng))
  var before = ship.outline.map(corner => corner.at()), after = copy ship.outline
  edges = polygon_of(ship.outline).edges
  press = if rng.chance(0.5) { before[k] } else { edges[k].at(F32(rng.float())) }
  if press == before[k] {
    after[k] = goal
  } else {
    // The press has to be in reach of just that plate.
    if edges.count(edge => edge.distance(press) < 0.61) > 1 { return }
    before.insert(k + 1, press)
    after.insert(k + 1, goal)
  }

  if not is_hull(without_repeats(after)) { return }
  reshaped = Tool.reshape.applied(ship, [press, goal.at()], false)
  expect reshaped.outline == without_repeats(after)
  expect reshaped.hull() != ship.hull() or reshaped.openings == ship.openings
  if reshaped.hull() == ship.hull() { return }

  alone = each_alone(ship, lone => Tool.reshape.applied(lone, [press, goal.at()], false))
    .filter_map(place => place)
  expect alone.size == ship.openings.size
  (centers, together) = (ship.opening_centers(), reshaped.opening_centers())

  // Alone or not, it may be a peg from its true place, on either side.
  expect_only_crowding(alone, together, 1.002)

  var plates_with_openings = List<Segment>()
  for j, plate in polygon_of(after).edges {
    was = Segment { from: before[j], to: before[(j + 1) % before.size] }
    for n, center in centers {
      if was.distance(center) > 0.001 { continue }
      expect plate.distance(alone[n]) < 0.001
      plates_with_openings.push(plate)
    }
  }

  for center in together {
    expect plates_with_openings.any(plate => plate.distance(center) < 0.001)
  }
}

test "with the mirror, no pulling makes a symmetric ship's openings lopsided" (seed: u32) {
  var rng = random.new(seed)
  var ship = any_symmetric_hull(edit rng)
  places = ship.hull().edges.flat_map(edge => edge.points(0.25))
  for place in rng.sample(places, 12) {
    cut = Tool.opening.applied(ship, [place], true)
    if is_own_reflection(cut.opening_centers()) { ship = cut }
  }

  for _ in 0..6 {
    ship = Tool.reshape.applied(ship, any_pull(edit rng, ship), true)
    centers = ship.opening_centers()
    expect is_own_reflection(centers)
    for k, center in centers { expect centers[..k].all(other => gap(other, center) > 0.9) }
  }
}

test "the barge keeps six hatches in her deck, however it's raised, and when it's put back" {
  barge = Order.coaler.first_design()
  is_mirrored = each(true, false)
  for column in [0, 9, 10, 11, 12] {
    press = vec2(if column == 0 { 0 } else { 4.5 }, 2.5)
    for row in 5..=14 {
      goal = peg(column, row).at()
      raised = Tool.reshape.applied(barge, [press, goal], is_mirrored)
      hull = raised.hull()
      expect raised.outline.has(peg(column, row)) and raised.openings.size == 6
      expect raised.opening_centers().all(center => not hull.contains(center + vec2(0, 0.01)))
      expect raised.opening_centers().all(center => hull.contains(center - vec2(0, 0.01)))

      lowered = Tool.reshape.applied(raised, [goal, press], is_mirrored)
      expect lowered.hull() == barge.hull() and lowered.openings.size == 6
      for k, hatch in lowered.openings {
        expect hatch.row == 5 and (hatch.column - barge.openings[k].column).abs() <= 1
      }
    }
  }
}

// How far across this plate an opening can be cut, by a peg that's close to it and nearer no other.
fn places_in(ship: Design, plate: Segment) -> List<F32> {
  others = ship.hull().edges.filter(edge => edge != plate)
  List
    .filled_by(25 * 15, k => peg(k % 25 - 12, k / 25).at())
    .filter(at => plate.distance(at) < 0.5)
    .filter(at => others.all(other => other.distance(at) > plate.distance(at) + 0.002))
    .map(at => plate.nearest(at).x)
}

test "Draw hull puts each opening in the top of her, as far out as it was, or drops it" (
  seed: u32,
) {
  var rng = random.new(seed)
  ship = riddled(edit rng)
  path = any_hull(edit rng).outline.map(corner => corner.at())
  drawn = Tool.outline.applied(ship, path, false)
  if drawn.outline == ship.outline { return }
  alone = each_alone(ship, lone => Tool.outline.applied(lone, path, false))
  for k, was in ship.opening_centers() {
    // Each plate that's above or below the old opening, with its height there.
    spanning = drawn.hull().edges.filter_map(edge => {
      (left, right) = (min(edge.from.x, edge.to.x), max(edge.from.x, edge.to.x))
      if left == right or not (left - 0.0001 < was.x < right + 0.0001) { return none }
      some((edge, edge.at((was.x - edge.from.x) / (edge.to.x - edge.from.x)).y))
    })

    expect (alone[k] is none) == spanning.is_empty()
    center = alone[k] else continue
    top = spanning.map(((_, height)) => height).max() else panic("there's a plate")

    // An opening needs a peg, so it can only go as near as one of those will put it.
    expect spanning.any(((plate, height)) => {
      height > top - 0.01
        and plate.distance(center) < 0.001
        and places_in(drawn, plate).all(x => (center.x - was.x).abs() < (x - was.x).abs() + 0.002)
    })
  }

  expect_only_crowding(alone.filter_map(place => place), drawn.opening_centers(), 0.001)
}

test "the barge keeps six hatches when she's drawn afresh, at any slope of her deck" {
  (side, peak) = (F32(each(4..=14)) / 2, F32(each(4..=14)) / 2)
  for half_beam in [F32(3.5), 4, 4.5, 5] {
    path = [vec2(0, 0), vec2(half_beam, 0), vec2(half_beam, side), vec2(0, peak)]
    centers = Tool.outline.applied(Order.coaler.first_design(), path, true).opening_centers()
    expect centers.map(center => Peg.near(center).column) == [3, 5, 7, -7, -5, -3]
    expect is_own_reflection(centers) and centers.all(center => center.y > min(side, peak) - 0.001)
  }
}

fn pulled(ship: Design, from: Vec2, to: Vec2) -> Design {
  Tool.reshape.applied(ship, [from, to], true)
}

test "a narrower deck pushes a hatch into its corner, and drops one that would be crowded there" {
  barge = Order.coaler.first_design()
  expect pulled(barge, vec2(4.5, 2.5), vec2(3.5, 5)).openings
    == symmetric([peg(3, 10), peg(5, 10), peg(7, 10)])
  expect pulled(barge, vec2(4.5, 2.5), vec2(3, 5)).openings == symmetric([peg(3, 10), peg(5, 10)])
}

test "an opening in a corner goes with it, and one in her side below it stays" {
  ship = Design { ..box(), openings: [peg(8, 8), peg(8, 5)] }
  expect pulled(ship, vec2(4, 4), vec2(4, 6)).openings == [peg(8, 12), peg(8, 5)]
}

test "a corner that only slides along her deck disturbs no hatch" {
  barge = Order.coaler.first_design()
  marked = pulled(barge, vec2(2, 2.5), vec2(3, 2.5))
  expect marked.outline.has(peg(6, 5)) and marked.openings == barge.openings
}

test "twins that would crowd each other become one on the center line" {
  ship = Design { ..box(), openings: [peg(-4, 8), peg(4, 8)] }
  expect pulled(ship, vec2(4, 4), vec2(0, 6)).openings == [peg(0, 12)]
}

test "openings that are just 0.9 m apart crowd each other, however that's rounded" {
  expect not are_apart(vec2(-0.45000002, 2.15), vec2(0.45000002, 2.15))
}

test "Draw hull lifts openings from her sides and keel, and drops one that's under a hatch" {
  ship = Design { ..box(), openings: [peg(8, 3), peg(2, 0), peg(-3, 0), peg(2, 8)] }
  drawn = Tool.outline.applied(ship, [vec2(0, 0), vec2(4, 0), vec2(4, 5)], true)
  expect drawn.openings == [peg(8, 10), peg(-3, 10), peg(2, 10)]
}
