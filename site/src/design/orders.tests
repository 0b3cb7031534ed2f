import random
import shading { vec2 }
import ../physics/trials { launched }
import ../rules/trial { Verdict }
import ./changes { add_opening, add_weight, replace_hull }
import ./outlines { is_hull, symmetric }
import ./pegs { Column, Peg, Row, peg }
import ./samples { box, plain_hull, row_of }
import ./walls { Wall }

fn verdict_on(order: Order, design: Design) -> Verdict? { launched(order, design).trial.verdict }

// The order's first design with a squarer hull around her walls, and a row of weights between these
// columns.
fn redrawn(order: Order, corner: Peg, first: Column, last: Column) -> Design {
  var mended = order.first_design()
  mended.openings = mended.openings.map(opening => peg(opening.column, corner.row))
  replace_hull(edit mended, symmetric([peg(corner.column, 0), corner]))
  mended.walls = order.first_design().walls
  for column in first..=last { add_weight(edit mended, peg(column, 1)) }
  mended
}

table answer(order: Order) -> Design {
  :tug       => redrawn(order, peg(10, 9), -2, 2)
  :ferry     => redrawn(order, peg(10, 8), -5, 5)
  :coaler    => redrawn(order, peg(10, 9), -4, 3)
  :crane     => redrawn(order, peg(10, 7), -8, 0)
  :lightship => redrawn(order, peg(8, 7), -3, 2)
  :yacht     => redrawn(order, peg(8, 6), 0, 0)
}

table fate_of_first_design(order: Order) -> Verdict {
  :tug or :yacht => :success
  :coaler        => :sunk
  _              => :rolled_too_far
}

test "each first design does what its brief says" {
  set_time_limit(12m)
  order = each(Order.all)
  expect is_hull(order.first_design().outline)
  expect verdict_on(order, order.first_design()) == fate_of_first_design(order)
}

test "every order can be filled" {
  set_time_limit(12m)
  order = each(Order.all)
  expect verdict_on(order, answer(order)) == :success
}

fn wall_across(row: Row) -> Wall { Wall { from: peg(-10, row), to: peg(10, row) } }

const six_hatches: List<F32> = [-1.5, 1.5, -2.5, 2.5, -3.5, 3.5]

test "a barge whose hatches let in a trickle isn't passed, and sinks" {
  set_time_limit(12m)
  expect verdict_on(:coaler, plain_hull(10, 10, 3, hatches: six_hatches, weights: [0])) == :sunk
}

test "that barge sinks too if her hatches are cut in one stroke, or kept from her first design" {
  set_time_limit(12m)
  hatches = each([F32(-3.5), -2.5, -1.5, 1.5, 2.5, 3.5], [F32(1.5), 2.5, 3.5, -3.5, -2.5, -1.5])
  barge = plain_hull(10, 10, 3, hatches: hatches, weights: [0])
  expect verdict_on(:coaler, barge) == :sunk
}

test "a yacht isn't passed in a lull in her flooding" {
  set_time_limit(12m)
  yacht = plain_hull(12, 12, 4.5, weights: row_of(-3.5, 2.5), holes: [peg(-12, 4)])
  expect verdict_on(:yacht, yacht) == :sunk
}

test "a barge that ships one wave and no more is soon passed" {
  set_time_limit(12m)
  trial = launched(:coaler, plain_hull(10, 10, 3, hatches: six_hatches)).trial
  expect trial.verdict == :success and trial.readings.size <= 25 * 60
  expect 170 <= (trial.readings.last()?.aboard else 0) <= 190
}

test "a yacht whose double bottom floods is passed" {
  set_time_limit(12m)
  trial = launched(:yacht, plain_hull(10, 10, 4, holes: [peg(0, 0)], walls: [wall_across(2)])).trial
  expect trial.verdict == :success and trial.readings.any(seen => seen.aboard > 200)
}

test "a barge is passed though water sloshes in and out above a wall" {
  set_time_limit(12m)
  barge =
    plain_hull(10, 10, 4, hatches: six_hatches, weights: row_of(-2, 2), walls: [wall_across(7)])
  trial = launched(:coaler, barge).trial
  aboard = trial.readings[trial.readings.size - 600..].map(seen => seen.aboard).sorted()
  expect trial.verdict == :success and aboard[599] - aboard[0] > 10
}

test "a yacht that's holed, and settles on the bed with her sides showing, is aground" {
  set_time_limit(12m)
  holes = [peg(-11, 0), peg(7, 0), peg(11, 4), peg(11, 7), peg(0, 14)]
  expect verdict_on(:yacht, plain_hull(11, 11, 7, weights: row_of(-5, 5), holes: holes)) == :aground
}

// A low hull with a tower on it, which shows above the river even when she's on the bed.
fn towered(corner: Peg) -> Design {
  Design { outline: symmetric([peg(corner.column, 0), corner, peg(2, corner.row), peg(1, 14)]) }
}

// Stows weights in her from the keel up, until she weighs this much or is full.
fn laden(take design: Design, tonnes: F32) -> Design {
  for row in 1..14 {
    for column in 0..12 {
      if Order.yacht.mass_of(design).total >= tonnes { return design }
      add_weight(edit design, peg(column, row))
      add_weight(edit design, peg(-column, row))
    }
  }

  design
}

test "a ship that nothing could hold up is aground or sunk, however lightly she lies" {
  set_time_limit(12m)
  var rng = random.new(each(0..5))
  var wreck = towered(peg(7 + rng.below(6), 3 + rng.below(3)))
  hull = wreck.hull()
  if each(true, false) {
    // She outweighs the water that she'd displace, even if her plates stood 20 cm proud.
    most_lift = hull.area() + hull.edges.sum(edge => edge.length()) * 0.2
    wreck = laden(wreck, most_lift * F32(1.0 + rng.float() * 0.2))
  } else {
    wreck = laden(wreck, hull.area())
    for x in [F32(-2), 2] { add_opening(edit wreck, vec2(x, 0)) }
  }

  expect verdict_on(:yacht, wreck) is some(:aground | :sunk)
}

test "a ship that floats with only her tower showing is passed" {
  set_time_limit(12m)
  deep = towered(peg(11, 6))

  // With two more weights, her first plunge takes her within a meter of the bed.
  expect verdict_on(:yacht, laden(deep, deep.hull().area() - 1.2)) == :success
}

test "an owner complains of too much beam or too few openings" {
  expect Order.lightship.complaint(Order.tug.first_design()) == "She may be no wider than 8 m."
  expect Order.lightship.complaint(box()) == "She needs 1 more opening."
  expect Order.ferry.complaint(box()) is none
}

test "a hull may be just as wide as its order says, wherever it's drawn, but not a peg wider" {
  (order, meters) = each((Order.tug, 10), (:crane, 11), (:lightship, 8))
  for extra in [0, 1] {
    outline = [peg(-12, 9), peg(-3, 0), peg(meters * 2 + extra - 12, 4)]
    drawn = Design { outline, openings: [peg(-12, 9), peg(-3, 0)] }
    (low, high) = drawn.hull().bounds()
    expect high.x - low.x == F32(meters) + F32(extra) / 2
    expect (order.complaint(drawn) is none) == (extra == 0)
  }
}
