import random
import ../physics/survey { Point, Survey }
import ./orders { Order }
import ./outlines { polygon_of }
import ./pegs { peg }
import ./samples { any_design, box, plain_hull }
import ./walls { Wall }

fn for_box(total: F32, x: F32, y: F32) -> Forecast? {
  Forecast.of(box(), Mass { total, center: vec2(x, y) })
}

test "a box floats as the textbook says" {
  found = for_box(16, 0, 2) else panic("it floats")
  expect (found.draft - 2).abs() < 0.05

  // The metacenter is at draft / 2 + beam² / (12 × draft).
  expect (found.metacenter - vec2(0, 1 + 64.0 / 24)).length() < 0.05
  expect for_box(33, 0, 2) is none
}

test "the opinion follows the center of gravity" {
  expect for_box(16, 0, 2)?.opinion() == "Steady"
  expect for_box(16, 0, 3.3)?.opinion() == "Tender"
  expect for_box(16, 0, 4)?.opinion() == "Top-heavy"
  expect for_box(16, 0.5, 2)?.opinion() == "Leans to the river"
  expect for_box(16, -0.5, 2)?.opinion() == "Leans to the yard"
}

fn for_order(order: Order, design: Design) -> (Text, Text)? {
  found = try Forecast.of(design, order.mass_of(design))
  (found.opinion(), found.draft.to_fixed(1))
}

test "an opening counts if its lower lip is under water, wherever its center is" {
  expect for_order(:yacht, plain_hull(10, 10, 4)) == ("Steady", "1.0")
  (hole, opinion) = each(
    (peg(0, 0), "Open below the waterline"),
    (peg(10, 3), "Open below the waterline"),
    (peg(10, 4), "Steady"),
  )

  expect for_order(:yacht, plain_hull(10, 10, 4, holes: [hole])) == (opinion, "1.0")
}

test "a hatch in a low deck is dry, unless it reaches around the corner and down her side" {
  awash = Mass { total: 37, center: vec2(0, 1) }
  expect Forecast.of(plain_hull(10, 10, 4, hatches: [0]), awash)?.opinion() == "Steady"
  expect Forecast.of(plain_hull(10, 10, 4, hatches: [4.5]), awash)?.opinion()
    == "Open below the waterline"
}

test "a hole comes before all but her being too heavy, whatever walls she has" {
  wall = Wall { from: peg(-10, 1), to: peg(10, 1) }
  holed = plain_hull(10, 10, 4, holes: [peg(0, 0)], walls: [wall])
  center = each(vec2(0, 1), vec2(0, 9), vec2(2, 1))
  expect Forecast.of(holed, Mass { total: 20, center })?.opinion() == "Open below the waterline"
  expect Forecast.of(holed, Mass { total: 41, center }) is none
}

test "any ship is said to be open just when she is, and keeps her marks" (seed: u32) {
  var rng = random.new(seed)
  design = any_design(edit rng)
  mass = Mass { total: design.hull().area() * F32(rng.float() * 0.8) + 0.1 }
  found = Forecast.of(design, mass) else panic("she's lighter than water")
  expect Forecast.of(Design { ..design, openings: [] }, mass)
    == Forecast { ..found, is_holed: false }

  // Her outline is searched every 3 cm for the lowest point that's cut away.
  drawn = Survey(design)
  on_outline = polygon_of(design.outline).edges.flat_map(edge => edge.points(0.03))
  cut = on_outline.filter(at => drawn.is_cut(Point { x: F64(at.x), y: F64(at.y) }, 0.0))
  lowest = cut.map(at => at.y).min() else 100
  if lowest < found.waterline - 0.001 { expect found.opinion() == "Open below the waterline" }
  if lowest > found.waterline + 0.03 { expect found.opinion() != "Open below the waterline" }
}

test "no first design is open below her waterline" {
  expect Order.all.filter_map(order => for_order(order, order.first_design())) == [
    ("Steady", "1.8"),
    ("Tender", "1.9"),
    ("Steady", "1.8"),
    ("Leans to the river", "1.5"),
    ("Top-heavy", "2.0"),
    ("Steady", "2.2"),
  ]
}
