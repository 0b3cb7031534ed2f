import random
import shading { vec2 }
import ./outlines { polygon_of }
import ./pegs { peg }
import ./samples { any_design, any_hull, any_peg, box, repegged, retraced, rewalled, riddled }
import ./walls { Wall }

fn length_of(plates: [Segment]) -> F32 { plates.sum(plate => plate.length()) }

test "an opening takes its width out of the nearest plate, once" {
  var design = box()
  design.add_opening(vec2(1, 4.4))
  design.add_opening(vec2(1.2, 3.9))
  expect design.openings == [peg(2, 8)]
  expect (length_of(design.shell()) - 22.7).abs() < 0.001
}

test "a wall is trimmed to the hull, and one that misses it isn't kept" {
  var design = box()
  design.add_wall(Wall { from: peg(0, 0), to: peg(0, 14) })
  design.add_wall(Wall { from: peg(0, 14), to: peg(0, 0) })
  design.add_wall(Wall { from: peg(10, 0), to: peg(10, 14) })
  expect design.walls.size == 1
  expect (length_of(design.inner_plates()) - 4).abs() < 0.001
}

test "walls on one line are one plate where they meet or overlap, and two across a gap" {
  spans = [(3, 1), (-6, -4), (-4, -1), (2, 5), (3, 4), (0, 0)]
  walls = spans.map(((from, to)) => Wall { from: peg(from, 4), to: peg(to, 4) })
  beside = Wall { from: peg(-2, 5), to: peg(2, 5) }
  plates = Design { ..box(), walls: walls + [beside] }.inner_plates()
  expect plates.map(plate => (plate.from.x, plate.to.x, plate.from.y)).sorted()
    == [(-3, -0.5, 2), (-1, 1, 2.5), (0.5, 2.5, 2)]
}

test "a weight goes only on a free peg inside the hull" {
  var design = box()
  for weight in [peg(0, 1), peg(0, 1), peg(0, 0), peg(10, 3)] { design.add_weight(weight) }
  expect design.weights == [peg(0, 1)]
}

test "a narrower hull loses what no longer fits" {
  var design = Design {
    ..box(),
    weights: [peg(0, 1), peg(6, 1)],
    walls: [Wall { from: peg(5, 0), to: peg(5, 8) }],
  }

  design.set_outline([peg(-4, 0), peg(4, 0), peg(4, 8), peg(-4, 8)])
  expect design.weights == [peg(0, 1)] and design.walls.is_empty()
}

test "an outline that's tangled, tiny or empty is refused" {
  var design = box()
  design.set_outline([peg(-8, 0), peg(8, 12), peg(8, 0), peg(-8, 2)])
  design.set_outline([peg(0, 0), peg(1, 0), peg(1, 1)])
  design.set_outline([])
  expect design == box()
}

test "openings keep their distance, wherever they're cut" (seed: u32) {
  var rng = random.new(seed)
  centers = riddled(edit rng).opening_centers()
  for k, center in centers {
    expect centers[..k].all(other => (other - center).length() > 0.9)
  }
}

test "moving a corner disturbs no opening that's away from its plates" (seed: u32) {
  var rng = random.new(seed)
  before = riddled(edit rng)
  var outline = copy before.outline, after = copy before
  outline[rng.below(outline.size)] = any_peg(edit rng)
  after.move_corners(polygon_of(before.outline), outline)

  (old_edges, new_edges) = (before.hull().edges, after.hull().edges)
  changed = (old_edges + new_edges).filter(edge => old_edges.has(edge) != new_edges.has(edge))
  for opening in before.openings {
    if changed.all(edge => edge.distance(opening.at()) > 0.5) { expect after.openings.has(opening) }
  }
}

test "an opening that's as near to two plates stays in one, when a far corner becomes the leftmost" {
  spread = each(1..=4)
  spike = [peg(0, 4 + spread), peg(-8, 4), peg(0, 4 - spread), peg(8, 0), peg(8, 14)]
  var design = Design { outline: spike + [peg(4, 14)] }
  design.add_opening(vec2(-3.5, 2))
  before = design.opening_centers()
  design.move_corners(polygon_of(design.outline), spike + [peg(-12, 14)])
  expect design.outline.has(peg(-12, 14)) and design.opening_centers() == before
}

test "she's the same ship however she was drawn, and another if any part is missing" (seed: u32) {
  var rng = random.new(seed)
  var design = any_design(edit rng)
  for _ in 0..10 { design.add_weight(any_peg(edit rng)) }
  redrawn = Design {
    outline: retraced(edit rng, design.outline),
    walls: rewalled(edit rng, design),
    openings: design.openings.reversed().map(opening => repegged(edit rng, design.hull(), opening)),
    weights: design.weights.reversed(),
  }

  expect design.is_same_ship(redrawn) and not design.is_same_ship(any_hull(edit rng))
  expect design.is_same_ship(Design { ..design, walls: [] }) == design.walls.is_empty()
  expect design.is_same_ship(Design { ..design, openings: [] }) == design.openings.is_empty()
  expect design.is_same_ship(Design { ..design, weights: [] }) == design.weights.is_empty()
}

test "she's another ship if an opening is moved" {
  hatched = Design { ..box(), openings: [peg(2, 8)] }
  expect not hatched.is_same_ship(Design { ..box(), openings: [peg(3, 8)] })
}
