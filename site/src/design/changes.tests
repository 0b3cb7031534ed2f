import random
import shading { vec2 }
import ./pegs { peg }
import ./samples { any_peg, box, riddled }

test "a weight goes only on a free peg inside the hull" {
  var design = box()
  for weight in [peg(0, 1), peg(0, 1), peg(0, 0), peg(10, 3)] { add_weight(edit design, weight) }
  expect design.weights == [peg(0, 1)]
}

test "a narrower hull loses what no longer fits, and a new one loses all her walls" {
  (inner, outer) =
    (Wall { from: peg(1, 0), to: peg(1, 8) }, Wall { from: peg(5, 0), to: peg(5, 8) })
  fitted = Design { ..box(), weights: [peg(0, 1), peg(6, 1)], walls: [inner, outer] }
  narrower = [peg(-4, 0), peg(4, 0), peg(4, 8), peg(-4, 8)]
  var reshaped = copy fitted, redrawn = copy fitted
  move_corners(edit reshaped, polygon_of(fitted.outline), narrower)
  expect reshaped.weights == [peg(0, 1)] and reshaped.walls == [inner]
  replace_hull(edit redrawn, narrower)
  expect redrawn.weights == [peg(0, 1)] and redrawn.walls.is_empty()
}

test "an outline that's tangled, tiny or empty is refused" {
  var design = box()
  replace_hull(edit design, [peg(-8, 0), peg(8, 12), peg(8, 0), peg(-8, 2)])
  replace_hull(edit design, [peg(0, 0), peg(1, 0), peg(1, 1)])
  replace_hull(edit design, [])
  expect design == box()
}

test "openings keep their distance, wherever they're cut" (seed: u32) {
  var rng = random.new(seed)
  centers = riddled(edit rng).opening_centers()
  for k, center in centers {
    expect centers[..k].all(other => (other - center).length() > 0.9)
  }
}

test "moving a corner disturbs no opening that's away from its plates" (seed: u32) {
  var rng = random.new(seed)
  before = riddled(edit rng)
  var outline = copy before.outline, after = copy before
  outline[rng.below(outline.size)] = any_peg(edit rng)
  move_corners(edit after, polygon_of(before.outline), outline)

  (old_edges, new_edges) = (before.hull().edges, after.hull().edges)
  changed = (old_edges + new_edges).filter(edge => old_edges.has(edge) != new_edges.has(edge))
  for opening in before.openings {
    if changed.all(edge => edge.distance(opening.at()) > 0.5) { expect after.openings.has(opening) }
  }
}

test "an opening that's as near to two plates stays in one, when a far corner becomes the leftmost" {
  spread = each(1..=4)
  spike = [peg(0, 4 + spread), peg(-8, 4), peg(0, 4 - spread), peg(8, 0), peg(8, 14)]
  var design = Design { outline: spike + [peg(4, 14)] }
  add_opening(edit design, vec2(-3.5, 2))
  before = design.opening_centers()
  move_corners(edit design, polygon_of(design.outline), spike + [peg(-12, 14)])
  expect design.outline.has(peg(-12, 14)) and design.opening_centers() == before
}
