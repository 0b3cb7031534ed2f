import random
import shading { vec2 }
import ./changes { add_opening, add_wall, add_weight }
import ./pegs { peg }
import ./samples { any_design, any_hull, any_peg, box, repegged, retraced, rewalled }
import ./walls { Wall }

fn length_of(plates: [Segment]) -> F32 { plates.sum(plate => plate.length()) }

test "an opening takes its width out of the nearest plate, once" {
  var design = box()
  add_opening(edit design, vec2(1, 4.4))
  add_opening(edit design, vec2(1.2, 3.9))
  expect design.openings == [peg(2, 8)]
  expect (length_of(design.shell()) - 22.7).abs() < 0.001
}

test "a wall is trimmed to the hull, and one that misses it isn't kept" {
  var design = box()
  add_wall(edit design, Wall { from: peg(0, 0), to: peg(0, 14) })
  add_wall(edit design, Wall { from: peg(0, 14), to: peg(0, 0) })
  add_wall(edit design, Wall { from: peg(10, 0), to: peg(10, 14) })
  expect design.walls.size == 1
  expect (length_of(design.inner_plates()) - 4).abs() < 0.001
}

test "walls on one line are one plate where they meet or overlap, and two across a gap" {
  spans = [(3, 1), (-6, -4), (-4, -1), (2, 5), (3, 4), (0, 0)]
  walls = spans.map(((from, to)) => Wall { from: peg(from, 4), to: peg(to, 4) })
  beside = Wall { from: peg(-2, 5), to: peg(2, 5) }
  plates = Design { ..box(), walls: walls + [beside] }.inner_plates()
  expect plates.map(plate => (plate.from.x, plate.to.x, plate.from.y)).sorted()
    == [(-3, -0.5, 2), (-1, 1, 2.5), (0.5, 2.5, 2)]
}

test "she's the same ship however she was drawn, and another if any part is missing" (seed: u32) {
  var rng = random.new(seed)
  var design = any_design(edit rng)
  for _ in 0..10 { add_weight(edit design, any_peg(edit rng)) }
  redrawn = Design {
    outline: retraced(edit rng, design.outline),
    walls: rewalled(edit rng, design),
    openings: design.openings.reversed().map(opening => repegged(edit rng, design.hull(), opening)),
    weights: design.weights.reversed(),
  }

  expect design.is_same_ship(redrawn) and not design.is_same_ship(any_hull(edit rng))
  expect design.is_same_ship(Design { ..design, walls: [] }) == design.walls.is_empty()
  expect design.is_same_ship(Design { ..design, openings: [] }) == design.openings.is_empty()
  expect design.is_same_ship(Design { ..design, weights: [] }) == design.weights.is_empty()
}

test "she's another ship if an opening is moved" {
  hatched = Design { ..box(), openings: [peg(2, 8)] }
  expect not hatched.is_same_ship(Design { ..box(), openings: [peg(3, 8)] })
}
