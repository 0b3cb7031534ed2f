import ./samples { box }

fn length_of(plates: [Segment]) -> F32 { plates.sum(plate => plate.length()) }

test "an opening takes its width out of the nearest plate, once" {
  var design = box()
  design.add_opening(vec2(1, 4.4))
  design.add_opening(vec2(1.2, 3.9))
  expect design.openings == [peg(2, 8)]
  expect (length_of(design.shell()) - 22.7).abs() < 0.001
}

test "a wall is trimmed to the hull, and one that misses it isn't kept" {
  var design = box()
  design.add_wall(Wall { from: peg(0, 0), to: peg(0, 14) })
  design.add_wall(Wall { from: peg(0, 14), to: peg(0, 0) })
  design.add_wall(Wall { from: peg(10, 0), to: peg(10, 14) })
  expect design.walls.size == 1
  expect (length_of(design.inner_plates()) - 4).abs() < 0.001
}

test "a weight goes only on a free peg inside the hull" {
  var design = box()
  for weight in [peg(0, 1), peg(0, 1), peg(0, 0), peg(10, 3)] { design.add_weight(weight) }
  expect design.weights == [peg(0, 1)]
}

test "a narrower hull loses what no longer fits" {
  var design = Design {
    ..box(),
    weights: [peg(0, 1), peg(6, 1)],
    walls: [Wall { from: peg(5, 0), to: peg(5, 8) }],
  }

  design.set_outline([peg(-4, 0), peg(4, 0), peg(4, 8), peg(-4, 8)])
  expect design.weights == [peg(0, 1)] and design.walls.is_empty()
}

test "an outline that's tangled, tiny or empty is refused" {
  var design = box()
  design.set_outline([peg(-8, 0), peg(8, 12), peg(8, 0), peg(-8, 2)])
  design.set_outline([peg(0, 0), peg(1, 0), peg(1, 1)])
  design.set_outline([])
  expect design == box()
}
