import random
import shading { vec2 }
import ./design { Design }
import ./outlines { polygon_of }
import ./pegs { Peg, peg }
import ./samples { any_hull, box, stroke }

fn is_box(outline: List<Peg>?) -> Bool {
  drawn = Design { outline: outline else return false }
  drawn.hull().area() == 32 and box().outline.all(corner => drawn.outline.has(corner))
}

test "a shaky U is straightened, given a deck and set on the cradle" {
  shaky = stroke([(-3, 6), (-3.1, 4), (-3, 2), (1, 2.15), (5, 2), (5, 6)])
  expect outline_from(shaky, false) == [peg(-8, 8), peg(-8, 0), peg(8, 0), peg(8, 8)]
}

test "a loop that runs on past its start is trimmed" {
  expect is_box(outline_from(stroke([(-4, 4), (-4, 0), (4, 0), (4, 4), (-5, 3.5)]), false))
}

test "with the mirror, either side makes the whole hull" {
  expect is_box(outline_from(stroke([(0, 0), (4, 0), (4, 4)]), true))
  expect is_box(outline_from(stroke([(0.3, 4), (-4, 4), (-4, 0), (0.4, 0)]), true))
}

test "with the mirror, a lopsided loop takes after its fuller side" {
  expect is_box(outline_from(stroke([(4, 2), (4, 4), (-2, 4), (-2, 0), (4, 0), (4, 1.8)]), true))
}

test "a dot or a line is no hull" {
  is_mirrored = each(true, false)
  expect outline_from(stroke([(1, 1)]), is_mirrored) is none
  expect outline_from(stroke([(-4, 1), (4, 1)]), is_mirrored) is none
}

// Her hull, if these corners are drawn this far from where they are.
fn drawn_at(corners: [Peg], shift: Vec2, is_mirrored: Bool) -> List<Vec2>? {
  path = stroke(corners.map(corner => (corner.at().x + shift.x, corner.at().y + shift.y)))
  outline = try outline_from(path, is_mirrored)
  Design { outline }.hull().edges.map(edge => edge.from)
}

// Any shift that keeps them on the board, to a twentieth of a meter.
fn any_shift(edit rng: random.Rng, corners: [Peg]) -> Vec2 {
  (low, high) = polygon_of(corners).bounds()
  (start, room) = (vec2(-6, 0) - low, vec2(12, 7) - (high - low))
  steps = [room.x, room.y].map(meters => rng.below((meters * 20).to_int_clamped(0, 240) + 1))
  start + vec2(F32(steps[0]), F32(steps[1])) / 20
}

test "an outline makes the same hull wherever it's drawn, even between the pegs" (seed: u32) {
  var rng = random.new(seed)
  corners = any_hull(edit rng).outline
  shift = any_shift(edit rng, corners)
  expect drawn_at(corners, shift, false) == drawn_at(corners, vec2(0, 0), false)

  // The mirror's line is part of her outline, and makes corners of its own that lie between pegs.
  lift = vec2(0, (shift.y * 2).floor() / 2)
  expect drawn_at(corners, lift, true) == drawn_at(corners, vec2(0, 0), true)
}

test "so does one whose keel slopes just as her deck does" (seed: u32) {
  var rng = random.new(seed)
  (width, rise, depth) = (rng.between(6, 12), rng.between(1, 4), rng.between(3, 6))
  corners = [peg(0, depth), peg(0, 0), peg(width, rise), peg(width, rise + depth)]
  hull = drawn_at(corners, any_shift(edit rng, corners), false)
  expect hull == drawn_at(corners, vec2(0, 0), false) and hull?.size == 4
}
