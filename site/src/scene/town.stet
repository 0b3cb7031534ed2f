// The shipyard's buildings and the town beyond the basin. Only the windmill's sails move.
import math { pi }
import shading { Vec2, direction, random, vec2 }
import ./painter { Painter, Shape }
import ./wall

const house_colors: [u32; _] = [
  0xa8402f, 0xd99a45, 0x3a72ac, 0x8a4a52, 0xe6d2b0, 0x2a8a78, 0xc26a3d,
]

const slate: u32 = 0x2a3c74
const mill_at = vec2(35.5, wall.top)
const mill_height: F32 = 6.4

pub fn scenery() -> List<Shape> {
  var painter = Painter { haze: 0.25 }
  for k in 0..110 {
    tree(edit painter, F32(k) * 1.3 - 55 + random(k), 0.7 + random(k + 200) * 0.8)
  }

  painter.haze = 0.3
  church(edit painter, 8.5)
  tower_crane(edit painter, -1.5)
  painter.haze = 0.24
  for k in 0..3 { shed(edit painter, F32(k) * -7.95 - 7.5) }
  for k in 0..13 {
    if k != 8 { house(edit painter, 1.5 + F32(k) * 2.1, k) }
  }

  windmill(edit painter)
  painter.shapes
}

fn tree(edit painter: Painter, x: F32, size: F32) {
  painter.stand_at(vec2(x, wall.top), scale: size)
  (shaded, sunlit) = if size > 1.1 {
    (u32(0x4f9478), u32(0x74ab78))
  } else {
    (u32(0x6ba56a), u32(0x9cbd66))
  }

  for clump in [vec2(-0.5, 0.5), vec2(0.5, 0.55), vec2(-0.25, 1.3), vec2(0.05, 1.8)] {
    painter.disc(clump, 0.75, shaded)
    painter.disc(clump + vec2(0.14, 0.15), 0.55, sunlit)
  }
}

// Every other house has a stepped gable.
fn house(edit painter: Painter, x: F32, number: Int) {
  (color, floors) = (house_colors[number % house_colors.size], 2 + number * 7 % 5 / 3)
  eaves = F32(floors) * 0.85 + 0.2
  painter.stand_at(vec2(x, wall.top))
  painter.scale.y = 0.9 + random(number) * 0.25
  painter.box(Vec2.zero(), 2.05, eaves + 0.05, color)
  if number % 2 == 0 {
    for step in 1..=4 {
      painter.box(vec2(0, eaves), 2.05 - F32(step) * 0.42, F32(step) * 0.32, color)
    }
  } else {
    painter.triangle(vec2(-1.2, eaves), vec2(1.2, eaves), vec2(0, eaves + 1.45), slate)
    painter.triangle(vec2(-1, eaves - 0.1), vec2(1, eaves - 0.1), vec2(0, eaves + 1.15), color)
  }

  painter.disc(vec2(0, eaves + 0.4), 0.15, slate)
  for k in 0..floors * 3 {
    sill = vec2(F32(k % 3 - 1) * 0.6, F32(k / 3) * 0.85 + 0.35)
    painter.box(sill - vec2(0, 0.04), 0.38, 0.56, 0xf0e2cc)
    painter.box(sill, 0.3, 0.48, if random(number * 20 + k) < 0.2 { 0xffd878 } else { slate })
  }
}

fn church(edit painter: Painter, x: F32) {
  painter.stand_at(vec2(x, wall.top))
  painter.box(Vec2.zero(), 1.7, 6, 0x8a5a5a)
  painter.triangle(vec2(-1, 5.9), vec2(1, 5.9), vec2(0, 9.4), 0x1a9490)
  painter.disc(vec2(0, 5.1), 0.48, 0xfffaf0)
  for hand in [vec2(0, 5.48), vec2(0.14, 4.88)] { painter.line(vec2(0, 5.1), hand, 0.07, slate) }
}

fn shed(edit painter: Painter, x: F32) {
  painter.stand_at(vec2(x, wall.top))
  painter.box(Vec2.zero(), 8, 4.1, 0x3a86a8)
  painter.triangle(vec2(-4, 4), vec2(4, 4), vec2(0, 6), 0x3a86a8)
  for k in -8..=8 {
    painter.box(vec2(F32(k) / 2, 0), 0.06, 6 - F32(k.abs()) / 4, 0x246a8e)
  }

  for eave in [vec2(-4.1, 3.95), vec2(4.1, 3.95)] { painter.line(eave, vec2(0, 6), 0.25, slate) }
  painter.box(Vec2.zero(), 3.4, 2.4, slate)
  for k in -4..=4 { painter.box(vec2(F32(k) * 0.75, 2.9), 0.55, 0.7, 0xb5d0d8) }
}

fn tower_crane(edit painter: Painter, x: F32) {
  steel: u32 = 0x9a3a2c
  painter.stand_at(vec2(x, wall.top))
  painter.girder(Vec2.zero(), vec2(0, 10.4), 0.8, steel)
  painter.girder(vec2(-3, 9), vec2(7, 9), 0.55, steel)
  for end in [vec2(-3, 9.3), vec2(6, 9.3)] { painter.line(vec2(0, 10.4), end, 0.06, steel) }
  painter.box(vec2(-2.4, 7.9), 1.2, 0.9, slate)
  painter.box(vec2(0.9, 7.8), 1, 0.9, 0xd99a45)
  painter.line(vec2(5, 8.7), vec2(5, 6.6), 0.05, slate)
  painter.disc(vec2(5, 6.5), 0.2, slate)
}

fn windmill(edit painter: Painter) {
  painter.stand_at(mill_at)
  painter.disc(vec2(0, mill_height - 0.2), 0.95, slate)
  painter.quad(vec2(-1.7, 0), vec2(1.7, 0), vec2(0.85, 6), vec2(-0.85, 6), 0x8a5a48)
  painter.box(vec2(0, 3), 3.8, 0.16, slate)
  painter.box(vec2(0, 4), 0.4, 0.6, slate)
}

pub fn paint_sails(edit painter: Painter, time: F32) {
  painter.stand_at(mill_at + vec2(0, mill_height))
  painter.haze = 0.3
  for k in 0..4 {
    painter.pose.turn = direction(time * 0.45 + F32(k) * F32(pi) / 2)
    painter.box(vec2(0.33, 0.7), 0.66, 2.6, 0xfffaf0)
    painter.line(Vec2.zero(), vec2(0, 3.4), 0.11, slate)
    for bar in 0..6 {
      painter.box(vec2(0.33, 0.7 + F32(bar) * 0.51), 0.7, 0.05, slate)
    }
  }

  painter.haze = 0
}
