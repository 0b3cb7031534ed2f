// Ducks, fish, weed and gulls. None of them has any effect on the water.
import shading { Vec2, clamp, cos, mix, random, sin, vec2 }
import ../physics/gauges { Swell }
import ../physics/land
import ./painter { Painter }

// A duck takes off when the ship's center is this near, or when the water is this fast.
const too_near: F32 = 7.5
const too_rough: F32 = 3
const flying_height: F32 = 8.5

// `home` is how far across the river it likes to sit, and `flight` is how many more seconds it
// means to stay up.
pub data Duck { home: F32, at: Vec2, size: F32, flight: F32 = 0, is_afloat: Bool = true }

pub fn ducks() -> List<Duck> {
  List.filled_by(3, k => {
    home = 23 + F32(k) * 1.4
    Duck { home, at: vec2(home, 0.1), size: 1.1 - F32(k) * 0.15 }
  })
}

pub fn Duck.ride(edit self, swells: [Swell], ship: Vec2, seconds: F32) {
  left = (@at.x - 0.5).to_int_clamped(0, swells.size - 2)
  surface = mix(swells[left].height, swells[left + 1].height, @at.x - 0.5 - F32(left)) + 0.22
  is_startled = (ship.x - @at.x).abs() < too_near or swells[left].velocity.length() > too_rough
  @flight = if is_startled { 2 * @size } else { max(@flight - seconds, 0) }

  climb = if @flight > 0 { (flying_height * @size - @at.y) * 1.2 } else { -2.5 }
  @at += vec2((@home - @at.x) * 0.6, climb) * seconds
  @is_afloat = @at.y < surface + 0.3
  if @is_afloat {
    @at.x = clamp(@at.x + swells[left].velocity.x * seconds, 1, land.crest.x - 1)
  }

  @at.y = max(@at.y, surface)
}

pub fn Duck.paint(self, edit painter: Painter, time: F32) {
  painter.stand_at(@at, scale: @size)
  head = if @is_afloat { vec2(-0.28, 0.5) } else { vec2(-0.55, 0.28) }
  wing_tip = if @is_afloat {
    vec2(0.38, 0.32)
  } else {
    vec2(0.2, 0.2 + sin(time * 20 + @home) * 0.65)
  }

  painter.triangle(vec2(0.1, 0), vec2(0.58, 0.38), vec2(0.1, 0.3), 0xfffaf0)
  painter.line(vec2(-0.15, 0.14), vec2(0.18, 0.14), 0.38, 0xfffaf0)
  painter.line(head, head + vec2(-0.26, -0.04), 0.09, 0xff8a1f)
  painter.line(vec2(-0.22, 0.2), head, 0.15, 0xfffaf0)
  painter.disc(head, 0.15, 0x167a4e)
  painter.triangle(vec2(-0.15, 0.24), vec2(0.2, 0.1), wing_tip, 0x8a6448)
}

// The time alone says where the rest are.
pub fn paint_others(edit painter: Painter, time: F32) {
  for k in 0..22 { weed(edit painter, k, time) }
  for k in 0..9 { fish(edit painter, k, time) }
  for k in 0..5 { gull(edit painter, k, time) }
}

fn weed(edit painter: Painter, number: Int, time: F32) {
  root = vec2(1 + F32(number / 4) * 4.3 + random(number) * 1.2, land.bed_level)
  painter.stand_at(root, scale: 0.6 + random(number + 30) * 0.8)
  joints = List.filled_by(5, k => vec2(sin(time + F32(number - k)) * 0.06 * F32(k), F32(k) * 0.35))
  for k in 1..5 {
    painter.line(joints[k - 1], joints[k], 0.18 - F32(k) * 0.03, 0x80f070)
  }
}

// A fish narrows as it turns to face the other way.
fn fish(edit painter: Painter, number: Int, time: F32) {
  lap = time * 0.11 + F32(number) * 0.09 + F32(number / 5) * 2.6
  painter.stand_at(vec2(12.5 + sin(lap) * 9.5, -4.6 + random(number) * 1.6 + sin(lap * 5) * 0.3))
  painter.scale.x = clamp(cos(lap) * 6, -1, 1)
  beat = vec2(sin(time * 8 + F32(number)) * 0.05, 0)
  painter.quad(
    vec2(0.3, 0),
    vec2(0.08, 0.09),
    vec2(-0.3, 0),
    vec2(0.08, -0.09),
    0xffffff,
    radius: 0.05,
  )
  painter.triangle(vec2(-0.25, 0), vec2(-0.55, 0.17) + beat, vec2(-0.55, -0.17) + beat, 0xffffff)
}

fn gull(edit painter: Painter, number: Int, time: F32) {
  lap = time * (0.07 + random(number) * 0.05) + F32(number) * 1.9
  painter.stand_at(vec2(15 + sin(lap) * 17, 12.5 + F32(number) + sin(lap * 2.3) * 1.5))
  beat = sin(time * 5 + F32(number)) * max(sin(lap * 9), 0.15)
  for side in [F32(-1), 1] {
    elbow = vec2(side * 0.28, 0.14 + beat * 0.12)
    painter.line(Vec2.zero(), elbow, 0.11, 0xffffff)
    painter.line(elbow, vec2(side * 0.66, 0.03 + beat * 0.35), 0.07, 0x55627c)
  }
}
