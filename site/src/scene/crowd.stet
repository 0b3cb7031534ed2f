// The people who have come to watch. Those on the far bank shrink from a big wave, and everyone
// cheers a good launch.
import math { tau }
import shading { direction, fract, mix, random, saturate, sin, smoothstep, vec2 }
import ../physics/gauges { Swell }
import ../physics/land
import ./painter { Painter, festive_colors }
import ./wall

const coats: [u32; _] = [0xd8392b, 0x24508f, 0xf2b02e, 0x1f8a70, 0x7a3a86, 0xfffaf0, 0x2b2428]
const skins: [u32; _] = [0xf3c6a0, 0xc98b5e, 0x8a5636]
const dark: u32 = 0x232a3c

// `alarm` runs from 0 to 1, and `since_cheer` is in seconds.
pub data Crowd { alarm: F32 = 0, since_cheer: F32? = none }

pub fn Crowd.watch(edit self, swells: [Swell], seconds: F32) {
  is_threatened =
    swells[swells.size - 8..].any(swell => swell.height > 1.8 and swell.velocity.y > 1)
  @alarm = saturate(@alarm + seconds * (if is_threatened { 3 } else { -0.3 }))
  @since_cheer = @since_cheer.map(since => since + seconds)
}

pub fn Crowd.paint(self, edit painter: Painter, time: F32) {
  joy = smoothstep(12, 9, @since_cheer else 99)
  painter.haze = 0.08
  for k in 0..34 {
    painter.stand_at(
      vec2(F32(k) * 0.85 - 1 + sin(F32(k) * 1.1) * 0.5, wall.top),
      scale: 0.45 + random(k) * 0.15,
    )
    person(edit painter, k, joy, time)
  }

  painter.haze = 0
  fright = smoothstep(0, 0.6, @alarm)
  for k in 0..4 {
    x = land.crest.x + mix(0.9, 1.7, fright) + F32(k) * 0.7
    painter.stand_at(vec2(x, land.height_at(x)), scale: if k == 1 { 0.7 } else { 1 })
    person(edit painter, k, joy, time)
    if fright > 0 { umbrella(edit painter, festive_colors[k + 1], fright) }
  }
}

fn person(edit painter: Painter, number: Int, joy: F32, time: F32) {
  (coat, beat) = (coats[number % coats.size], sin(time * 7 + F32(number * number)))
  painter.pose.origin.y += max(beat, 0) * 0.3 * joy
  neck = vec2(sin(time * 0.8 + F32(number)) * 0.04, 1.2)
  for side in [F32(-1), 1] {
    painter.line(vec2(side * 0.1, 0.05), vec2(side * 0.08, 0.7), 0.15, dark)
    hand = vec2(side * 0.3, 0.72).mix(vec2(side * 0.42 + beat * 0.1, 1.85), joy)
    painter.line(neck + vec2(side * 0.16, 0), hand, 0.12, coat)
  }

  painter.line(vec2(0, 0.8), neck - vec2(0, 0.06), 0.44, coat)
  painter.disc(neck + vec2(0, 0.33), 0.17, skins[number % skins.size])
  painter.line(neck + vec2(-0.16, 0.47), neck + vec2(0.1, 0.49), 0.13, dark)
}

fn umbrella(edit painter: Painter, color: u32, opened: F32) {
  tip = vec2(-0.55, 2.25)
  painter.line(vec2(-0.1, 1), tip, 0.05, dark)
  for k in -2..2 {
    ribs = [k, k + 1].map(
      rib => direction(F32(rib) * 0.55 * opened - 1.2) * (0.42 + F32(rib * rib) * 0.11)
    )
    painter.quad(tip, tip + ribs[0], tip + ribs[1], tip, color, radius: 0.03)
  }
}

pub fn Crowd.paint_fireworks(self, edit painter: Painter) {
  since = @since_cheer else return
  for rocket in 0..18 {
    age = (since - F32(rocket) * 0.45) / 1.8
    if not (0 < age < 1) { continue }
    burst = vec2(2 + fract(F32(rocket) * 0.618 + 0.7) * 30, 9.3 + random(rocket) * 1.5)
    painter.stand_at(burst - vec2(0, age * age))
    painter.opacity = smoothstep(1, 0.6, age)
    for spark in 0..32 {
      ray = direction(F32(spark) * F32(tau) / 32) * ((1 - (1 - age).powi(3)) * F32(2 + spark % 2))
      painter.line(
        ray * (0.6 + age * 0.4),
        ray,
        0.13,
        festive_colors[(rocket + spark % 2) % festive_colors.size],
      )
    }
  }

  painter.opacity = 1
}
