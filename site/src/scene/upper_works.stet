// What stands on each ship's deck. It's further along the ship than the cut, so it has weight but
// the water doesn't touch it.
import shading { Vec2, fract, sin, vec2 }
import ../design/design { Design }
import ../design/orders { Order }
import ../physics/body { Pose }
import ../physics/weighing
import ./painter { Painter }

const white: u32 = 0xfffaf0
const ink: u32 = 0x1d2536
const glass: u32 = 0x2c6c94
const red: u32 = 0xd8392b
const yellow: u32 = 0xffb81f
const teak: u32 = 0x9a5528

pub fn paint(edit painter: Painter, order: Order, design: Design, ship: Pose, time: F32) {
  (low, high) = design.hull().bounds()
  full_beam: F32 = if order == :lightship { 7 } else { 8.6 }
  scale = min((high.x - low.x) / full_beam, 1)
  painter.stand_at(ship.to_world(weighing.deck_of(design)), scale: scale)
  painter.pose.turn = ship.turn
  match order {
    :tug => tug(edit painter, time)
    :ferry => ferry(edit painter, time)
    :coaler => coaler(edit painter, time)
    :crane => crane(edit painter, time)
    :lightship => lightship(edit painter, time)
    :yacht => yacht(edit painter, time)
  }
}

// Smoke rises and hooks hang by the world's vertical, and not by the ship's.
fn true_up(painter: Painter) -> Vec2 { vec2(painter.pose.turn.y, painter.pose.turn.x) }

// A cabin reaches a little below its `foot`, in case the deck is cambered.
fn cabin(edit painter: Painter, foot: Vec2, windows: Int, color: u32, roof: u32) {
  width = F32(windows) * 0.75 + 0.3
  painter.box(foot - vec2(0, 0.4), width, 1.8, color)
  painter.box(foot + vec2(0, 1.35), width + 0.5, 0.18, roof)
  for k in 0..windows {
    painter.box(foot + vec2((F32(k) - F32(windows - 1) / 2) * 0.75, 0.6), 0.5, 0.52, glass)
  }
}

fn mast(edit painter: Painter, height: F32, spread: F32, time: F32) {
  top = vec2(0, height)
  painter.line(Vec2.zero(), top + vec2(0, 0.6), 0.13, ink)
  painter.triangle(top, top + vec2(0, 0.6), top + vec2(-1.3, 0.3 + sin(time * 6) * 0.15), red)
  for side in [-spread, spread] { painter.bunting(top, vec2(side, -0.2), time) }
}

fn funnel(edit painter: Painter, x: F32, height: F32, color: u32, time: F32) {
  mouth = vec2(x, height)
  is_doused = true_up(painter).y < 0.3 or painter.pose.origin.y < 0
  for k in 0..(if is_doused { 0 } else { 9 }) {
    age = fract(time * 0.3 + F32(k) / 9)
    painter.opacity = (1 - age) * 0.6
    painter.disc(
      mouth + true_up(painter) * (age * 2.6) + vec2(sin(F32(k * k)) * 0.4 - age * 2, 0) * age,
      0.25 + age * 0.6,
      white,
    )
  }

  painter.opacity = 1
  painter.box(vec2(x, 0), 0.85, height, color)
  painter.box(mouth - vec2(0, 0.7), 0.85, 0.22, white)
  painter.box(mouth - vec2(0, 0.3), 0.92, 0.35, ink)
}

fn life_ring(edit painter: Painter, at: Vec2) {
  painter.disc(at, 0.3, red)
  painter.disc(at, 0.16, white)
}

fn tug(edit painter: Painter, time: F32) {
  mast(edit painter, 5, 4.2, time)
  funnel(edit painter, 0.9, 4, red, time)
  cabin(edit painter, vec2(0, 1.5), 3, teak, white)
  cabin(edit painter, Vec2.zero(), 5, white, red)
  life_ring(edit painter, vec2(-1.55, 1.85))
}

fn ferry(edit painter: Painter, time: F32) {
  mast(edit painter, 5.4, 4.4, time)
  for x in [F32(-1.2), 1.2] { funnel(edit painter, x, 4.4, yellow, time + x) }
  cabin(edit painter, vec2(0, 1.5), 7, white, 0x1f8a70)
  cabin(edit painter, Vec2.zero(), 9, white, 0x1f8a70)
  for x in [F32(-3.2), 3.2] { life_ring(edit painter, vec2(x, 1.85)) }
}

fn coaler(edit painter: Painter, time: F32) {
  mast(edit painter, 5, 4.2, time)
  cabin(edit painter, vec2(0, 2), 3, 0x2f9a6a, white)
  painter.triangle(vec2(-3.5, -0.2), vec2(3.5, -0.2), vec2(0, 2.3), ink)
  for k in 0..70 {
    x = shading.random(k) * 6.6 - 3.3
    y = (2.3 - x.abs() * 0.7) * shading.random(k + 70).sqrt()
    painter.disc(vec2(x, y), 0.2, if k % 3 == 0 { 0x4c5468 } else { 0x2c3244 })
  }
}

fn crane(edit painter: Painter, time: F32) {
  (heel, tip, gantry) = (vec2(0.8, 0.4), vec2(6.2, 5), vec2(-0.8, 4))
  painter.girder(heel, tip, 0.6, yellow)
  painter.girder(vec2(-0.8, 0), gantry, 0.6, yellow)
  painter.bunting(gantry, tip, time)
  painter.bunting(gantry, vec2(-4, -0.2), time)
  hook = tip - true_up(painter) * 2.6 + vec2(sin(time * 2) * 0.15, 0)
  painter.line(tip, hook, 0.06, ink)
  painter.disc(hook, 0.36, red)
  cabin(edit painter, Vec2.zero(), 4, yellow, ink)
}

fn lightship(edit painter: Painter, time: F32) {
  lamp = vec2(0, 4.5)
  beam = vec2(sin(time * 0.9) * 9, 0)
  painter.opacity = 0.09
  for k in 1..=6 {
    reach = F32(k) / 6
    painter.triangle(
      lamp,
      lamp + (beam + vec2(0, 1)) * reach,
      lamp + (beam - vec2(0, 1)) * reach,
      0xfff6c0,
    )
  }

  painter.opacity = 1
  for side in [F32(-3.3), 3.3] { painter.bunting(vec2(0, 3.9), vec2(side, -0.2), time) }
  for k in 0..5 {
    painter.box(vec2(0, F32(k) * 0.8), 1, 0.8, if k % 2 == 0 { red } else { white })
  }

  painter.box(vec2(0, 4), 1.1, 1, 0xffe76a)
  painter.box(vec2(0, 3.9), 1.9, 0.16, ink)
  painter.triangle(vec2(-0.85, 5), vec2(0.85, 5), vec2(0, 5.7), red)
  cabin(edit painter, Vec2.zero(), 3, white, red)
}

fn yacht(edit painter: Painter, time: F32) {
  painter.triangle(vec2(-0.15, 1.9), vec2(-0.15, 6), vec2(-3.2, 1.9), 0xe0603a)
  painter.triangle(vec2(0.15, 1.7), vec2(0.15, 5.4), vec2(2.6, 1.2), white)
  painter.line(vec2(0, 1.85), vec2(-3.4, 1.85), 0.12, teak)
  mast(edit painter, 6, 4.6, time)
  cabin(edit painter, vec2(0, -0.4), 4, teak, white)
}
