// What a launch is measured by: the marked tilt, and the wet mark and its limit on the far bank.
import math { pi }
import shading { Vec2, direction, saturate, vec2 }
import ../design/orders { Order }
import ../physics/body { Body, Pose }
import ../physics/land
import ../rules/stars
import ../rules/trial { whole_degrees }
import ./painter { Painter }

const dial_radius: F32 = 8.5

// A point on the dial, this many degrees from upright toward the river.
fn on_dial(degrees: Int, outward: F32 = 0) -> Vec2 {
  direction(F32(90 - degrees) * F32(pi) / 180) * (dial_radius + outward)
}

// The dial travels with the ship and stays upright, while its pointer rolls with her.
pub fn paint_tilt_dial(edit painter: Painter, ship: Body, order: Order, since_launch: F32) {
  marked: Int = whole_degrees(order.marked_tilt)
  pivot = ship.pose.to_world(vec2(0, 3))
  painter.stand_at(pivot)

  // It fades in as she slides, and out again if she sinks or turns over.
  painter.opacity = saturate(min(since_launch - 2, ship.pose.to_world(vec2(0, 7)).y - 1.5))
  for degrees in -marked..marked {
    painter.line(on_dial(degrees), on_dial(degrees + 1), 0.07, 0xffffff)
    if degrees % 10 == 0 {
      painter.line(on_dial(degrees), on_dial(degrees, 0.3), 0.07, 0xffffff)
    }
  }

  for end in [-marked, marked] {
    painter.line(on_dial(end, -0.5), on_dial(end, 0.5), 0.26, 0xe8302a)
  }

  painter.pose = Pose { origin: pivot, turn: ship.pose.turn }
  painter.quad(
    on_dial(0, -0.1),
    on_dial(-2, -0.7),
    on_dial(2, -0.7),
    on_dial(0, -0.1),
    0x17263c,
    radius: 0.06,
  )
  painter.triangle(on_dial(0, -0.1), on_dial(-2, -0.7), on_dial(2, -0.7), 0xffd23f)
  painter.opacity = 1
}

// The page puts the mark's height in words here.
pub fn label_at(wet_height: F32) -> Vec2 { land.bank_at(wet_height) + vec2(2, 0) }

pub fn paint_wet_mark(edit painter: Painter, wet_height: F32) {
  painter.stand_at(land.bank_at(wet_height))
  painter.line(vec2(-2.5, 0), vec2(2, 0), 0.14, 0x7ff5f0)
}

// This is in meters.
pub fn wave_limit(order: Order) -> F32 {
  F32(stars.limit_on(order, :wet_mark) else panic("every order limits her wave")) / 100
}

// The page puts the limit in words to the left of this, where the wet mark's own never are.
pub fn limit_label_at(order: Order) -> Vec2 { land.bank_at(wave_limit(order)) - vec2(3.9, 0) }

// The limit is a checkered band with a star at its end. It's broader than the wet mark's line, so
// both show when they're level.
pub fn paint_wave_limit(edit painter: Painter, order: Order) {
  painter.stand_at(land.bank_at(wave_limit(order)))
  painter.box(vec2(-1.25, -0.2), 2.5, 0.4, 0x17263c)
  for k in 0..3 {
    painter.box(vec2(-2.05 + F32(k) * 0.8, -0.15), 0.45, 0.3, 0xffd23f)
  }

  center = vec2(-3.1, 0)
  painter.disc(center, 0.7, 0x17263c)
  for k in 0..5 {
    ray = direction(F32(90 + 72 * k) * F32(pi) / 180)
    side = ray.perpendicular() * 0.2
    painter.triangle(center + side, center + ray * 0.62, center - side, 0xffd23f)
  }
}
