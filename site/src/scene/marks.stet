// What a launch is measured by: the marked tilt, and the wet mark on the far bank.
import math { pi }
import shading { Vec2, direction, saturate, vec2 }
import ../physics/body { Body, Pose }
import ../physics/land
import ./painter { Painter }

const dial_radius: F32 = 8.5

// A point on the dial, this many degrees from upright toward the river.
fn on_dial(degrees: Int, outward: F32 = 0) -> Vec2 {
  direction(F32(90 - degrees) * F32(pi) / 180) * (dial_radius + outward)
}

// The dial travels with the ship and stays upright, while its pointer rolls with her.
pub fn paint_tilt_dial(edit painter: Painter, ship: Body, marked: Int, since_launch: F32) {
  pivot = ship.pose.to_world(vec2(0, 3))
  painter.stand_at(pivot)

  // It fades in as she slides, and out again if she sinks or turns over.
  painter.opacity = saturate(min(since_launch - 2, ship.pose.to_world(vec2(0, 7)).y - 1.5))
  for degrees in -marked..marked {
    painter.line(on_dial(degrees), on_dial(degrees + 1), 0.07, 0xffffff)
    if degrees % 10 == 0 {
      painter.line(on_dial(degrees), on_dial(degrees, 0.3), 0.07, 0xffffff)
    }
  }

  for end in [-marked, marked] {
    painter.line(on_dial(end, -0.5), on_dial(end, 0.5), 0.26, 0xe8302a)
  }

  painter.pose = Pose { origin: pivot, turn: ship.pose.turn }
  painter.quad(
    on_dial(0, -0.1),
    on_dial(-2, -0.7),
    on_dial(2, -0.7),
    on_dial(0, -0.1),
    0x17263c,
    radius: 0.06,
  )
  painter.triangle(on_dial(0, -0.1), on_dial(-2, -0.7), on_dial(2, -0.7), 0xffd23f)
  painter.opacity = 1
}

// The page puts the mark's height in words here.
pub fn label_at(wet_mark: F32) -> Vec2 { land.bank_at(wet_mark) + vec2(2, 0) }

pub fn paint_wet_mark(edit painter: Painter, wet_mark: F32) {
  painter.stand_at(land.bank_at(wet_mark))
  painter.line(vec2(-2.5, 0), vec2(2, 0), 0.14, 0x7ff5f0)
}
