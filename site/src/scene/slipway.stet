// The timber that the ship stands on, and the ropes that check her.
import shading { Vec2, vec2 }
import ../design/design { Design }
import ../physics/body { Body, Mass, Pose }
import ../physics/land
import ../physics/ship { berth, cradle_half_width, runner_at }
import ./painter { Painter }

const timber: u32 = 0x7a4726
const pale_timber: u32 = 0xb9793c
const block_color: u32 = 0xe8483a

pub const blocks_at = berth.to_world(runner_at(cradle_half_width + 0.5))

// Once the ship has left it, the cradle is only for show. It sinks, and settles on the bed.
pub fn sink_cradle(edit cradle: Body, seconds: F32) {
  cradle.mass = Mass {}
  room = cradle.pose.origin.y - land.bed_level - 0.9
  cradle.velocity = cradle.velocity.mix(vec2(0, -min(room, 1.5)), 3 * seconds)
  cradle.spin = -land.slip_slope - cradle.angle
  cradle.advance(seconds)
}

// Each post reaches up to the hull, whatever its shape.
pub fn paint_cradle(edit painter: Painter, design: Design, pose: Pose) {
  painter.pose = pose
  hull = design.hull()
  for k in 0..7 {
    foot = runner_at(F32(k) - 3) + vec2(0, 0.15)
    (head, _) = hull.span_at(foot.x) else continue
    painter.line(runner_at(foot.x * 0.67) + vec2(0, 0.15), head, 0.12, pale_timber)
    painter.line(foot, head, 0.24, timber)
  }

  (upper, lower) = (runner_at(-cradle_half_width), runner_at(cradle_half_width))
  painter.quad(upper, lower, lower + vec2(0, 0.32), upper + vec2(0, 0.32), timber)
}

// `since` is how long ago they were knocked away.
pub fn paint_blocks(edit painter: Painter, since: F32) {
  for k in 0..3 {
    flung = vec2(5.5 + F32(k) * 1.3, 4 + F32(k) * 1.5)
    at = blocks_at
      + vec2(0, 0.17 + F32(k) * 0.33)
      + (flung - vec2(0, land.gravity * since / 2)) * since
    if at.y < -0.5 { continue }
    painter.pose = Pose {
      origin: at,
      turn: shading.direction(land.slip_slope - since * F32(4 + k * 3)),
    }

    painter.box(vec2(0, -0.15), 0.9 - F32(k) * 0.15, 0.3, block_color)
  }
}

pub fn paint_warps(edit painter: Painter, deck: Vec2) {
  painter.stand_at(Vec2.zero())
  for bollard in [vec2(-17, land.height_at(-17)), land.crest + vec2(0.4, 0)] {
    top = bollard + vec2(0, 0.45)
    painter.opacity = 0.7
    painter.rope(top, deck, (top - deck).length() * 0.025, 0x4a3b3b)
    painter.opacity = 1
    painter.box(bollard, 0.3, 0.55, 0x2b2428)
    painter.line(top + vec2(-0.14, 0.12), top + vec2(0.14, 0.12), 0.2, 0x2b2428)
  }
}
