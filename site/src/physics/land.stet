// The shape of the ground. The origin is where the river's usual level meets the yard's quay.
import shading { Vec2, vec2 }
import ../geometry { Segment }

pub const gravity: F32 = 9.8

pub const slip_head = vec2(-18, 3.6)
pub const slip_end = vec2(0, 1.4)
pub const bed_level: F32 = -6
pub const bank_foot = vec2(24, bed_level)
pub const bank_knee = vec2(26.6, -1.5)
pub const crest = vec2(33, 5.2)
pub const crest_back = vec2(37, 5.2)
pub const meadow = vec2(41, 2.6)

// Water stops at these, which are out of sight on most screens.
pub const west_end: F32 = -30
pub const east_end: F32 = 46

pub const slip_slope = (slip_end.y - slip_head.y) / (slip_end.x - slip_head.x)

pub const profile: [Vec2; _] = [
  vec2(-300, slip_head.y),
  slip_head,
  slip_end,
  vec2(0, bed_level),
  bank_foot,
  bank_knee,
  crest,
  crest_back,
  meadow,
  vec2(300, meadow.y),
]

pub fn height_at(x: F32) -> F32 {
  var height = slip_head.y
  for k in 1..profile.size {
    (from, to) = (profile[k - 1], profile[k])
    if from.x < x <= to.x {
      height = from.y + (to.y - from.y) * (x - from.x) / max(to.x - from.x, 0.001)
    }
  }

  height
}

// The distance to the ground, which is negative beneath it.
pub fn distance(point: Vec2) -> F32 {
  var nearest: F32 = 1000
  for k in 1..profile.size {
    nearest = min(nearest, Segment { from: profile[k - 1], to: profile[k] }.distance(point))
  }

  if point.y < height_at(point.x) { -nearest } else { nearest }
}

// The basin reaches from the quay to the crest of the far bank.
pub fn is_over_land(point: Vec2) -> Bool { point.x < slip_end.x or point.x > crest.x }

// The point on the face of the far bank at this height.
pub fn bank_at(height: F32) -> Vec2 {
  bank_knee.mix(crest, (height - bank_knee.y) / (crest.y - bank_knee.y))
}
