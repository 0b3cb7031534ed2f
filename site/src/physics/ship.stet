// The ship as a rigid body. She rides upright down the slip on a wedge of timber, her cradle, which
// drops away once it has left the edge.
import shading { Vec2, clamp, vec2 }
import ../design/design { Design }
import ./body { Body, Mass, Pose }
import ./field { Field }
import ./land
import ./plating

// The cradle's runner lies on the slip this far below her keel.
const cradle_height: F32 = 1.0
pub const cradle_half_width: F32 = 3.5

// Where she stands on the slip until the blocks are knocked away.
pub const berth = Pose { origin: vec2(-9, land.height_at(-9) + cradle_height) }

const tallow_friction: F32 = 0.045
const ground_friction: F32 = 0.4

// Each point that touches the ground is a spring. These are for each tonne that she weighs, so
// ships of all sizes sink in equally.
const contact_stiffness: F32 = 350
const contact_damping: F32 = 5

// A few layers of specks that are caught under a hull jam, and bear it as sand would. So with less
// water than this beneath her, it may be the bed that holds her up.
const least_water: F32 = 1

// Her warps, which are ropes to both banks, check her and bring her to midstream.
const midstream: F32 = 12
const strongest_haul: F32 = 0.6

// `runner` and `skin` are the points of the cradle and of the hull that can touch the ground.
pub type Ship {
  pub body: Body,
  pub readonly is_on_cradle: Bool = true,
  pub readonly is_touching: Bool = false,
  runner: List<Vec2>,
  skin: List<Vec2>,
}

pub fn runner_at(x: F32) -> Vec2 { vec2(x, x * land.slip_slope - cradle_height) }

pub fn Ship.new(design: Design, mass: Mass) -> Ship {
  Ship {
    body: Body { mass, pose: berth },
    runner: List.filled_by(21, k => runner_at((F32(k) / 10 - 1) * cradle_half_width)),
    skin: design.hull().edges.flat_map(edge => edge.points(0.3)),
  }
}

pub fn Ship.highest_point(self) -> F32 {
  @skin.map(point => @body.pose.to_world(point).y).max() else panic("a hull has corners")
}

// How far she reaches toward the far bank.
pub fn Ship.furthest_across(self) -> F32 {
  @skin.map(point => @body.pose.to_world(point).x).max() else panic("a hull has corners")
}

pub fn Ship.is_near_bed(self) -> Bool {
  @skin.any(local => {
    point = @body.pose.to_world(local)
    not land.is_over_land(point) and point.y < land.height_at(point.x) + least_water
  })
}

pub fn Ship.advance(edit self, ground: Field, seconds: F32) {
  @body.velocity.y -= land.gravity * seconds
  if @is_on_cradle {
    _ = rest_on(edit @body, ground, @runner, 0, tallow_friction, seconds)
    @is_on_cradle = @body.pose.to_world(@runner[0]).x < land.slip_end.x
  } else {
    haul = (midstream - @body.center().x) * 0.08 - @body.velocity.x * 0.2
    @body.velocity.x += clamp(haul, -strongest_haul, strongest_haul) * seconds
  }

  @is_touching =
    rest_on(edit @body, ground, @skin, plating.half_thickness, ground_friction, seconds)
  @body.advance(seconds)
}

// Pushes the body out of the ground, and returns whether any of the points was touching it.
fn rest_on(
  edit body: Body,
  ground: Field,
  points: [Vec2],
  radius: F32,
  friction: F32,
  seconds: F32,
) -> Bool {
  var is_touching = false
  for local in points {
    point = body.pose.to_world(local)
    clearance = ground.at(point)
    if clearance.gap >= radius { continue }
    (normal, velocity) = (clearance.normal.normalize_or_zero(), body.velocity_at(point))
    bearing =
      max((radius - clearance.gap) * contact_stiffness - velocity.dot(normal) * contact_damping, 0)
    sliding = velocity - normal * velocity.dot(normal)
    rubbing = sliding * (friction / max(sliding.length(), 0.2))
    body.push(point, (normal - rubbing) * (bearing * body.mass.total * seconds))
    is_touching = true
  }

  is_touching
}
