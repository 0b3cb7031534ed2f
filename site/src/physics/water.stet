// The river, as specks that push each other apart where they're crowded. The method is smoothed
// particle hydrodynamics, with Wendland's kernel. Nothing here knows of waves or of buoyancy, which
// both come of that pushing.
import math { pi }
import shading { Vec2, saturate, smoothstep, vec2 }
import ../rules/ledger { SpeckId, speck_count }
import ./field { Clearance }
import ./land
import ./neighbors { Neighbors }
import ./speck { Speck, area, reach, spacing }

// This is the square of the speed of sound. Stiffer water would need shorter steps.
const stiffness: F32 = 2600

// This hushes sound waves, and leaves the waves on the surface alone.
const squeeze_damping: F32 = 3
const viscosity: F32 = 0.4

// A solid's surface is a stiff cushion, this thick, which stops drops that have no pressure.
const cushion = spacing * 0.4
const cushion_stiffness: F32 = 20_000
const cushion_damping: F32 = 120

// A solid crowds a speck that touches it by this much, about as water in its place would.
const solid_crowding: F32 = 0.55

const top_speed: F32 = 22
const kernel_scale = 7 * area / (F32(pi) * reach * reach)

// A speck near a solid whose surface moves at `velocity`. Water.flow fills in `force`, which is how
// hard the speck pushes back.
pub data Touch {
  speck: Size,
  clearance: Clearance,
  velocity: Vec2,
  roughness: F32,
  force: Vec2 = Vec2.zero(),
}

// `slopes` has, for each pair of neighbors, how fast their crowding falls as they move apart.
pub type Water {
  pub readonly specks: List<Speck>,
  nearby: Neighbors = Neighbors {},
  slopes: List<Vec2> = [],
  crowding: List<F32> = List.filled(speck_count, 0),
}
  claim @specks.size == speck_count

// Fills the basin in rows from the bed. The lower rows are closer, as the weight above makes them.
pub fn Water.new() -> Water {
  var specks = List<Speck>(), row = 0, y = land.bed_level + spacing * 0.45
  while specks.size < speck_count {
    places = row_of_places(y, row % 2 == 1)
    count = min(places.size, speck_count - specks.size)
    specks.append(List.filled_by(count, k => Speck {
      at: places[k * places.size / count],
      density: 1 - y * land.gravity / stiffness,
    }))

    y += area / spacing * (1.014 + y * land.gravity / stiffness)
    row += 1
  }

  for id, edit speck in specks { speck.grain = shading.random(id) }
  Water { specks }
}

fn row_of_places(y: F32, is_staggered: Bool) -> List<Vec2> {
  var places = List<Vec2>(), at = vec2(spacing * (if is_staggered { 0.9 } else { 0.4 }), y)
  while land.distance(at) > spacing * 0.35 and at.x < land.crest.x {
    places.push(at)
    at.x += spacing
  }

  places
}

// Neighbors change slowly, so one search serves for several calls of `flow`.
pub fn Water.find_neighbors(edit self) {
  @nearby.find(@specks)
  @slopes.grow_by(max(@nearby.others.size - @slopes.size, 0), Vec2.zero())
}

// Moves the water on by a few thousandths of a second.
pub fn Water.flow(edit self, edit touches: [Touch], seconds: F32) {
  @crowding.fill(kernel_scale)
  measure_pairs(@specks, @nearby, edit @slopes, edit @crowding)
  for touch in touches {
    @crowding[touch.speck] += nearness(touch).powi(4) * solid_crowding
  }

  for id, edit speck in @specks {
    squeeze = (@crowding[id] - speck.density) / seconds
    speck.density = @crowding[id]
    speck.pressure = max((speck.density - 1) * stiffness + squeeze * squeeze_damping, 0)
  }

  push_pairs(edit @specks, @nearby, @slopes, seconds)
  for edit touch in touches {
    edit speck = @specks[touch.speck]
    push = push_from_solid(speck, touch)
    speck.velocity += push * seconds
    touch.force = push * -area
  }

  for edit speck in @specks { drift(edit speck, seconds) }
}

// Water turns white where it's both fast and broken, and clears again in a second or two.
pub fn Water.froth(edit self, seconds: F32) {
  for edit speck in @specks {
    churn = smoothstep(0.97, 0.75, speck.density) * smoothstep(1.8, 5, speck.velocity.length())
    speck.foam = saturate(speck.foam + (churn * 7 - 0.55) * seconds)
  }
}

// Drags the water around `at` toward this velocity.
pub fn Water.stir(edit self, at: Vec2, velocity: Vec2) {
  for edit speck in @specks {
    speck.velocity =
      speck.velocity.mix(velocity, smoothstep(1.7, 0.3, (speck.at - at).length()) * 0.3)
  }
}

pub fn Water.put_back(edit self, id: SpeckId, at: Vec2, velocity: Vec2) {
  @specks[id] = Speck { ..@specks[id], at, velocity }
}

fn measure_pairs(specks: [Speck], nearby: Neighbors, edit slopes: [Vec2], edit crowding: [F32]) {
  for group in nearby.groups {
    here = specks[group.speck].at
    var total: F32 = 0
    for pair in group.first..group.end {
      other = nearby.others[pair]
      apart = here - specks[other].at
      distance = apart.length_squared().sqrt() * (1 / reach)
      near = if distance < 1 { 1 - distance } else { 0 }
      cubed = near * near * near * kernel_scale
      weight = cubed * near * (1 + 4 * distance)
      total += weight
      crowding[other] += weight
      slopes[pair] = apart * (cubed * (20 / (reach * reach)))
    }

    crowding[group.speck] += total
  }
}

fn push_pairs(edit specks: [Speck], nearby: Neighbors, slopes: [Vec2], seconds: F32) {
  for group in nearby.groups {
    (velocity, pressure) = (specks[group.speck].velocity, specks[group.speck].pressure)
    var total = Vec2.zero()
    for pair in group.first..group.end {
      edit other = specks[nearby.others[pair]]
      closing = (other.velocity - velocity).dot(slopes[pair])
      push = slopes[pair] * ((pressure + other.pressure + closing * viscosity) * seconds)
      total += push
      other.velocity -= push
    }

    specks[group.speck].velocity += total
  }
}

fn nearness(touch: Touch) -> F32 { max(1 - touch.clearance.gap / reach, 0) }

fn push_from_solid(speck: Speck, touch: Touch) -> Vec2 {
  (normal, depth) = (touch.clearance.normal, cushion - touch.clearance.gap)
  push = normal * (speck.pressure * nearness(touch).powi(3) * (4 * solid_crowding / reach))
  if depth <= 0 { return push }
  slip = speck.velocity - touch.velocity
  bounce = max(depth * cushion_stiffness - slip.dot(normal) * cushion_damping, 0)
  push + normal * bounce - slip * touch.roughness
}

fn drift(edit speck: Speck, seconds: F32) {
  speck.velocity.y -= land.gravity * seconds
  if speck.velocity.length_squared() > top_speed * top_speed {
    speck.velocity = speck.velocity.normalize_or_zero() * top_speed
  }

  speck.at += speck.velocity * seconds
  if not (land.west_end <= speck.at.x <= land.east_end) {
    speck.at.x -= speck.velocity.x * seconds
    speck.velocity.x = 0
  }
}
