// The ground, cut open to show its layers.
import shading {
  Rgb, Rgba, Vec2, abs, floor, fract, noise, random, smoothstep, srgb, transparent, vec2,
}
import ../physics/land

const clay = srgb(0xa5683f)
const loam = srgb(0x7d4a33)
const bedrock = srgb(0x2e2029)
const sand = srgb(0xcfa968)
const concrete = srgb(0xcfc4b2)
const brick = srgb(0xa8503a)
pub const paving = srgb(0xeadcc0)
const wet_tint = srgb(0x86a0bd)
const grass = srgb(0x74a83c)

// A random number for each square of a grid.
fn pick(at: Vec2) -> F32 { random((floor(at.x) * 131 + floor(at.y)).to_int_clamped()) }

// The brightness of a wall whose stones are of this size, and laid in staggered courses.
pub fn masonry(point: Vec2, size: Vec2) -> F32 {
  at = point / size + vec2(floor(point.y / size.y) * 0.5, 0)
  inset = (vec2(0.5, 0.5) - (at.map(fract) - 0.5).abs()) * size
  (0.86 + pick(at) * 0.2) * (0.68 + 0.32 * smoothstep(0, 0.05, min(inset.x, inset.y)))
}

// `depth` is how far below the highest water the stone has been.
pub fn wetted(stone: Rgb, depth: F32) -> Rgb {
  stone.mix(stone * wet_tint, smoothstep(-0.03, 0.03, depth))
}

fn earth(point: Vec2) -> Rgb {
  layer = point.y * 0.6 + noise(vec2(point.x * 0.11 + 50, point.y * 0.2 + 50)) * 1.5
  soil = clay.mix(loam, pick(vec2(3, layer))) * (0.94 + noise(point * 5 + 900) * 0.12)

  at = point * vec2(0.9, 1.4)
  offset = vec2(pick(at + 17), pick(at + 41)) * 0.5 + 0.25
  pebble = smoothstep(0.02, -0.02, (at.map(fract) - offset).length() - (pick(at) - 0.6) * 0.55)
  (soil * (1 + pebble * 0.6)).mix(bedrock, smoothstep(3, -11, point.y))
}

// What the ground is faced with here, and how thickly.
fn facing(point: Vec2, wet_height: F32) -> (Rgb, F32) {
  if point.x > land.crest.x { return (grass, 0.35 + noise(vec2(point.x * 3, 0)) * 0.2) }
  if point.x > land.bank_foot.x and point.y > land.bed_level {
    up_bank = (land.crest - land.bank_knee).normalize_or_zero()
    along = (point - land.crest).rotate(vec2(up_bank.x, -up_bank.y))
    return (wetted(paving * masonry(along, vec2(0.8, 0.5)), wet_height - point.y), 1)
  }

  if point.x > 0 or point.y < land.bed_level {
    return (sand * (0.5 + noise(point * 6 + 90) * 0.15), 0.5)
  }

  if point.x > -1.4 and point.y < land.height_at(point.x) - 0.55 {
    return (brick * masonry(point, vec2(0.7, 0.35)), 1.4)
  }

  (concrete * (0.92 + noise(point * 4 + 900) * 0.1), 0.55)
}

// `blur` is the size of a pixel.
pub fn color_at(point: Vec2, wet_height: F32, blur: F32) -> Rgba {
  if point.y > land.crest.y + blur { return transparent }
  depth = -land.distance(point)
  if depth < -blur { return transparent }
  (face, thickness) = facing(point, wet_height)
  shadow = 1 - 0.35 * smoothstep(0.5, 0, abs(depth - thickness))
  color = face.mix(earth(point) * shadow, smoothstep(-blur, blur, depth - thickness))
  color.with_alpha(smoothstep(-blur, blur * 0.5, depth))
}
