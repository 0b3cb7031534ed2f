// The arcaded wall at the far end of the basin, against which the wave is seen.
import shading { Rgb, Vec2, abs, modulo, noise, smoothstep, srgb, vec2 }
import ../physics/land
import ./ground { masonry }

pub const top: F32 = 4
const bay: F32 = 5

const sandstone = srgb(0xd3a988)
const shade = srgb(0x96777f)
const weed = srgb(0x2f5550)
const near_field = srgb(0x9cb457)
const far_field = srgb(0xe0cd82)

fn arcade(point: Vec2) -> Rgb {
  x = modulo(point.x, bay) - bay / 2
  from_arch = vec2(x, max(point.y - 1.2, 0)).length() - 1.7
  recess = smoothstep(0.03, -0.03, from_arch) * (0.55 + 0.45 * smoothstep(-0.6, 0, from_arch))
  is_trim = point.y > top - 0.35 or abs(from_arch - 0.15) < 0.15
  stone = sandstone.mix(shade, recess) * (0.5 + 0.5 * masonry(point, vec2(1, 0.5)))
  if is_trim { stone * 1.25 } else { stone }
}

// Beyond the far bank, fields take the wall's place.
pub fn color_at(point: Vec2) -> Rgb {
  if point.x > land.crest_back.x {
    return near_field.mix(
      far_field,
      smoothstep(2, 4.6, point.y + noise(point * vec2(0.1, 5)) * 0.8),
    )
  }

  arcade(point).mix(weed, smoothstep(0.3, -0.3, point.y + noise(point * vec2(4, 1) + 90) * 0.3))
}
