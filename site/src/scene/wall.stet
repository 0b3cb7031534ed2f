// The arcaded wall at the far end of the basin, against which the wave is seen.
import gpu
import graphics { RenderPass }
import shading { Rgb, Vec2, abs, modulo, noise, smoothstep, srgb, vec2 }
import ../physics/land
import ./ground { masonry, wetted }

pub const top: F32 = 4
const bay: F32 = 5

const sandstone = srgb(0xd3a988)
const shade = srgb(0x96777f)
const weed = srgb(0x62b0b0)
const near_field = srgb(0x9cb457)
const far_field = srgb(0xe0cd82)

fn arcade(point: Vec2) -> Rgb {
  x = modulo(point.x, bay) - bay / 2
  from_arch = vec2(x, max(point.y - 1.2, 0)).length() - 1.7
  recess = smoothstep(0.03, -0.03, from_arch) * (0.55 + 0.45 * smoothstep(-0.6, 0, from_arch))
  is_trim = point.y > top - 0.35 or abs(from_arch - 0.15) < 0.15
  stone = sandstone.mix(shade, recess) * (0.5 + 0.5 * masonry(point, vec2(1, 0.5)))
  if is_trim { stone * 1.25 } else { stone }
}

// The far bank curves away behind the cut, and shows its paved face, with a line for each meter.
fn bank_face(point: Vec2) -> Rgb {
  line = smoothstep(0.44, 0.47, abs(modulo(point.y, 1) - 0.5))
  (ground.paving * (0.35 + 0.45 * masonry(point, vec2(0.7, 0.25)))).mix(shading.white, line)
}

pub fn draw(edit pass: RenderPass, high_water: gpu.Buffer<F32>, wet_height: F32) {
  pass.fill_with_alpha(:alpha, pixel => {
    point = pixel.position_2d()
    color_at(point, tide_line_at(high_water.items(), point.x), wet_height)?.opaque()
      else shading.transparent
  })
}

// `tide_line` is the highest that the water has stood against the wall here.
fn color_at(point: Vec2, tide_line: F32, wet_height: F32) -> Rgb? {
  is_bank = land.bank_at(point.y).x - 2.5 < point.x < land.crest_back.x
  if point.y > (if is_bank { land.crest.y } else { top }) { return none }

  // Beyond the far bank, fields take the wall's place.
  if point.x > land.crest_back.x {
    return near_field.mix(
      far_field,
      smoothstep(2, 4.6, point.y + noise(point * vec2(0.1, 5)) * 0.8),
    )
  }

  ragged = noise(point * vec2(4, 1) + 90) * 0.3
  stone = if is_bank {
    wetted(bank_face(point), wet_height - point.y)
  } else {
    dry = arcade(point)
    dry.mix(wetted(dry, tide_line - point.y + ragged - 0.15), 0.6)
  }

  stone.mix(stone * weed, smoothstep(0.3, -0.3, point.y + ragged))
}

// `heights` has one for the middle of each meter of the basin. This blends them for any place.
fn tide_line_at(heights: [F32], x: F32) -> F32 {
  left = (x - 0.5).to_int_clamped(0, 100)
  here = heights.get(left) else 0
  shading.mix(here, heights.get(left + 1) else here, shading.saturate(x - 0.5 - F32(left)))
    + min(x, 0) * 0.3
}
