// Draws the specks as one body of water. Each is spread into a soft blob, and the water is wherever
// the blobs add up to enough.
import gpu
import graphics { Extent, Fragment, Frame, RenderPass, Texture }
import shading { Quad, Rgba, Vec2, rgba, saturate, sin, smoothstep, srgb, transparent, vec2, white }
import ../physics/speck { Speck }
import ./camera { Camera }

const shallows = srgb(0x3fd0cf)
const midwater = srgb(0x0f8aa8)
const depths = srgb(0x0a3868)
const tint = srgb(0x68cfe8)
const foam = srgb(0xf4ffff)

// In both, red is the amount of water and green is the foam. The `broad` blobs are wide enough to
// tell a thin crest, which the light shines through, from the body of the river.
pub data Blobs { fine: Texture, broad: Texture }

pub fn spread(edit frame: Frame, camera: Camera, specks: gpu.Buffer<Speck>) -> Blobs {
  (width, height) = (frame.width, frame.height)
  Blobs {
    fine: add_up(edit frame, camera, specks, 0.3, width, height),
    broad: add_up(edit frame, camera, specks, 1.5, width / 8 + 1, height / 8 + 1),
  }
}

fn add_up(
  edit frame: Frame,
  camera: Camera,
  specks: gpu.Buffer<Speck>,
  radius: F32,
  width: Extent,
  height: Extent,
) -> Texture {
  frame.render_to_texture(width, height, transparent, (edit pass) => {
    pass.camera = camera.for_pass()
    pass.draw_quads(
      specks,
      :sum,
      speck => streak(speck, radius),
      (pixel, speck) => {
        amount = saturate(1 - (pixel.uv * 2 - 1).length_squared()).powi(2)
        rgba(amount, amount * speck.foam, 0, 0)
      },
    )
  })
}

// A drop in flight is drawn out along its path.
fn streak(speck: Speck, radius: F32) -> Quad {
  stretch =
    1 + smoothstep(0.7, 0.45, speck.density) * smoothstep(3, 10, speck.velocity.length()) * 0.5
  along = (speck.velocity + vec2(0.001, 0)).normalize_or_zero() * radius
  Quad { center: speck.at, across: along * stretch, down: along.perpendicular() / stretch }
}

pub fn draw(edit pass: RenderPass, blobs: Blobs, specks: gpu.Buffer<Speck>, time: F32) {
  (fine, broad) = (blobs.fine, blobs.broad)

  // Whatever is seen through the water is tinted first, or a pale hold would wash its color out.
  pass.fill_with_alpha(
    :multiply,
    pixel => white.mix(tint, cover_of(fine.sample(pixel.uv))).opaque(),
  )
  pass.fill_with_alpha(
    :alpha,
    pixel => body(fine.sample(pixel.uv), broad.sample(pixel.uv), pixel.position_2d(), time),
  )
  pass.draw_quads(
    specks,
    :alpha,
    speck => streak(speck, 0.06 + speck.foam * 0.05),
    (pixel, speck) => glint(pixel, speck),
  )
  pass.draw_quads(
    specks,
    :alpha,
    speck => spray_bounds(speck),
    (pixel, speck) => spray(pixel, speck),
  )
}

fn cover_of(fine: Rgba) -> F32 { smoothstep(0.5, 0.75, fine.r) }

fn body(fine: Rgba, broad: Rgba, point: Vec2, time: F32) -> Rgba {
  cover = cover_of(fine)
  if cover <= 0 { return foam.with_alpha(smoothstep(0, 22, broad.g) * 0.3) }

  slant = point.x - point.y * 0.45
  sunbeams = saturate(sin(slant * 0.9 + time * 0.4) * sin(slant * 0.37 - time * 0.23))
  daylight = smoothstep(-6.5, 0.5, point.y)
  thinness = smoothstep(78, 30, broad.r) * smoothstep(-4, -0.5, point.y)
  water = depths
    .mix(midwater, daylight)
    .mix(shallows, saturate(thinness * 0.8 + sunbeams * daylight * 0.14))

  rim = smoothstep(1.7, 1.0, fine.r) * smoothstep(-3, -1.5, point.y)
  whiteness = max(smoothstep(0.2, 0.95, fine.g / fine.r) * 0.9, rim * 0.6)
  water.mix(foam, whiteness).with_alpha(cover * (0.68 + 0.27 * smoothstep(-1.5, 0, point.y)))
}

// Each speck shows faintly within the water, and more brightly as it moves, so currents can be
// seen.
fn glint(pixel: Fragment, speck: Speck) -> Rgba {
  strength = speck.grain.powi(3) * 0.35
    + smoothstep(0.2, 4, speck.velocity.length()) * 0.45
    + speck.foam * 0.45
  shallows.mix(foam, speck.foam)
    .with_alpha(strength * smoothstep(1, 0.4, (pixel.uv * 2 - 1).length()))
}

// A foaming speck in the air is wrapped in fine spray, which is only for show.
fn spray_bounds(speck: Speck) -> Quad {
  flight = smoothstep(1, 0.7, speck.density) * smoothstep(1, 5, speck.velocity.length())
  Quad.rectangle(speck.at, vec2(1.9, 1.9) * (speck.foam * flight), speck.grain * 40)
}

fn spray(pixel: Fragment, speck: Speck) -> Rgba {
  var cover: F32 = 0
  for k in 1..=8 {
    drop = shading.direction(F32(k) * (2 + speck.grain)) * (0.1 + F32(k) * 0.1)
    cover += smoothstep(0.085 - F32(k) * 0.005, 0.02, (pixel.uv * 2 - 1 - drop).length())
  }

  foam.with_alpha(saturate(cover) * 0.85)
}
