// A late afternoon sky.
import shading { Rgb, Vec2, exp, noise, smoothstep, srgb, vec2 }

const horizon = srgb(0xffd29a)
const low_sky = srgb(0x9ccbd6)
const high_sky = srgb(0x3478b5)
const sunlight = srgb(0xfff0c8)
const cloud_shade = srgb(0xd9c3cc)
const sun = vec2(22, 12.5)

fn cloud_at(at: Vec2) -> F32 {
  noise(at) * 0.58 + noise(at * 2.3 + 7) * 0.27 + noise(at * 5.1 + 3) * 0.11 + noise(at * 11) * 0.04
}

pub fn color_at(point: Vec2, time: F32) -> Rgb {
  if point.y < 3 { return horizon }
  from_sun = (point - sun).length()
  air = horizon.mix(low_sky, smoothstep(3, 16, point.y)).mix(high_sky, smoothstep(9, 30, point.y))
  clear =
    air.mix(sunlight, exp(-from_sun * 0.2) * 0.9) + sunlight * smoothstep(1.35, 1.2, from_sun) * 0.5

  // A cloud is bright on the side where it thins toward the sun.
  at = vec2(point.x * 0.075 + time * 0.012 + 40, point.y * 0.24 + 20)
  cloud = cloud_at(at)
  lit = smoothstep(-0.07, 0.06, cloud - cloud_at(at + (sun - point) / (from_sun + 1) * 0.14))
  cover = smoothstep(0.56, 0.62, cloud - smoothstep(15, 7, point.y) * 0.25)
  clear.mix(cloud_shade.mix(sunlight, lit), cover * 0.85)
}
