// The part of the world that the window shows.
import shading { Camera2d, Vec2, clamp, mix, smoothstep, vec2 }

pub data Camera { center: Vec2, size: Vec2 }

// The whole yard, closing in on the river as the ship slides down to it. A narrow window shows just
// the part around the ship. `aspect` is the window's width over its height.
pub fn Camera.wide(aspect: F32, ship_x: F32) -> Camera {
  afloat = smoothstep(-9, 7, ship_x)
  (left, right) = (mix(-18.5, -4, afloat), mix(40, 38.5, afloat))
  needed = clamp(aspect * 40, mix(26, 37, afloat), right - left)
  height = max(needed / aspect, mix(32, 26, afloat))
  x = mix(left + needed / 2, right - needed / 2, smoothstep(-9, 10, ship_x))
  Camera { center: vec2(x, mix(5.5, height * 0.14, afloat)), size: vec2(height * aspect, height) }
}

// The drawing board, whose foot is at `keel`.
pub fn Camera.close(aspect: F32, keel: Vec2) -> Camera {
  height = max(13.5 / aspect, 15)
  Camera { center: keel + vec2(0, 3.6), size: vec2(height * aspect, height) }
}

// A place in the window runs from (0, 0) at its top left to (1, 1).
pub fn Camera.to_world(self, place: Vec2) -> Vec2 {
  @center + (place - 0.5) * vec2(@size.x, -@size.y)
}

pub fn Camera.to_window(self, point: Vec2) -> Vec2 {
  (point - @center) / vec2(@size.x, -@size.y) + 0.5
}

// A pass's y runs down, so its height is negative.
pub fn Camera.for_pass(self) -> Camera2d {
  Camera2d { top_left: @to_world(Vec2.zero()), size: vec2(@size.x, -@size.y) }
}

pub fn Camera.toward(self, goal: Camera, seconds: F32) -> Camera {
  share = 1 - (-6 * seconds).exp()
  Camera { center: @center.mix(goal.center, share), size: @size.mix(goal.size, share) }
}
