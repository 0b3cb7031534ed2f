// The part of the world that the window shows.
import shading { Camera2d, Vec2, clamp, vec2 }

pub data Camera { center: Vec2, size: Vec2 }

const yard_left: F32 = -17
const yard_right: F32 = 41

// The whole yard, or as much of it around the ship as suits a narrow window. `aspect` is the
// window's width over its height.
pub fn Camera.wide(aspect: F32, ship_x: F32) -> Camera {
  needed = clamp(aspect * 38, 36, yard_right - yard_left)
  height = max(needed / aspect, 30)
  x = clamp(ship_x + 7, yard_left + needed / 2, yard_right - needed / 2)
  Camera { center: vec2(x, 4), size: vec2(height * aspect, height) }
}

// A place in the window runs from (0, 0) at its top left to (1, 1).
pub fn Camera.to_world(self, place: Vec2) -> Vec2 {
  @center + (place - 0.5) * vec2(@size.x, -@size.y)
}

pub fn Camera.to_window(self, point: Vec2) -> Vec2 {
  (point - @center) / vec2(@size.x, -@size.y) + 0.5
}

// A pass's y runs down, so its height is negative.
pub fn Camera.for_pass(self) -> Camera2d {
  Camera2d { top_left: @to_world(Vec2.zero()), size: vec2(@size.x, -@size.y) }
}
