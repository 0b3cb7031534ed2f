// Flat shapes, from which the ship, the buildings and the people are all put together.
import gpu
import graphics { RenderPass }
import shading { Quad, Rgba, Vec2, smoothstep, srgb, vec2 }
import ../geometry { Segment }
import ../physics/body { Pose }

const haze_color = srgb(0xe9c6b0)

// A convex shape with four corners, grown by `radius`. Corners may coincide, so it can also be a
// triangle, a line or a disc.
pub data Shape { a: Vec2, b: Vec2, c: Vec2, d: Vec2, radius: F32, color: Rgba }

// Collects shapes, from back to front. Each is scaled, placed by `pose` and paled by `haze` as it's
// added. Colors are written as in CSS.
pub data Painter {
  shapes: List<Shape> = [],
  pose: Pose = Pose {},
  scale: Vec2 = vec2(1, 1),
  haze: F32 = 0,
  opacity: F32 = 1,
}

// Later shapes are upright, and measured from `origin`.
pub fn Painter.stand_at(edit self, origin: Vec2, scale: F32 = 1) {
  (@pose, @scale) = (Pose { origin }, vec2(scale, scale))
}

pub fn Painter.quad(edit self, a: Vec2, b: Vec2, c: Vec2, d: Vec2, color: u32, radius: F32 = 0) {
  @shapes.push(Shape {
    a: @pose.to_world(a * @scale),
    b: @pose.to_world(b * @scale),
    c: @pose.to_world(c * @scale),
    d: @pose.to_world(d * @scale),
    radius: radius * @scale.y,
    color: srgb(color).mix(haze_color, @haze).with_alpha(@opacity),
  })
}

pub fn Painter.triangle(edit self, a: Vec2, b: Vec2, c: Vec2, color: u32) {
  @quad(a, b, c, c, color)
}

pub fn Painter.line(edit self, from: Vec2, to: Vec2, width: F32, color: u32) {
  @quad(from, to, to, from, color, radius: width / 2)
}

pub fn Painter.disc(edit self, center: Vec2, radius: F32, color: u32) {
  @line(center, center, radius * 2, color)
}

// `foot` is the middle of its bottom edge.
pub fn Painter.box(edit self, foot: Vec2, width: F32, height: F32, color: u32) {
  (side, up) = (vec2(width / 2, 0), vec2(0, height))
  @quad(foot - side, foot + side, foot + side + up, foot - side + up, color)
}

// Two rails with a zigzag between them.
pub fn Painter.girder(edit self, from: Vec2, to: Vec2, width: F32, color: u32) {
  side = (to - from).normalize_or_zero().perpendicular() * (width / 2)
  for rail in [side, side * -1] { @line(from + rail, to + rail, width * 0.2, color) }
  count = ((to - from).length() / width).to_int_clamped(1, 100)
  for k in 0..count {
    zig = if k % 2 == 0 { side } else { side * -1 }
    (start, end) = (from.mix(to, F32(k) / F32(count)), from.mix(to, F32(k + 1) / F32(count)))
    @line(start + zig, end - zig, width * 0.12, color)
  }
}

// A point on a rope that hangs `sag` below the straight line at its middle.
fn on_rope(from: Vec2, to: Vec2, sag: F32, share: F32) -> Vec2 {
  from.mix(to, share) - vec2(0, sag * 4 * share * (1 - share))
}

pub fn Painter.rope(edit self, from: Vec2, to: Vec2, sag: F32, color: u32) {
  for k in 0..10 {
    @line(on_rope(from, to, sag, F32(k) / 10), on_rope(from, to, sag, F32(k + 1) / 10), 0.05, color)
  }
}

pub const festive_colors: [u32; _] = [0xe8483a, 0xffd23f, 0x2f7fd0, 0xfffaf0, 0x35b58a]

pub fn Painter.bunting(edit self, from: Vec2, to: Vec2, time: F32) {
  @rope(from, to, 0.5, 0x4a3b3b)
  count = ((to - from).length() / 0.62).to_int_clamped(1, 100)
  for k in 0..count {
    (start, end) = (F32(k) + 0.15, F32(k) + 0.85)
    (a, b) = (on_rope(from, to, 0.5, start / F32(count)), on_rope(from, to, 0.5, end / F32(count)))
    hang = vec2((to.x - from.x) * (to.y - from.y), -(to.x - from.x).powi(2)).normalize_or_zero()
    flutter = vec2(1, 1) * ((time * 5 + F32(k) * 1.7).sin() * 0.07)
    @triangle(a, b, a.mix(b, 0.5) + hang * 0.48 + flutter, festive_colors[k % festive_colors.size])
  }
}

// ## On the GPU

// The bounds lie along the first edge, so that a slanting line doesn't cost a great square.
fn Shape.bounds(self, blur: F32) -> Quad {
  along = (@b - @a + vec2(0.0001, 0)).normalize_or_zero()
  frame = Pose { origin: @a, turn: along }
  (b, c, d) = (frame.to_local(@b), frame.to_local(@c), frame.to_local(@d))
  (low, high) = (Vec2.zero().min(b).min(c).min(d), Vec2.zero().max(b).max(c).max(d))
  half = (high - low) / 2 + (@radius + blur)
  Quad {
    center: frame.to_world((low + high) / 2),
    across: along * half.x,
    down: along.perpendicular() * half.y,
  }
}

fn Shape.distance(self, point: Vec2) -> F32 {
  var nearest: F32 = 1000, least_turn: F32 = 0, most_turn: F32 = 0
  for (from, to) in [(@a, @b), (@b, @c), (@c, @d), (@d, @a)] {
    nearest = min(nearest, Segment { from, to }.distance(point))
    turn = (to - from).cross(point - from)
    (least_turn, most_turn) = (min(least_turn, turn), max(most_turn, turn))
  }

  // A point inside is on the same side of every edge.
  is_inside = (least_turn < -1e-5) != (most_turn > 1e-5)
  (if is_inside { -nearest } else { nearest }) - @radius
}

// `blur` is the size of a pixel.
pub fn draw(edit pass: RenderPass, shapes: gpu.Buffer<Shape>, blur: F32) {
  pass.draw_quads(
    shapes,
    :alpha,
    shape => shape.bounds(blur),
    (pixel, shape) => {
      cover = smoothstep(blur * 0.8, blur * -0.6, shape.distance(pixel.position_2d()))
      shape.color.rgb().with_alpha(shape.color.a * cover)
    },
  )
}
