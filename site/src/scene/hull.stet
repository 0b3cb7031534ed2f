// The hull, cut open to show what the player has put in it.
import gpu
import graphics { RenderPass }
import shading { Quad, Rgb, Vec2, abs, modulo, smoothstep, srgb, vec2 }
import ../design/design { Design }
import ../design/openings { opening_radius }
import ../design/orders { Order }
import ../physics/body { Pose }
import ../physics/plating { half_thickness }
import ../tolerances { hairline }
import ./painter { Painter }

const lining_paint: u32 = 0xfbeccb
const lining = srgb(lining_paint)
const lining_shade = srgb(0xc7935f)
const arrow_paint: u32 = 0x1489d6

table paint_of(order: Order) -> u32 {
  :tug       => 0x17263c
  :ferry     => 0x14504a
  :coaler    => 0x7a2c1a
  :crane     => 0x27336b
  :lightship => 0xb01e1e
  :yacht     => 0x5a2468
}

// Draws the bulkhead that's seen through the cut, behind any water aboard. It's only shaded beside
// a plate, so it has no edge at an opening.
pub fn draw_lining(edit pass: RenderPass, design: Design, pose: Pose) {
  (edges, shell) = (gpu.Buffer.of(design.hull().edges), gpu.Buffer.of(design.shell()))
  pass.draw_quads(
    gpu.Buffer.of([pose]),
    :alpha,
    ship => Quad.square(ship.to_world(vec2(0, 3.5)), 7),
    (pixel, ship) => {
      point = ship.to_local(pixel.position_2d())
      var is_inside = false, nearest: F32 = 100
      for edge in edges.items() { is_inside = is_inside != edge.passes_right_of(point) }
      for plate in shell.items() { nearest = min(nearest, plate.distance(point)) }
      if is_inside { lining_at(point, nearest).opaque() } else { none }
    },
  )
}

fn lining_at(point: Vec2, from_shell: F32) -> Rgb {
  from_seam = abs(modulo(point.x, 1.5) - 0.75)
  seam = smoothstep(0.04, 0.01, min(from_seam, abs(modulo(point.y, 2) - 1.75)))
  rivet = smoothstep(0.05, 0.025, vec2(from_seam - 0.13, modulo(point.y, 0.3) - 0.15).length())
  lining.mix(lining_shade, max(smoothstep(0.9, 0, from_shell) * 0.8, max(seam, rivet) * 0.45))
}

// The hold's light spills out of each opening, so that nothing dark behind it can pass for a plate.
pub fn paint_glow(edit painter: Painter, design: Design, ship: Pose) {
  painter.stand_at(ship.origin)
  (painter.pose, painter.opacity) = (ship, 0.3)
  for center in design.opening_centers() {
    for k in 0..7 {
      painter.disc(center, opening_radius * (0.55 + F32(k) * 0.1), lining_paint)
    }
  }

  painter.opacity = 1
}

// An arrow shows the water's way in at each opening.
pub fn paint_arrows(edit painter: Painter, design: Design) {
  edges = design.hull().edges
  for center in design.opening_centers() {
    // The outline runs counterclockwise, so the hold is on its left. A corner has two edges.
    var along = Vec2.zero()
    for edge in edges {
      if edge.distance(center) < hairline { along += (edge.to - edge.from).normalize_or_zero() }
    }

    side = along.normalize_or_zero()
    inward = side.perpendicular()
    painter.line(center - inward * 0.5, center + inward * 0.1, 0.15, arrow_paint)
    neck = center + inward * 0.05
    painter.triangle(neck - side * 0.27, neck + side * 0.27, center + inward * 0.5, arrow_paint)
  }
}

pub fn paint_weights(edit painter: Painter, design: Design) {
  for weight in design.weights {
    foot = weight.at() - vec2(0, 0.23)
    painter.box(foot, 0.46, 0.46, 0x454b59)
    painter.box(foot + vec2(0, 0.36), 0.46, 0.1, 0x8590a3)
  }
}

pub fn paint_plates(edit painter: Painter, order: Order, design: Design) {
  for wall in design.inner_plates() {
    painter.line(wall.from, wall.to, half_thickness * 2, 0xd2552e)
  }

  shell = design.shell()
  for plate in shell {
    painter.line(plate.from, plate.to, half_thickness * 2.5, paint_of(order))
  }

  // The lips of each opening are picked out in yellow.
  centers = design.opening_centers()
  for end in shell.flat_map(plate => [plate.from, plate.to]) {
    if centers.all(center => (center - end).length() > opening_radius + hairline) { continue }
    painter.disc(end, 0.21, paint_of(order))
    painter.disc(end, 0.14, 0xffd23f)
  }
}
