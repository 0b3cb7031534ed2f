// The sheet that's put up behind the ship while the player works on her, and the marks on it.
import graphics { RenderPass }
import shading { Vec2, fract, smoothstep, srgb, vec2 }
import ../design/design { Design }
import ../design/forecast { Forecast }
import ../design/orders { Order }
import ../design/pegs { last_column, last_row, peg, peg_gap }
import ../design/tools { Tool }
import ../geometry { mirrored }
import ../physics/ship { berth }
import ./painter { Painter }

const paper = srgb(0x1d5a9e)
const ruling = srgb(0x9ccbf5)
const far_corner = peg(last_column, last_row).at()

// The work in hand. `design` includes what the stroke has done so far.
pub data Worksheet {
  design: Design,
  tool: Tool?,
  stroke: List<Vec2>,
  is_mirrored: Bool,
  forecast: Forecast?,
}

pub fn draw_sheet(edit pass: RenderPass, order: Order, blur: F32) {
  half_beam = F32(order.widest) / 2
  pass.fill_with_alpha(:alpha, pixel => {
    point = berth.to_local(pixel.position_2d())
    beyond = (point - vec2(0, far_corner.y / 2)).abs() - far_corner * vec2(1, 0.5)
    outside = max(beyond.x, beyond.y)
    from_rule = ((point / peg_gap + 0.5).map(fract) - 0.5).abs() * peg_gap
    rule = smoothstep(blur, 0, min(from_rule.x, from_rule.y)) * smoothstep(0.05, 0, outside)
    allowed: F32 = if point.x.abs() <= half_beam { 1 } else { 0.5 }
    (paper.mix(ruling, rule * 0.3) * allowed).with_alpha(smoothstep(blur, 0, outside - 0.3) * 0.97)
  })
}

fn paint_dashes(edit painter: Painter, from: Vec2, to: Vec2, color: u32) {
  for k in 0..20 {
    painter.line(from.mix(to, F32(k) / 19.5), from.mix(to, (F32(k) + 0.5) / 19.5), 0.05, color)
  }
}

fn paint_forecast(edit painter: Painter, forecast: Forecast) {
  end = vec2(far_corner.x, forecast.waterline)
  paint_dashes(edit painter, mirrored(end), end, 0x20c0e0)
  painter.disc(forecast.center, 0.24, 0xffffff)
  painter.disc(forecast.center, 0.18, 0xe8483a)
  (left, right) = (forecast.metacenter - vec2(0.35, 0), forecast.metacenter + vec2(0.35, 0))
  painter.line(left, right, 0.26, 0xffffff)
  painter.line(left, right, 0.16, 0x22b865)
}

pub fn paint_marks(edit painter: Painter, worksheet: Worksheet) {
  painter.pose = berth
  if worksheet.is_mirrored {
    paint_dashes(edit painter, Vec2.zero(), vec2(0, far_corner.y), 0xe0a040)
  }

  if worksheet.forecast is some(found) { paint_forecast(edit painter, found) }
  if worksheet.tool == :reshape {
    for corner in worksheet.design.outline {
      painter.disc(corner.at(), 0.22, 0xffffff)
      painter.disc(corner.at(), 0.14, 0x2f7fd0)
    }
  }

  if worksheet.tool != :outline { return }
  for k in 1..worksheet.stroke.size {
    (from, to) = (worksheet.stroke[k - 1], worksheet.stroke[k])
    painter.line(from, to, 0.16, 0xff7a2e)
    if worksheet.is_mirrored { painter.line(mirrored(from), mirrored(to), 0.07, 0xff7a2e) }
  }
}
