// A naval architect's sums for how she'd float, upright in still water. The launch doesn't use
// them.
import shading { Vec2, vec2 }
import ../geometry { Segment }
import ../physics/body { Mass }
import ./design { Design }

const layer: F32 = 0.05

// At a small tilt, her buoyancy acts through the `metacenter`. So she rights herself if her
// `center` of gravity is below it. She `is_holed` if some of an opening is below the waterline, but
// the figures are still those of a dry ship.
pub data Forecast { waterline: F32, draft: F32, center: Vec2, metacenter: Vec2, is_holed: Bool }

// Lowers the hull into the water a layer at a time, until it displaces her weight. This is none if
// it never does.
pub fn Forecast.of(design: Design, mass: Mass) -> Forecast? {
  hull = design.hull()
  (low, high) = hull.bounds()
  var displaced: F32 = 0, moment = Vec2.zero(), y = low.y + layer / 2
  while y < high.y {
    strips = hull.clip(Segment { from: vec2(low.x - 1, y), to: vec2(high.x + 1, y) })
    for strip in strips {
      displaced += strip.length() * layer
      moment += strip.at(0.5) * (strip.length() * layer)
    }

    if displaced >= mass.total {
      metacenter = (moment + vec2(0, second_moment(strips))) / displaced
      is_holed = design.is_open_below(y)
      return Forecast { waterline: y, draft: y - low.y, center: mass.center, metacenter, is_holed }
    }

    y += layer
  }

  none
}

// This is taken about the middle of the waterline.
fn second_moment(strips: [Segment]) -> F32 {
  middle =
    strips.sum(strip => strip.at(0.5).x * strip.length()) / strips.sum(strip => strip.length())
  strips.sum(strip => (strip.to.x - middle).powi(3) - (strip.from.x - middle).powi(3)) / 3
}

pub fn Forecast.opinion(self) -> Str {
  if @is_holed { return "Open below the waterline" }
  margin = @metacenter - @center
  if margin.y < 0 { return "Top-heavy" }
  if margin.x.abs() > max(margin.y * 0.1, 0.03) {
    return if margin.x < 0 { "Leans to the river" } else { "Leans to the yard" }
  }

  if margin.y < 0.8 { "Tender" } else { "Steady" }
}
