// Where the pump draws its water, and where it throws it.
import shading { Vec2, vec2 }
import ./gauges
import ./land
import ./ship { Ship }
import ./speck { Speck }

// The water leaves away from her, so that it doesn't fall back through her hatches.
pub const jet = vec2(3.5, 3)

// The outlet is this far beyond her side, and above whatever is beneath it.
const standoff: F32 = 0.7

pub data Hose { intake: Vec2, outlet: Vec2 }

// This is in the open air however she lies, even if she's on the bed or against the far bank.
pub fn outlet_of(ship: Ship, specks: [Speck]) -> Vec2 {
  x = ship.furthest_across() + standoff
  y = max(ship.highest_point(), max(gauges.river_level(specks), land.height_at(x)))
  vec2(x, y + standoff)
}
