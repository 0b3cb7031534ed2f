// Where an opening is in her shell, and how much room it takes.
import shading { Vec2 }
import ../geometry { Polygon }
import ../tolerances { gap_error }
import ./pegs { Peg }

pub const opening_radius: F32 = 0.65

// Openings whose centers are this near crowd each other.
const crowding_gap: F32 = 0.9

// An opening is cut at the point of the shell that's nearest to its peg.
pub fn opening_center(hull: Polygon, opening: Peg) -> Vec2 { hull.nearest(opening.at()) }

pub fn are_apart(center: Vec2, other: Vec2) -> Bool {
  (other - center).length() > crowding_gap + gap_error
}
