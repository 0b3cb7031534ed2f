// Where an opening is in her shell, and how much room it takes.
import shading { Vec2 }
import ../geometry { Polygon }
import ./pegs { Peg }

pub const opening_radius: F32 = 0.65

// An opening is cut at the point of the shell that's nearest to its peg.
pub fn opening_center(hull: Polygon, opening: Peg) -> Vec2 { hull.nearest(opening.at()) }

// Openings crowd each other at 0.9 meters, whichever way that distance is rounded.
pub fn are_apart(center: Vec2, other: Vec2) -> Bool { (other - center).length() > 0.90001 }
