// One speck of water, and the sizes that they all share.
import shading { Vec2 }

// Specks at rest are this far apart, in a honeycomb.
pub const spacing: F32 = 0.19

// The square meters of river in one speck. Masses are in tonnes for each meter of the ship's
// length, so this is its mass too.
pub const area: F32 = spacing * spacing * 0.866

// Specks feel each other, and solid things, from this far away.
pub const reach: F32 = spacing * 2.25

// `density` is 1 in open water and about a third in a lone drop. `foam` and `grain`, which sets
// each speck apart from the next, run from 0 to 1 and are only for show.
pub data Speck {
  at: Vec2,
  velocity: Vec2 = Vec2.zero(),
  density: F32 = 1,
  pressure: F32 = 0,
  foam: F32 = 0,
  grain: F32 = 0,
}
