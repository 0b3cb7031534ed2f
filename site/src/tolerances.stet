// How near is near enough. Each of these lengths is one idea, in meters, from the coarsest to the
// finest. Changing one can change a ship's plates or openings, and so her launch.

// A point that's this near to a line lies on it, as a wall may on her shell, or an opening on a
// plate. It's too fine to see, and far too coarse to tell two places apart by.
pub const hairline: F32 = 0.01

// Two places that are nearer than this are taken for one.
pub const rounding: F32 = 0.001

// Sums that ought to give the same length may differ by this much. It has to be finer than
// `rounding`, since an opening in a slanted plate can really be 0.7 mm from a column of pegs.
pub const sum_error: F32 = 0.0001

// The gap at which openings crowd each other is widened by this, so that no rounding decides it. It
// has to be finer than `sum_error`, since two openings can really clear that gap by 0.06 mm.
pub const gap_error: F32 = 0.00001

// Lengths are sorted by this, so that a rounding doesn't settle a tie. It's as fine as `rounding`,
// but a sort needs keys that are equal, and not just near.
pub fn whole_millimeters(meters: F32) -> Int {
  (meters * 1000).round().to_int() else panic("a length is a number")
}
