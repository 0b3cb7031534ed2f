// Turns the browser's frames, which come when they will, into the world's steps, which are all of
// one length.
import ../physics/launch { step_seconds }

const slow_motion: F32 = 4

// A hidden tab gets no frames and a slow machine gets few, so a frame counts for no more than this.
// It's a little over three steps, so that 20 frames a second still keep time.
const longest_frame = 3.1 * step_seconds

// Frames at 60 or 120 a second come a step or half a step apart, give or take a little. From zero
// they'd land on the edge of a step, and that little would give one frame no step and the next two.
// A quarter of a step keeps both rates as far from the edge as can be.
const head_start = step_seconds / 4

// `seconds` are the player's, and `passed` are the world's, which slow motion makes fewer.
// `unspent` is what's left of the world's after these `steps`.
pub data Tick { seconds: F32, passed: F32, steps: Size, unspent: F32 }

// `last_frame` is in milliseconds, as the browser gives it.
pub type FrameClock { last_frame: F64, unspent: F32 = head_start }

pub fn FrameClock.new(first_frame: F64) -> FrameClock { FrameClock { last_frame: first_frame } }

pub fn FrameClock.tick(edit self, now: F64, is_slow: Bool) -> Tick {
  seconds = min(F32((now - @last_frame) / 1000), longest_frame)
  @last_frame = now
  passed = if is_slow { seconds / slow_motion } else { seconds }
  @unspent += passed
  var steps = 0
  while @unspent >= step_seconds {
    steps += 1
    @unspent -= step_seconds
  }

  Tick { seconds, passed, steps, unspent: @unspent }
}
