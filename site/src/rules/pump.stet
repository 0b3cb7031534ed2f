// The pump's pace. It takes one speck at a stroke, and its strokes keep time with the launch's
// steps and not with the button, so stopping and starting it can't hurry it.
import ./trial { readings_a_second }

const specks_a_second = 20

pub fn is_stroke(step: Int) -> Bool { step % (readings_a_second / specks_a_second) == 0 }

// Any second has just 20 strokes, wherever it begins.
pub proof fn keeps_pace(first: Size) { claim strokes_in(first, 60) == 20 }

// The claim is only there for the induction.
spec fn strokes_in(first: Size, steps: u8) -> Int {
  claim result == (first + steps + 2) / 3 - (first + 2) / 3

  if steps == 0 { return 0 }
  strokes_in(first, steps - 1) + if is_stroke(first + steps - 1) { 1 } else { 0 }
}
