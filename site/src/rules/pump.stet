// The pump's pace. It takes one speck at a stroke, and its strokes keep time with the launch's
// steps and not with the button, so stopping and starting it can't hurry it.
import ./trial { readings_a_second }

const specks_a_second = 20

pub fn is_stroke(step: Size) -> Bool { step % (readings_a_second / specks_a_second) == 0 }

// Any second has just 20 strokes, wherever it begins.
pub proof fn keeps_pace(first: u32) {
  claim range_list(0, 60).count(k => is_stroke(first + k)) == 20
}
