import ./samples { box }

fn for_box(total: F32, x: F32, y: F32) -> Forecast? {
  Forecast.of(box().hull(), Mass { total, center: vec2(x, y) })
}

test "a box floats as the textbook says" {
  found = for_box(16, 0, 2) else panic("it floats")
  expect (found.draft - 2).abs() < 0.05

  // The metacenter is at draft / 2 + beam² / (12 × draft).
  expect (found.metacenter - vec2(0, 1 + 64.0 / 24)).length() < 0.05
  expect for_box(33, 0, 2) is none
}

test "the opinion follows the center of gravity" {
  expect for_box(16, 0, 2)?.opinion() == "Steady"
  expect for_box(16, 0, 3.3)?.opinion() == "Tender"
  expect for_box(16, 0, 4)?.opinion() == "Top-heavy"
  expect for_box(16, 0.5, 2)?.opinion() == "Leans to the river"
  expect for_box(16, -0.5, 2)?.opinion() == "Leans to the yard"
}
