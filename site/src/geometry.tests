fn line(x0: F32, y0: F32, x1: F32, y1: F32) -> Segment {
  Segment { from: vec2(x0, y0), to: vec2(x1, y1) }
}

// A square with a notch cut in its top.
fn notched() -> Polygon {
  Polygon.through([vec2(0, 0), vec2(4, 0), vec2(4, 4), vec2(2, 2), vec2(0, 4)])
}

test "a notch is outside, and doesn't count toward the area" {
  expect notched().contains(vec2(1, 2))
  expect not notched().contains(vec2(2, 3))
  expect not notched().contains(vec2(-1, 2))
  expect notched().area() == 12
}

test "a line across the notch is clipped to two pieces" {
  expect notched().clip(line(-2, 3, 6, 3)) == [line(0, 3, 1, 3), line(3, 3, 4, 3)]
  expect notched().clip(line(0, 0, 4, 0)).is_empty()
}

test "an outline isn't simple if it crosses itself or doubles back" {
  expect notched().is_simple()
  expect not Polygon.through([vec2(0, 0), vec2(4, 4), vec2(4, 0), vec2(0, 4)]).is_simple()
  expect not Polygon.through([vec2(0, 0), vec2(4, 0), vec2(2, 0)]).is_simple()
}

test "a hole splits a segment, shortens it, removes it or misses it" {
  plate = line(0, 0, 8, 0)
  expect plate.without_circle(vec2(4, 0), 1) == [line(0, 0, 3, 0), line(5, 0, 8, 0)]
  expect plate.without_circle(vec2(8, 0), 2) == [line(0, 0, 6, 0)]
  expect plate.without_circle(vec2(4, 0), 5).is_empty()
  expect plate.without_circle(vec2(4, 3), 1) == [plate]
}
