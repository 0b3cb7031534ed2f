import shading { vec2 }
import test_tabs
import ./looking { look, open_yard, wide }

with test_tabs

test "the river lies in its bed, under the sky" {
  set_time_limit(3m)
  tab = open_yard()
  seen =
    look(tab, wide, [vec2(12, -0.5), vec2(12, -5.5), vec2(-5, -2), vec2(33, 0), vec2(22, 12.5)])
  expect seen[0].is_water() and seen[1].is_water() and seen[0].g > seen[1].g
  expect seen[2].is_earth() and seen[3].is_earth()
  expect seen[4].r > 240 and seen[4].g > 220
}
