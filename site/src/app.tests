// The page with no GPU, or one that's taken away. Its other tests are in page_tests/.
import shading { vec2 }
import test_tabs { wait }
import ./page_tests/helpers { look, open_yard, wide }

with test_tabs

test "if the GPU is lost, she's put back on the slip, and the yard is drawn again" {
  set_time_limit(12m)
  tab = open_yard()
  tab.click("Knock away the blocks")
  tab.lose_gpu()
  wait(7s)
  expect tab.is_visible("Knock away the blocks")
  expect look(tab, wide, [vec2(12, -2)])[0].is_water()
}

test "a browser with no GPU is told so" {
  expect test_tabs.open_tab("/").is_visible("This page needs WebGPU.")
}
