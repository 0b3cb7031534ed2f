// The keyboard's shortcuts.
import shading { vec2 }
import test_tabs { wait }
import ./helpers { draw, open_yard }

with test_tabs

test "the keys undo and launch, but can't change a ship that's under way" {
  set_time_limit(12m)
  tab = open_yard()
  draw(tab, "Erase", [vec2(3.5, 4.5)])
  tab.press("l")
  expect tab.is_disabled("Knock away the blocks")
  tab.press("ctrl+z")
  tab.press("l")
  tab.press("ctrl+shift+z")
  tab.click("Back to the slip")
  expect not tab.is_disabled("Knock away the blocks")
}

test "holding L launches her once, or brings her back once, however often the key repeats" {
  set_time_limit(12m)
  tab = open_yard()
  for offered in ["Back to the slip", "Knock away the blocks"] {
    tab.key_down("l")
    for _ in 0..3 {
      wait(100ms)
      tab.key_repeat("l")
      expect tab.is_visible(offered)
    }

    tab.key_up("l")
  }
}
