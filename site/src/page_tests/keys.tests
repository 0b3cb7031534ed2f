// The keyboard's shortcuts.
import shading { vec2 }
import test_tabs { css, wait }
import ./helpers { await_verdict, begin_stroke, draw, expect_untouched_tug, iron, open_yard }

with test_tabs

test "the keys undo and launch, but can't change a ship that's under way" {
  set_time_limit(12m)
  tab = open_yard()
  draw(tab, "Erase", [vec2(3.5, 4.5)])
  tab.press("l")
  expect tab.is_disabled("Knock away the blocks")
  tab.press("ctrl+z")
  tab.press("l")
  tab.press("ctrl+shift+z")
  tab.click("Back to the slip")
  expect not tab.is_disabled("Knock away the blocks")
}

test "holding L launches her once, or brings her back once, however often the key repeats" {
  set_time_limit(12m)
  tab = open_yard()
  for offered in ["Back to the slip", "Knock away the blocks"] {
    tab.key_down("l")
    for _ in 0..3 {
      wait(100ms)
      tab.key_repeat("l")
      expect tab.is_visible(offered)
    }

    tab.key_up("l")
  }
}

test "Escape in the middle of a stroke puts down the tool, and the stroke is forgotten" {
  set_time_limit(12m)
  tab = open_yard()
  begin_stroke(tab, "Weight", [vec2(2, 2)])
  expect iron(tab) == "10.09 t"
  tab.press("escape")
  tab.pointer_up()
  expect iron(tab) == "8.89 t" and tab.count(css("[aria-label=Tools] [aria-pressed=true]")) == 0
  expect tab.is_disabled("Undo") and tab.stored(:local, "design/tug") is none
}

test "L in the middle of a stroke launches her as she was before it" {
  set_time_limit(24m)
  tab = open_yard()
  begin_stroke(tab, "Reshape", [vec2(4.5, 4.5), vec2(4.5, 6)])
  expect iron(tab) == "9.85 t"
  tab.press("l")
  tab.pointer_up()
  await_verdict(tab)
  expect_untouched_tug(tab)
  tab.click("Back to the slip")
  expect tab.is_disabled("Undo")
}
