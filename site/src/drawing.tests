// Changes to her hull, as the player makes them on the page.
import json
import shading { vec2 }
import test_tabs { BrowserTab }
import ./design/design { Design, peg, symmetric }
import ./design/orders { Order }
import ./looking { draw, open_yard }

with test_tabs

// Her design, as it would be found after a reload.
fn saved(tab: BrowserTab, order: Order) -> Design {
  text = tab.stored(:local, "design/{order.name}") else return order.first_draft()
  json.try_decode<Design>(text) else panic("what's saved is a design")
}

test "with the mirror, a corner that's pulled from beside an old one is new on both sides" {
  set_time_limit(12m)
  tab = open_yard()
  tab.click("Ferry")
  draw(tab, "Reshape", [[vec2(3.8, 4), vec2(3, 6)]])
  expect saved(tab, :ferry).outline == symmetric([peg(5, 0), peg(8, 2), peg(9, 8), peg(6, 12)])
}
