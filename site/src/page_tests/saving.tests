// What's kept over a reload, between two tabs, and when the browser's storage is at fault.
import shading { Vec2, vec2 }
import test_tabs { BrowserTab, css, wait }
import ../design/orders { Order }
import ../physics/ship { berth }
import ../physics/trials { launched }
import ./helpers {
  aboard, draw, in_hand, look, notices, number_in, open_yard, reload, store_tick, ticked, wide,
}

with test_tabs

// Which of these places in her hold have a weight drawn at them.
fn stowed(tab: BrowserTab, places: [Vec2]) -> List<Bool> {
  seen = look(tab, wide, places.map(place => berth.to_world(place - vec2(0, 0.05))))
  seen.map(color => color.is_near(0x454b59))
}

test "a reload keeps the order in hand, its design and the ticks, and Reset leaves a tick" {
  set_time_limit(12m)
  tab = open_yard()
  tab.click("Knock away the blocks")
  wait(18.5s)
  expect tab.count(css(".report.good")) == 1
  tab.click("Ferry")
  for place in [vec2(0, 1), vec2(2, 2)] { draw(tab, "Weight", [place]) }
  expect not tab.is_disabled("Undo")

  reload(tab)
  expect in_hand(tab) == "Ferry" and ticked(tab) == ["Tug"]
  expect tab.is_visible("Knock away the blocks") and tab.is_disabled("Undo")
  expect stowed(tab, [vec2(-2, 2), vec2(0, 1), vec2(2, 2), vec2(0, 2)]) == [true, true, true, false]

  tab.click("Tug ✓ 0 stars")
  draw(tab, "Erase", [vec2(3.5, 4.5)])
  tab.click("Reset")
  reload(tab)
  expect in_hand(tab) == "Tug" and ticked(tab) == ["Tug"]
  expect not tab.is_disabled("Knock away the blocks")
  expect notices(tab).is_empty()
}

test "a step back or forward is saved like any other change" {
  set_time_limit(12m)
  tab = open_yard()
  draw(tab, "Erase", [vec2(3.5, 4.5)])
  tab.click("Undo")
  is_redone = each(true, false)
  if is_redone { tab.click("Redo") }
  reload(tab)
  expect tab.is_disabled("Knock away the blocks") == is_redone
  expect tab.is_disabled("Undo") and tab.is_disabled("Redo")
}

test "a launch that's cut short by a reload earns nothing, and leaves no trace" {
  set_time_limit(12m)
  tab = open_yard()
  tab.click("Knock away the blocks")
  wait(10s)
  expect aboard(tab) != "0"
  reload(tab)
  expect ticked(tab).is_empty() and tab.texts(css(".tally dd")) == ["5,000", "0", "0", "5,000"]
  tab.click("Knock away the blocks")
  expect (tab.attribute(css(".trace .earlier"), "points") else "") == ""
}

test "two tabs keep each other's work, and neither disturbs the other's launch" {
  set_time_limit(12m)
  (first, second) = (open_yard(), open_yard())
  first.click("Knock away the blocks")
  draw(second, "Erase", [vec2(3.5, 4.5)])
  second.click("Ferry")
  second.hide()
  wait(17.3s)

  trial = launched(:tug, Order.tug.first_design()).trial
  expect in_hand(first) == "Tug" and first.count(css(".report.good")) == 1
  expect number_in(first.texts(css(".trace b"))[0]) == F64(trial.worst_tilt) / 10.0
  expect first.texts(css(".wet b")) == ["{(F32(trial.wet_mark) / 100).to_fixed(2)} m"]

  // Neither tab knows of the other's work, and the first only looks at its own bare ferry.
  second.show()
  draw(second, "Weight", [vec2(0, 1)])
  first.click("Ferry")
  for tab in [first, second] {
    reload(tab)
    expect in_hand(tab) == "Ferry" and ticked(tab) == ["Tug"]
  }

  second.close()
  expect stowed(first, [vec2(0, 1), vec2(0, 2)]) == [true, false]
  first.click("Tug ✓ 0 stars")
  expect first.texts(css(".hint b")) == ["She needs 2 more openings."]
}

test "spoiled work gives way to the first designs, with one notice, and the next change is saved" {
  set_time_limit(12m)
  tab = open_yard()
  draw(tab, "Erase", [vec2(3.5, 4.5)])
  tab.click("Coal barge")
  draw(tab, "Erase", [vec2(3.5, 2.5)])
  store_tick(tab, :tug)
  expect tab.stored_keys(:local).size == 4
  for key in tab.stored_keys(:local) { tab.store(:local, key, "\{spoiled") }

  reload(tab)
  expect in_hand(tab) == "Tug" and ticked(tab).is_empty()
  expect not tab.is_disabled("Knock away the blocks")
  expect notices(tab) == ["Some of your saved work couldn't be read, so that part starts afresh."]

  draw(tab, "Erase", [vec2(3.5, 4.5)])
  reload(tab)
  expect tab.is_disabled("Knock away the blocks") and notices(tab).is_empty()
}

test "a browser that won't save is told so once, and the page goes on working" {
  set_time_limit(12m)
  tab = open_yard()
  tab.set_storage_full(true)
  draw(tab, "Erase", [vec2(3.5, 4.5)])
  for label in ["Ferry", "Tug"] { tab.click(label) }
  expect notices(tab) == ["This browser won't save, so your work isn't being kept."]
  expect tab.is_disabled("Knock away the blocks")

  tab.click("Dismiss")
  tab.click("Undo")
  expect notices(tab).is_empty() and not tab.is_disabled("Knock away the blocks")
}
