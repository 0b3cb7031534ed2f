// A launch on the page: its trace, its marks, its verdict, and what's said of her afterward.
import shading { vec2 }
import test_tabs { BrowserTab, css, wait }
import ../design/orders { Order }
import ../design/samples { plain_hull, row_of }
import ../physics/body { Pose }
import ../physics/land
import ../physics/trials { launched }
import ../scene/slipway
import ./helpers {
  aboard, await_verdict, drag, draw, expect_untouched_tug, launch, look, number_in, on_river,
  open_yard, put_on_slip, scores, ticked, wide,
}

with test_tabs

fn expect_marks(tab: BrowserTab, wet_height: F32, ship: Pose) {
  pivot = ship.to_world(vec2(0, 3))
  points = [
    land.bank_at(wet_height) + vec2(0.7, 0),
    land.bank_at(wet_height + 0.4) + vec2(0.4, 0),
    land.bank_at(wet_height - 0.4) + vec2(0.4, 0),
    pivot,
    pivot + vec2(6.01, 6.01),
    pivot + vec2(-6.01, 6.01),
    ship.to_world(vec2(0, 11)),
  ]

  [line, dry, wet, hold, river_mark, yard_mark, pointer] =
    look(tab, on_river, points) else panic("seven")
  expect line.is_near(0x7ff5f0) and dry.r > 185 and wet.r < 150
  expect hold.is_lining() and pointer.is_near(0xffd23f)
  expect river_mark.is_near(0xe8302a) and yard_mark.is_near(0xe8302a)

  bilge = List.filled_by(9, k => ship.to_world(vec2(F32(k) / 2 - 2, 0.25)))
  expect look(tab, on_river, bilge).any(color => color.is_water())
}

test "the tug's launch is traced, tallied, marked and judged" {
  set_time_limit(48m)
  tab = open_yard()
  expect tab.texts(css(".tally dt")) == ["In the basin", "Aboard", "Ashore", "All specks"]
  expect tab.texts(css(".tally dd")) == ["5,000", "0", "0", "5,000"]
  tab.click("Knock away the blocks")
  expect tab.is_visible("There she goes…") and not tab.is_visible("Next ship")

  // A hand in the river makes no difference while she's being judged.
  drag(tab, wide, [vec2(10, -1)])
  wait(10s)
  tab.pointer_up()
  wait(8.1s)
  expect tab.texts(css(".report.good"))
    == ["A good launch! She floats clear, and stayed within the marked tilt."]
  expect tab.count(css(".tick")) == 1 and tab.is_visible("Next ship")
  expect ticked(tab) == ["Tug"]

  // The page has to show just what the same launch gives without it.
  alone = launched(:tug, Order.tug.first_design())
  (trial, seen) = (alone.trial, alone.launch.snapshot(0))
  expect number_in(tab.texts(css(".trace b"))[0]) == F64(trial.worst_tilt) / 10.0
  expect tab.is_visible("Marked tilt 45°")
  expect tab.attribute(css(".trace rect:first-child"), "height")?.to_float() == 14.0

  // Her last splash came aboard just after 8 seconds, so she's passed just after 18.
  expect tab.attribute(css(".trace .roll"), "points")?.bytes.count(byte => byte == ',') == 181
  [basin, shipped, ashore, all] =
    tab.texts(css(".tally dd")).map(text => number_in(text)) else panic("four")
  expect shipped == F64(seen.tally.aboard) and shipped > 20.0
  expect basin + shipped + ashore == 5000.0 and all == 5000.0

  wet_height = F32(trial.wet_mark) / 100
  expect tab.texts(css(".wet b")) == ["{wet_height.to_fixed(2)} m"]
  expect_marks(tab, wet_height, seen.ship.pose)

  // The first rocket bursts over the middle of the town.
  wait(400ms)
  sky = List.filled_by(15, k => vec2(23, 10 + F32(k) * 0.2))
  expect look(tab, on_river, sky).any(color => color.is_near(0xe8483a))

  tab.click("Back to the slip")
  wait(100ms)
  expect tab.texts(css(".tally dd")) == ["5,000", "0", "0", "5,000"]
  tab.click("Knock away the blocks")
  expect tab.attribute(css(".trace .earlier"), "points")?.bytes.count(byte => byte == ',') == 181
}

test "a touch on the blocks launches her, and slow motion runs at a quarter of the speed" {
  set_time_limit(12m)
  tab = open_yard()
  drag(tab, wide, [slipway.blocks_at])
  tab.pointer_up()
  tab.click("Slow motion")
  wait(3.8s)
  expect tab.attribute(css(".trace .roll"), "points")?.bytes.count(byte => byte == ',') == 10
}

test "a spell of slow motion changes none of her figures" {
  set_time_limit(24m)
  tab = open_yard()
  tab.click("Knock away the blocks")
  for spell in [3s, 20s] {
    wait(spell)
    tab.click("Slow motion")
  }

  await_verdict(tab)
  expect_untouched_tug(tab)
}

test "a wave that reaches the crest of the far bank is said to be over the top" {
  set_time_limit(24m)
  tab = open_yard()
  put_on_slip(tab, :yacht, plain_hull(12, 12, 7, weights: row_of(-5, 5)))
  launch(tab)
  expect ticked(tab) == ["Yacht"] and tab.texts(css(".wet")) == ["Over the top 5.20 m"]
  expect scores(tab)
    == ["✗ Iron 24.76 t / 7.00 t", "✗ Wet mark 5.20 m / 2.00 m", "✗ Worst roll 21.8° / 21.0°"]
}

test "the trace has a scale of seconds, and the roll star's limit if her order has one" {
  set_time_limit(12m)
  tab = open_yard()
  tab.click("Knock away the blocks")
  expect tab.texts(css(".seconds span")) == ["0 s", "5 s", "10 s", "15 s"]
  expect tab.count(css(".trace .limit")) == 0

  // The yacht's graph runs to 80°, which is 48 from its middle.
  tab.click("Yacht")
  tab.click("Knock away the blocks")
  expect tab.texts(css(".trace span.limit")) == ["★ up to 21.0°"]
  heights = ["line.limit:not(.limit + .limit)", "line.limit + .limit"].map(
    line => number_in(tab.attribute(css(line), "y1") else "")
  )
  expect heights.map(y => y.to_fixed(1)) == ["37.4", "62.6"]
}

// ## Verdicts

test "a ship that capsizes is reported, and doesn't fill her order" {
  set_time_limit(12m)
  tab = open_yard()
  tab.click("Ferry")
  tab.click("Knock away the blocks")
  wait(10s)
  expect tab.is_visible("She's over the marked tilt!")
  wait(8.1s)
  expect tab.texts(css(".report.bad"))
    == ["She rolled too far. Try a wider hull, or weights low down."]
  expect tab.count(css(".tick")) == 0 and not tab.is_visible("Next ship")
}

test "a barge that's slowly filling at 18 seconds is kept waiting, and sinks without a tick" {
  set_time_limit(48m)
  tab = open_yard()
  tab.click("Coal barge")
  tab.click("Mirror")
  draw(tab, "Erase", [vec2(-4, 2.5), vec2(4, 2.5)])
  draw(tab, "Draw hull", [vec2(-5, 0), vec2(5, 0), vec2(5, 3), vec2(-5, 3)])
  for x in [F32(-1.5), 1.5, -2.5, 2.5, -3.5, 3.5] { draw(tab, "Opening", [vec2(x, 3)]) }
  draw(tab, "Weight", [vec2(0, 0.5)])
  tab.click("Knock away the blocks")
  wait(18.1s)
  expect aboard(tab) == "205"
  expect tab.texts(css(".report")) == ["She's in. Will she settle?"]
  wait(16s)
  expect tab.texts(css(".report.bad"))
    == ["She sank. Try higher sides, or walls to keep the water to one part."]
  expect tab.count(css(".tick")) == 0
}

test "a yacht that's passed and then goes under is said to have sunk, and keeps her tick" {
  set_time_limit(48m)
  tab = open_yard()
  tab.click("Yacht")
  tab.click("Mirror")
  draw(tab, "Draw hull", [vec2(-6, 0), vec2(6, 0), vec2(6, 3), vec2(-6, 3)])
  draw(tab, "Opening", [vec2(-6, 2)])
  draw(tab, "Weight", [vec2(-3, 0.5), vec2(1.5, 0.5)])
  tab.click("Knock away the blocks")
  wait(40s)
  expect aboard(tab) == "18"
  wait(33s)
  expect tab.texts(css(".report.good"))
    == ["A good launch! She floats clear, and stayed within the marked tilt."]

  // Her low corner is down on the bed a second before her high one goes under.
  wait(1.3s)
  expect tab.texts(css(".report")) == ["She was passed, but has since run aground."]
  expect tab.count(css(".report.good")) == 0
  wait(1.7s)
  expect tab.texts(css(".report")) == ["She was passed, but has since sunk."]
  expect tab.count(css(".report.good")) == 0
  expect tab.count(css(".tick")) == 1 and tab.is_visible("Next ship")

  tab.click("Back to the slip")
  tab.click("Knock away the blocks")
  expect tab.is_visible("There she goes…") and tab.count(css(".tick")) == 1
  tab.click("Ferry")
  expect ticked(tab) == ["Yacht"]
}

test "a passed yacht that's splashed through a whole turn has her good report again" {
  set_time_limit(48m)
  tab = open_yard()
  put_on_slip(tab, :yacht, plain_hull(5, 5, 4, weights: row_of(-2, 2)))
  launch(tab)
  drag(tab, on_river, [vec2(13, -1.5)])
  wait(5s)
  tab.pointer_up()
  expect tab.texts(css(".report")) == ["She was passed, but has since sunk."]
  wait(40s)
  expect tab.texts(css(".report"))
    == ["A good launch! She floats clear, and stayed within the marked tilt."]
  expect tab.texts(css(".trace b")) == ["43.4°"] and ticked(tab) == ["Yacht"]
}
