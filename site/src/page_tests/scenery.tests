// The yard as it's drawn before a launch, read from the page's pixels.
import shading { vec2 }
import test_tabs { css, wait }
import ../physics/land
import ../physics/ship { berth }
import ../scene/slipway
import ./helpers { drag, look, open_yard, wide }

with test_tabs

test "the river lies in its bed, under the town and the sky" {
  set_time_limit(12m)
  tab = open_yard()
  seen =
    look(tab, wide, [vec2(12, -0.5), vec2(12, -5.5), vec2(-5, -2), vec2(33, 0), vec2(22, 12.5)])
  expect seen[0].is_water() and seen[1].is_water() and seen[0].g > seen[1].g
  expect seen[2].is_earth() and seen[3].is_earth()
  expect seen[4].r > 240 and seen[4].g > 220

  [spire, hub, wall] =
    look(tab, wide, [vec2(8.5, 11), vec2(35.5, 10.4), vec2(10, 3.2)]) else panic("three")
  expect spire.g > spire.r + 15 and hub.r < 170 and wall.r > wall.b + 40
  [onlooker, duck] =
    look(tab, wide, [land.crest + vec2(0.9, 0.95), vec2(22.69, 0.67)]) else panic("two")
  expect onlooker.is_near(0xd8392b) and duck.is_near(0x167a4e)
}

test "the ship stands on the slip until the blocks are knocked away, and can be brought back" {
  set_time_limit(12m)
  tab = open_yard()
  on_ship = [
    vec2(0, 2.5), vec2(4.5, 3.5), vec2(0, 0.45), vec2(2.85, 4.5), vec2(3.5, 4.6), vec2(0, -0.85),
  ]
  points = on_ship.map(point => berth.to_world(point)) + [slipway.blocks_at + vec2(0, 0.2)]
  [hold, side, weight, lip, gap, cradle, block] = look(tab, wide, points) else panic("seven")
  expect hold.is_lining() and side.is_near(0x17263c) and weight.is_near(0x454b59)
  expect lip.is_near(0xffd23f) and not gap.is_near(0x17263c)
  expect cradle.is_near(0x7a4726) and block.is_near(0xe8483a)

  tab.click("Knock away the blocks")
  wait(2s)
  sliding = look(tab, wide, points)
  expect sliding[1].is_lining() and not sliding[6].is_near(0xe8483a)

  tab.click("Back to the slip")
  wait(1s)
  expect look(tab, wide, points)[1].is_near(0x17263c)
}

test "choosing another order shows its terms and puts its ship on the slip" {
  set_time_limit(12m)
  tab = open_yard()
  tab.click("Lightship")
  expect tab.texts(css(".terms li")) == ["Tilt within 32°", "Up to 8 m wide", "At least 1 opening"]
  [side, lantern] =
    look(tab, wide, [vec2(3, 3.5), vec2(0, 8.85)].map(at => berth.to_world(at))) else panic("two")
  expect side.is_near(0xb01e1e) and lantern.is_near(0xffe76a)
}

test "each order's wave limit is painted on the far bank, at its own height" {
  set_time_limit(12m)
  tab = open_yard()
  points = [F32(2.9), 4.6].map(height => land.bank_at(height) - vec2(1.25, 0))
  expect look(tab, wide, points).map(color => color.is_near(0xffd23f)) == [true, false]
  expect tab.texts(css(".wave-limit b")) == ["2.90 m"]
  tab.click("Coal barge")
  expect look(tab, wide, points).map(color => color.is_near(0xffd23f)) == [false, true]
  expect tab.texts(css(".wave-limit b")) == ["4.60 m"]
}

test "a touch raises a fountain in the river" {
  set_time_limit(12m)
  tab = open_yard()
  expect not look(tab, wide, [vec2(15, 2.2)])[0].is_water()
  drag(tab, wide, [vec2(15, -1)])
  wait(600ms)
  [above, aside] = look(tab, wide, [vec2(15, 2.2), vec2(5, 1)]) else panic("two")
  expect above.is_water() and not aside.is_water()
}
