import random
import shading { Vec2, vec2 }
import test_tabs { BrowserTab, css, wait }
import ./design/orders { Order }
import ./design/samples { plain_hull }
import ./looking {
  Color, aboard, begin_stroke, close_up, drag, draw, in_hand, iron, look, notices, on_river,
  open_yard, pick_up, put_on_slip, reload, store_tick, ticked, wide,
}
import ./physics/body { Pose }
import ./physics/land
import ./physics/launch { Launch }
import ./physics/ship { berth }
import ./physics/trials { run_trial }
import ./scene/slipway

with test_tabs

test "the river lies in its bed, under the town and the sky" {
  set_time_limit(12m)
  tab = open_yard()
  seen =
    look(tab, wide, [vec2(12, -0.5), vec2(12, -5.5), vec2(-5, -2), vec2(33, 0), vec2(22, 12.5)])
  expect seen[0].is_water() and seen[1].is_water() and seen[0].g > seen[1].g
  expect seen[2].is_earth() and seen[3].is_earth()
  expect seen[4].r > 240 and seen[4].g > 220

  [spire, hub, wall] =
    look(tab, wide, [vec2(8.5, 11), vec2(35.5, 10.4), vec2(10, 3.2)]) else panic("three")
  expect spire.g > spire.r + 15 and hub.r < 170 and wall.r > wall.b + 40
  [onlooker, duck] =
    look(tab, wide, [land.crest + vec2(0.9, 0.95), vec2(22.69, 0.67)]) else panic("two")
  expect onlooker.is_near(0xd8392b) and duck.is_near(0x167a4e)
}

test "the ship stands on the slip until the blocks are knocked away, and can be brought back" {
  set_time_limit(12m)
  tab = open_yard()
  on_ship = [
    vec2(0, 2.5), vec2(4.5, 3.5), vec2(0, 0.45), vec2(2.85, 4.5), vec2(3.5, 4.6), vec2(0, -0.85),
  ]
  points = on_ship.map(point => berth.to_world(point)) + [slipway.blocks_at + vec2(0, 0.2)]
  [hold, side, weight, lip, gap, cradle, block] = look(tab, wide, points) else panic("seven")
  expect hold.is_lining() and side.is_near(0x17263c) and weight.is_near(0x454b59)
  expect lip.is_near(0xffd23f) and not gap.is_near(0x17263c)
  expect cradle.is_near(0x7a4726) and block.is_near(0xe8483a)

  tab.click("Knock away the blocks")
  wait(2s)
  sliding = look(tab, wide, points)
  expect sliding[1].is_lining() and not sliding[6].is_near(0xe8483a)

  tab.click("Back to the slip")
  wait(1s)
  expect look(tab, wide, points)[1].is_near(0x17263c)
}

test "choosing another order shows its terms and puts its ship on the slip" {
  set_time_limit(12m)
  tab = open_yard()
  tab.click("Lightship")
  expect tab.texts(css(".terms li")) == ["Tilt within 32°", "Up to 8 m wide", "At least 1 opening"]
  [side, lantern] =
    look(tab, wide, [vec2(3, 3.5), vec2(0, 8.85)].map(at => berth.to_world(at))) else panic("two")
  expect side.is_near(0xb01e1e) and lantern.is_near(0xffe76a)
}

test "each order's wave limit is painted on the far bank, at its own height" {
  set_time_limit(12m)
  tab = open_yard()
  points = [F32(2.9), 4.6].map(height => land.bank_at(height) - vec2(1.25, 0))
  expect look(tab, wide, points).map(color => color.is_near(0xffd23f)) == [true, false]
  expect tab.texts(css(".wave-limit b")) == ["2.90 m"]
  tab.click("Coal barge")
  expect look(tab, wide, points).map(color => color.is_near(0xffd23f)) == [false, true]
  expect tab.texts(css(".wave-limit b")) == ["4.60 m"]
}

fn number_in(text: Str) -> F64 {
  text.replace(",", "").replace("°", "").to_float() else panic("{text} isn't a number")
}

fn expect_marks(tab: BrowserTab, wet_mark: F32, ship: Pose) {
  pivot = ship.to_world(vec2(0, 3))
  points = [
    land.bank_at(wet_mark) + vec2(0.7, 0),
    land.bank_at(wet_mark + 0.4) + vec2(0.4, 0),
    land.bank_at(wet_mark - 0.4) + vec2(0.4, 0),
    pivot,
    pivot + vec2(6.01, 6.01),
    pivot + vec2(-6.01, 6.01),
    ship.to_world(vec2(0, 11)),
  ]

  [line, dry, wet, hold, river_mark, yard_mark, pointer] =
    look(tab, on_river, points) else panic("seven")
  expect line.is_near(0x7ff5f0) and dry.r > 185 and wet.r < 150
  expect hold.is_lining() and pointer.is_near(0xffd23f)
  expect river_mark.is_near(0xe8302a) and yard_mark.is_near(0xe8302a)

  bilge = List.filled_by(9, k => ship.to_world(vec2(F32(k) / 2 - 2, 0.25)))
  expect look(tab, on_river, bilge).any(color => color.is_water())
}

test "the tug's launch is traced, tallied, marked and judged" {
  set_time_limit(48m)
  tab = open_yard()
  expect tab.texts(css(".tally dt")) == ["In the basin", "Aboard", "Ashore", "All specks"]
  expect tab.texts(css(".tally dd")) == ["5,000", "0", "0", "5,000"]
  tab.click("Knock away the blocks")
  expect tab.is_visible("There she goes…") and not tab.is_visible("Next ship")

  // A hand in the river makes no difference while she's being judged.
  drag(tab, wide, [vec2(10, -1)])
  wait(10s)
  tab.pointer_up()
  wait(8.1s)
  expect tab.texts(css(".report.good"))
    == ["A good launch! She floats clear, and stayed within the marked tilt."]
  expect tab.count(css(".tick")) == 1 and tab.is_visible("Next ship")
  expect ticked(tab) == ["Tug"]

  // The page has to show just what the same launch gives without it.
  design = Order.tug.first_draft()
  var launch = Launch(design, Order.tug.mass_of(design))
  trial = run_trial(edit launch, 450)
  expect number_in(tab.texts(css(".trace b"))[0]) == F64(trial.worst_tilt) / 10.0
  expect tab.is_visible("Marked tilt 45°")
  expect tab.attribute(css(".trace rect:first-child"), "height")?.to_float() == 14.0

  // Her last splash came aboard just after 8 seconds, so she's passed just after 18.
  expect tab.attribute(css(".trace .roll"), "points")?.bytes.count(byte => byte == ',') == 181
  [basin, shipped, ashore, all] =
    tab.texts(css(".tally dd")).map(text => number_in(text)) else panic("four")
  expect shipped == F64(launch.snapshot(0).tally.aboard) and shipped > 20.0
  expect basin + shipped + ashore == 5000.0 and all == 5000.0

  wet_mark = F32(trial.wet_mark) / 100
  expect tab.texts(css(".wet b")) == ["{wet_mark.to_fixed(2)} m"]
  expect_marks(tab, wet_mark, launch.snapshot(0).ship.pose)

  // The first rocket bursts over the middle of the town.
  wait(400ms)
  sky = List.filled_by(15, k => vec2(23, 10 + F32(k) * 0.2))
  expect look(tab, on_river, sky).any(color => color.is_near(0xe8483a))

  tab.click("Back to the slip")
  wait(100ms)
  expect tab.texts(css(".tally dd")) == ["5,000", "0", "0", "5,000"]
  tab.click("Knock away the blocks")
  expect tab.attribute(css(".trace .earlier"), "points")?.bytes.count(byte => byte == ',') == 181
}

fn look_at_board(tab: BrowserTab, points: [Vec2]) -> List<Color> {
  look(tab, close_up, points.map(point => berth.to_world(point)))
}

test "a hull is drawn, fitted out and reshaped on the board" {
  set_time_limit(12m)
  tab = open_yard()
  begin_stroke(tab, "Draw hull", [vec2(0, 0), vec2(3, 0), vec2(3, 6)])
  [chalk, sheet] = look_at_board(tab, [vec2(3, 5.5), vec2(4.75, 6.25)]) else panic("two")
  expect chalk.is_near(0xff7a2e) and sheet.b > sheet.r + 80
  tab.pointer_up()

  draw(tab, "Wall", [vec2(1.5, 0), vec2(1.5, 7)])
  draw(tab, "Weight", [vec2(2.5, 1), vec2(2.5, 3)])
  tab.click("Mirror")
  draw(tab, "Reshape", [vec2(3, 0), vec2(4.5, 0)])

  points = [vec2(-3, 2), vec2(-1.5, 4), vec2(-2.5, 1.95), vec2(4.5, 0), vec2(-4.25, 0.25)]
  [side, wall, weight, handle, beside] = look_at_board(tab, points) else panic("five")
  expect side.is_near(0x17263c) and wall.is_near(0xd2552e) and weight.is_near(0x454b59)
  expect handle.is_near(0x2f7fd0) and beside.b > beside.r + 80

  for _ in 0..3 { tab.click("Undo") }

  // With her upper works and three weights, the 6 m box weighs 13.48 and balances 4.15 m up.
  [bare, center] = look_at_board(tab, [vec2(-1.5, 4), vec2(0, 4.15)]) else panic("two")
  expect bare.is_lining() and center.is_near(0xe8483a)
  expect tab.is_visible("Top-heavy") and tab.is_visible("Draft 2.2 m")
}

test "each of the barge's six openings has an arrow, and is as light as her hold on both sides" {
  set_time_limit(12m)
  tab = open_yard()
  tab.click("Coal barge")
  pick_up(tab, "Wall")
  arrows = [F32(-3.5), -2.5, -1.5, 1.5, 2.5, 3.5].map(x => vec2(x, 2.5))
  seen = look_at_board(tab, arrows + [vec2(2, 2.4), vec2(2, 2.6), vec2(-0.4, 2.5)])
  expect seen[..6].all(color => color.is_near(0x1489d6))
  expect seen[6].is_lining() and seen[7].is_lining() and seen[8].is_near(0x7a2c1a)
}

test "a ship that's all openings is still drawn, and has no iron" {
  set_time_limit(12m)
  tab = open_yard()
  draw(tab, "Erase", [vec2(0, 0.5), vec2(0.5, 0.5)])
  draw(tab, "Erase", [vec2(3.5, 4.5)])
  tab.click("Mirror")
  square = [vec2(-1, 0), vec2(1, 0), vec2(1, 2), vec2(-1, 2)]
  draw(tab, "Draw hull", square)
  draw(tab, "Opening", square + [square[0]])
  expect iron(tab) == "0.00 t"
  expect look_at_board(tab, [vec2(0.4, 1.1)])[0].is_lining()
}

test "she can't be launched until the owner's terms are met" {
  set_time_limit(12m)
  tab = open_yard()
  draw(tab, "Erase", [vec2(3.5, 4.5)])
  expect tab.texts(css(".hint b")) == ["She needs 2 more openings."]
  tab.click("Ferry")
  expect not tab.is_disabled("Knock away the blocks")
  tab.click("Tug")
  expect tab.is_disabled("Knock away the blocks")
  tab.click("Reset")
  expect not tab.is_disabled("Knock away the blocks")

  draw(tab, "Draw hull", [vec2(1, 1)])
  expect tab.is_visible("That's too small or too tangled for a hull. Try a big U.")
}

test "a touch raises a fountain in the river" {
  set_time_limit(12m)
  tab = open_yard()
  expect not look(tab, wide, [vec2(15, 2.2)])[0].is_water()
  drag(tab, wide, [vec2(15, -1)])
  wait(600ms)
  [above, aside] = look(tab, wide, [vec2(15, 2.2), vec2(5, 1)]) else panic("two")
  expect above.is_water() and not aside.is_water()
}

test "a touch on the blocks launches her, and slow motion runs at a quarter of the speed" {
  set_time_limit(12m)
  tab = open_yard()
  drag(tab, wide, [slipway.blocks_at])
  tab.pointer_up()
  tab.click("Slow motion")
  wait(3.8s)
  expect tab.attribute(css(".trace .roll"), "points")?.bytes.count(byte => byte == ',') == 10
}

test "the keys undo and launch, but can't change a ship that's under way" {
  set_time_limit(12m)
  tab = open_yard()
  draw(tab, "Erase", [vec2(3.5, 4.5)])
  tab.press("l")
  expect tab.is_disabled("Knock away the blocks")
  tab.press("ctrl+z")
  tab.press("l")
  tab.press("ctrl+shift+z")
  tab.click("Back to the slip")
  expect not tab.is_disabled("Knock away the blocks")
}

test "holding L launches her once, or brings her back once, however often the key repeats" {
  set_time_limit(12m)
  tab = open_yard()
  for offered in ["Back to the slip", "Knock away the blocks"] {
    tab.key_down("l")
    for _ in 0..3 {
      wait(100ms)
      tab.key_repeat("l")
      expect tab.is_visible(offered)
    }

    tab.key_up("l")
  }
}

test "choosing another order ends her trial, and one order's changes can't be undone in another" {
  set_time_limit(12m)
  tab = open_yard()
  draw(tab, "Weight", [vec2(2, 2)])
  tab.click("Knock away the blocks")
  wait(200ms)
  tab.click("Ferry")
  expect tab.count(css(".report")) == 0 and tab.is_disabled("Undo")
  tab.click("Knock away the blocks")
  expect tab.is_visible("Marked tilt 40°")
}

test "the controls fit a phone" {
  set_time_limit(12m)
  tab = open_yard()
  tab.resize(390, 800)
  wait(100ms)
  expect not tab.overflows_horizontally(css("main"))
}

test "the trace has a scale of seconds, and the roll star's limit if her order has one" {
  set_time_limit(12m)
  tab = open_yard()
  tab.click("Knock away the blocks")
  expect tab.texts(css(".seconds span")) == ["0 s", "5 s", "10 s", "15 s"]
  expect tab.count(css(".trace .limit")) == 0

  // The yacht's graph runs to 80°, which is 48 from its middle.
  tab.click("Yacht")
  tab.click("Knock away the blocks")
  expect tab.texts(css(".trace span.limit")) == ["★ up to 21.0°"]
  heights = ["line.limit:not(.limit + .limit)", "line.limit + .limit"].map(
    line => number_in(tab.attribute(css(line), "y1") else "")
  )
  expect heights.map(y => y.to_fixed(1)) == ["37.4", "62.6"]
}

test "a ship that capsizes is reported, and doesn't fill her order" {
  set_time_limit(12m)
  tab = open_yard()
  tab.click("Ferry")
  tab.click("Knock away the blocks")
  wait(10s)
  expect tab.is_visible("She's over the marked tilt!")
  wait(8.1s)
  expect tab.texts(css(".report.bad"))
    == ["She rolled too far. Try a wider hull, or weights low down."]
  expect tab.count(css(".tick")) == 0 and not tab.is_visible("Next ship")
}

test "a design that's reset can still be got back after a look at another order" {
  set_time_limit(12m)
  tab = open_yard()
  draw(tab, "Erase", [vec2(3.5, 4.5)])
  for label in ["Reset", "Ferry", "Tug"] { tab.click(label) }
  expect not tab.is_disabled("Undo")
  tab.click("Undo")
  expect tab.texts(css(".hint b")) == ["She needs 2 more openings."]
}

// Each of an order's `versions` lists the hatches that are left, by their meters from the center
// line.
data Drafts { title: Text, deck: F32, versions: List<List<F32>>, shown: Int = 0 }

fn Drafts.change_to(edit self, hatches: [F32]) {
  if hatches == @versions[@shown] { return }
  @versions.truncate(@shown + 1)
  @versions.push(hatches)
  @shown += 1
}

test "each order keeps all its own steps to undo and redo, however the player goes between them" {
  set_time_limit(48m)
  var rng = random.new(each(0..2)), chosen = 0
  var ships = [
    Drafts { title: "Tug", deck: 4.5, versions: [[3.5]] },
    Drafts { title: "Coal barge", deck: 2.5, versions: [[1.5, 2.5, 3.5]] },
  ]

  tab = open_yard()
  pick_up(tab, "Erase")
  for _ in 0..40 {
    if rng.chance(0.3) { chosen = 1 - chosen }
    edit ship = ships[chosen]
    tab.click(ship.title)
    (first, hatches) = (copy ship.versions[0], copy ship.versions[ship.shown])
    (can_undo, can_redo) = (ship.shown > 0, ship.shown < ship.versions.size - 1)
    expect tab.is_disabled("Undo") != can_undo and tab.is_disabled("Redo") != can_redo
    missing = 2 * (first.size - hatches.size)
    expect tab.texts(css(".hint b")).join("")
      == if missing == 0 { "" } else { "She needs {missing} more openings." }

    match rng.below(4) {
      0 if can_undo => {
        tab.click("Undo")
        ship.shown -= 1
      }
      1 if can_redo => {
        tab.click("Redo")
        ship.shown += 1
      }
      2 | 3 if not hatches.is_empty() => {
        draw(tab, "Erase", [vec2(hatches[0], ship.deck)])
        ship.change_to(hatches[1..])
      }
      else => {
        tab.click("Reset")
        ship.change_to(first)
      }
    }
  }
}

test "the forecast warns of a hole in her keel, and she may still be launched" {
  set_time_limit(12m)
  tab = open_yard()
  tab.click("Yacht")
  draw(tab, "Draw hull", [vec2(0, 0), vec2(5, 0), vec2(5, 4)])
  expect tab.texts(css(".forecast b")) == ["Steady"] and tab.is_visible("Draft 1.0 m")
  draw(tab, "Opening", [vec2(0, 0)])
  expect tab.texts(css(".forecast b")) == ["Open below the waterline"]
  expect tab.is_visible("Draft 1.0 m") and not tab.is_disabled("Knock away the blocks")
}

test "a barge that's slowly filling at 18 seconds is kept waiting, and sinks without a tick" {
  set_time_limit(48m)
  tab = open_yard()
  tab.click("Coal barge")
  tab.click("Mirror")
  draw(tab, "Erase", [vec2(-4, 2.5), vec2(4, 2.5)])
  draw(tab, "Draw hull", [vec2(-5, 0), vec2(5, 0), vec2(5, 3), vec2(-5, 3)])
  for x in [F32(-1.5), 1.5, -2.5, 2.5, -3.5, 3.5] { draw(tab, "Opening", [vec2(x, 3)]) }
  draw(tab, "Weight", [vec2(0, 0.5)])
  tab.click("Knock away the blocks")
  wait(18.1s)
  expect aboard(tab) == "205"
  expect tab.texts(css(".report")) == ["She's in. Will she settle?"]
  wait(16s)
  expect tab.texts(css(".report.bad"))
    == ["She sank. Try higher sides, or walls to keep the water to one part."]
  expect tab.count(css(".tick")) == 0
}

test "a yacht that's passed and then goes under is said to have sunk, and keeps her tick" {
  set_time_limit(48m)
  tab = open_yard()
  tab.click("Yacht")
  tab.click("Mirror")
  draw(tab, "Draw hull", [vec2(-6, 0), vec2(6, 0), vec2(6, 3), vec2(-6, 3)])
  draw(tab, "Opening", [vec2(-6, 2)])
  draw(tab, "Weight", [vec2(-3, 0.5), vec2(1.5, 0.5)])
  tab.click("Knock away the blocks")
  wait(40s)
  expect aboard(tab) == "18"
  wait(33s)
  expect tab.texts(css(".report.good"))
    == ["A good launch! She floats clear, and stayed within the marked tilt."]

  // Her low corner is down on the bed a second before her high one goes under.
  wait(1.3s)
  expect tab.texts(css(".report")) == ["She was passed, but has since run aground."]
  expect tab.count(css(".report.good")) == 0
  wait(1.7s)
  expect tab.texts(css(".report")) == ["She was passed, but has since sunk."]
  expect tab.count(css(".report.good")) == 0
  expect tab.count(css(".tick")) == 1 and tab.is_visible("Next ship")

  tab.click("Back to the slip")
  tab.click("Knock away the blocks")
  expect tab.is_visible("There she goes…") and tab.count(css(".tick")) == 1
  tab.click("Ferry")
  expect ticked(tab) == ["Yacht"]
}

test "a passed yacht that's splashed through a whole turn has her good report again" {
  set_time_limit(48m)
  tab = open_yard()
  put_on_slip(tab, :yacht, plain_hull(5, 5, 4, weights: [-2, -1.5, -1, -0.5, 0, 0.5, 1, 1.5, 2]))
  looking.launch(tab)
  drag(tab, on_river, [vec2(13, -1.5)])
  wait(5s)
  tab.pointer_up()
  expect tab.texts(css(".report")) == ["She was passed, but has since sunk."]
  wait(40s)
  expect tab.texts(css(".report"))
    == ["A good launch! She floats clear, and stayed within the marked tilt."]
  expect tab.texts(css(".trace b")) == ["43.4°"] and ticked(tab) == ["Yacht"]
}

// Which of these places in her hold have a weight drawn at them.
fn stowed(tab: BrowserTab, places: [Vec2]) -> List<Bool> {
  seen = look(tab, wide, places.map(place => berth.to_world(place - vec2(0, 0.05))))
  seen.map(color => color.is_near(0x454b59))
}

test "a reload keeps the order in hand, its design and the ticks, and Reset leaves a tick" {
  set_time_limit(12m)
  tab = open_yard()
  tab.click("Knock away the blocks")
  wait(18.5s)
  expect tab.count(css(".report.good")) == 1
  tab.click("Ferry")
  for place in [vec2(0, 1), vec2(2, 2)] { draw(tab, "Weight", [place]) }
  expect not tab.is_disabled("Undo")

  reload(tab)
  expect in_hand(tab) == "Ferry" and ticked(tab) == ["Tug"]
  expect tab.is_visible("Knock away the blocks") and tab.is_disabled("Undo")
  expect stowed(tab, [vec2(-2, 2), vec2(0, 1), vec2(2, 2), vec2(0, 2)]) == [true, true, true, false]

  tab.click("Tug ✓ 0 stars")
  draw(tab, "Erase", [vec2(3.5, 4.5)])
  tab.click("Reset")
  reload(tab)
  expect in_hand(tab) == "Tug" and ticked(tab) == ["Tug"]
  expect not tab.is_disabled("Knock away the blocks")
  expect notices(tab).is_empty()
}

test "a step back or forward is saved like any other change" {
  set_time_limit(12m)
  tab = open_yard()
  draw(tab, "Erase", [vec2(3.5, 4.5)])
  tab.click("Undo")
  is_redone = each(true, false)
  if is_redone { tab.click("Redo") }
  reload(tab)
  expect tab.is_disabled("Knock away the blocks") == is_redone
  expect tab.is_disabled("Undo") and tab.is_disabled("Redo")
}

test "a launch that's cut short by a reload earns nothing, and leaves no trace" {
  set_time_limit(12m)
  tab = open_yard()
  tab.click("Knock away the blocks")
  wait(10s)
  expect aboard(tab) != "0"
  reload(tab)
  expect ticked(tab).is_empty() and tab.texts(css(".tally dd")) == ["5,000", "0", "0", "5,000"]
  tab.click("Knock away the blocks")
  expect (tab.attribute(css(".trace .earlier"), "points") else "") == ""
}

test "two tabs keep each other's work, and neither disturbs the other's launch" {
  set_time_limit(12m)
  (first, second) = (open_yard(), open_yard())
  first.click("Knock away the blocks")
  draw(second, "Erase", [vec2(3.5, 4.5)])
  second.click("Ferry")
  second.hide()
  wait(17.3s)

  design = Order.tug.first_draft()
  var launch = Launch(design, Order.tug.mass_of(design))
  trial = run_trial(edit launch, 450)
  expect in_hand(first) == "Tug" and first.count(css(".report.good")) == 1
  expect number_in(first.texts(css(".trace b"))[0]) == F64(trial.worst_tilt) / 10.0
  expect first.texts(css(".wet b")) == ["{(F32(trial.wet_mark) / 100).to_fixed(2)} m"]

  // Neither tab knows of the other's work, and the first only looks at its own bare ferry.
  second.show()
  draw(second, "Weight", [vec2(0, 1)])
  first.click("Ferry")
  for tab in [first, second] {
    reload(tab)
    expect in_hand(tab) == "Ferry" and ticked(tab) == ["Tug"]
  }

  second.close()
  expect stowed(first, [vec2(0, 1), vec2(0, 2)]) == [true, false]
  first.click("Tug ✓ 0 stars")
  expect first.texts(css(".hint b")) == ["She needs 2 more openings."]
}

test "spoiled work gives way to the first drafts, with one notice, and the next change is saved" {
  set_time_limit(12m)
  tab = open_yard()
  draw(tab, "Erase", [vec2(3.5, 4.5)])
  tab.click("Coal barge")
  draw(tab, "Erase", [vec2(3.5, 2.5)])
  store_tick(tab, :tug)
  expect tab.stored_keys(:local).size == 4
  for key in tab.stored_keys(:local) { tab.store(:local, key, "\{spoiled") }

  reload(tab)
  expect in_hand(tab) == "Tug" and ticked(tab).is_empty()
  expect not tab.is_disabled("Knock away the blocks")
  expect notices(tab) == ["Some of your saved work couldn't be read, so that part starts afresh."]

  draw(tab, "Erase", [vec2(3.5, 4.5)])
  reload(tab)
  expect tab.is_disabled("Knock away the blocks") and notices(tab).is_empty()
}

test "a browser that won't save is told so once, and the page goes on working" {
  set_time_limit(12m)
  tab = open_yard()
  tab.set_storage_full(true)
  draw(tab, "Erase", [vec2(3.5, 4.5)])
  for label in ["Ferry", "Tug"] { tab.click(label) }
  expect notices(tab) == ["This browser won't save, so your work isn't being kept."]
  expect tab.is_disabled("Knock away the blocks")

  tab.click("Dismiss")
  tab.click("Undo")
  expect notices(tab).is_empty() and not tab.is_disabled("Knock away the blocks")
}

test "if the GPU is lost, she's put back on the slip, and the yard is drawn again" {
  set_time_limit(12m)
  tab = open_yard()
  tab.click("Knock away the blocks")
  tab.lose_gpu()
  wait(7s)
  expect tab.is_visible("Knock away the blocks")
  expect look(tab, wide, [vec2(12, -2)])[0].is_water()
}

test "a browser with no GPU is told so" {
  expect test_tabs.open_tab("/").is_visible("This page needs WebGPU.")
}
