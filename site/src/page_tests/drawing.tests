// The drawing board: its tools, its forecast and the owner's terms.
import random
import shading { Vec2, vec2 }
import test_tabs { BrowserTab, css, wait }
import ../design/design { Design }
import ../design/orders { Order }
import ../design/outlines { symmetric }
import ../design/pegs { peg }
import ../physics/ship { berth }
import ../scene/camera { Camera }
import ./helpers {
  Color, begin_stroke, close_up, draw, iron, launch, look, open_yard, pick_up, pixel_of,
  put_on_slip, reload, saved, scores, wide,
}

with test_tabs

// Where her openings are, from the yard's side to the river's.
fn openings(tab: BrowserTab, order: Order) -> List<(F32, F32)> {
  saved(tab, order).opening_centers().map(center => (center.x, center.y)).sorted()
}

fn in_deck(height: F32, places: [F32]) -> List<(F32, F32)> { places.map(x => (x, height)) }

// How far she reaches toward the yard, and toward the river.
fn reach(design: Design) -> (F32, F32) {
  (low, high) = design.hull().bounds()
  (low.x, high.x)
}

fn look_at_board(tab: BrowserTab, points: [Vec2]) -> List<Color> {
  look(tab, close_up, points.map(point => berth.to_world(point)))
}

test "a hull is drawn, fitted out and reshaped on the board" {
  set_time_limit(12m)
  tab = open_yard()
  begin_stroke(tab, "Draw hull", [vec2(0, 0), vec2(3, 0), vec2(3, 6)])
  [chalk, sheet] = look_at_board(tab, [vec2(3, 5.5), vec2(4.75, 6.25)]) else panic("two")
  expect chalk.is_near(0xff7a2e) and sheet.b > sheet.r + 80
  tab.pointer_up()

  draw(tab, "Wall", [vec2(1.5, 0), vec2(1.5, 7)])
  draw(tab, "Weight", [vec2(2.5, 1), vec2(2.5, 3)])
  tab.click("Mirror")
  draw(tab, "Reshape", [vec2(3, 0), vec2(4.5, 0)])

  points = [vec2(-3, 2), vec2(-1.5, 4), vec2(-2.5, 1.95), vec2(4.5, 0), vec2(-4.25, 0.25)]
  [side, wall, weight, handle, beside] = look_at_board(tab, points) else panic("five")
  expect side.is_near(0x17263c) and wall.is_near(0xd2552e) and weight.is_near(0x454b59)
  expect handle.is_near(0x2f7fd0) and beside.b > beside.r + 80

  for _ in 0..3 { tab.click("Undo") }

  // With her upper works and three weights, the 6 m box weighs 13.48 and balances 4.15 m up.
  [bare, center] = look_at_board(tab, [vec2(-1.5, 4), vec2(0, 4.15)]) else panic("two")
  expect bare.is_lining() and center.is_near(0xe8483a)
  expect tab.is_visible("Top-heavy") and tab.is_visible("Draft 2.2 m")
}

test "each of the barge's six openings has an arrow, and is as light as her hold on both sides" {
  set_time_limit(12m)
  tab = open_yard()
  tab.click("Coal barge")
  pick_up(tab, "Wall")
  arrows = [F32(-3.5), -2.5, -1.5, 1.5, 2.5, 3.5].map(x => vec2(x, 2.5))
  seen = look_at_board(tab, arrows + [vec2(2, 2.4), vec2(2, 2.6), vec2(-0.4, 2.5)])
  expect seen[..6].all(color => color.is_near(0x1489d6))
  expect seen[6].is_lining() and seen[7].is_lining() and seen[8].is_near(0x7a2c1a)
}

test "a ship that's all openings is still drawn, and has no iron" {
  set_time_limit(12m)
  tab = open_yard()
  draw(tab, "Erase", [vec2(0, 0.5), vec2(0.5, 0.5)])
  draw(tab, "Erase", [vec2(3.5, 4.5)])
  tab.click("Mirror")
  square = [vec2(-1, 0), vec2(1, 0), vec2(1, 2), vec2(-1, 2)]
  draw(tab, "Draw hull", square)
  draw(tab, "Opening", square + [square[0]])
  expect iron(tab) == "0.00 t"
  expect look_at_board(tab, [vec2(0.4, 1.1)])[0].is_lining()
}

test "she can't be launched until the owner's terms are met" {
  set_time_limit(12m)
  tab = open_yard()
  draw(tab, "Erase", [vec2(3.5, 4.5)])
  expect tab.texts(css(".hint b")) == ["She needs 2 more openings."]
  tab.click("Ferry")
  expect not tab.is_disabled("Knock away the blocks")
  tab.click("Tug")
  expect tab.is_disabled("Knock away the blocks")
  tab.click("Reset")
  expect not tab.is_disabled("Knock away the blocks")

  draw(tab, "Draw hull", [vec2(1, 1)])
  expect tab.is_visible("That's too small or too tangled for a hull. Try a big U.")
}

test "the forecast warns of a hole in her keel, and she may still be launched" {
  set_time_limit(12m)
  tab = open_yard()
  tab.click("Yacht")
  draw(tab, "Draw hull", [vec2(0, 0), vec2(5, 0), vec2(5, 4)])
  expect tab.texts(css(".forecast b")) == ["Steady"] and tab.is_visible("Draft 1.0 m")
  draw(tab, "Opening", [vec2(0, 0)])
  expect tab.texts(css(".forecast b")) == ["Open below the waterline"]
  expect tab.is_visible("Draft 1.0 m") and not tab.is_disabled("Knock away the blocks")
}

// ## Draw hull

test "a barge that's drawn afresh has her hatches in her new deck, as far as it reaches" {
  set_time_limit(12m)
  tab = open_yard()
  tab.click("Coal barge")
  draw(tab, "Draw hull", [vec2(0, 0), vec2(5, 0), vec2(5, 5), vec2(0, 5)])
  expect openings(tab, :coaler) == in_deck(5, [-3.5, -2.5, -1.5, 1.5, 2.5, 3.5])

  tab.click("Undo")
  draw(tab, "Draw hull", [vec2(0, 0), vec2(3, 0), vec2(3, 3), vec2(0, 3)])
  expect openings(tab, :coaler) == in_deck(3, [-2.5, -1.5, 1.5, 2.5])
  expect tab.texts(css(".hint b")) == ["She needs 2 more openings."]
}

test "a yacht's odd half meter goes on the yard's side, wherever she's drawn" {
  set_time_limit(24m)
  tab = open_yard()
  for label in ["Yacht", "Mirror"] { tab.click(label) }
  corners = [vec2(-3, 2), vec2(-3, 0), vec2(5.5, 0), vec2(5.5, 2)]
  draw(tab, "Draw hull", corners)
  expect reach(saved(tab, :yacht)) == (-4.5, 4)
  launch(tab)
  expect scores(tab)
    == ["★ Iron 6.72 t / 7.00 t", "★ Wet mark 1.89 m / 2.00 m", "★ Worst roll 20.9° / 21.0°"]

  tab.click("Back to the slip")
  for shift in [vec2(-2.5, 0), vec2(0, 2)] {
    tab.click("Reset")
    expect not tab.is_disabled("Best ship")
    draw(tab, "Draw hull", corners.map(corner => corner + shift))
    expect tab.is_disabled("Best ship")
  }
}

test "a yacht that was saved with her odd half meter on the river's side is launched so" {
  set_time_limit(24m)
  tab = open_yard()
  put_on_slip(tab, :yacht, Design { outline: [peg(-8, 4), peg(-8, 0), peg(9, 0), peg(9, 4)] })
  launch(tab)
  expect reach(saved(tab, :yacht)) == (-4, 4.5)
  expect scores(tab)
    == ["★ Iron 6.72 t / 7.00 t", "★ Wet mark 1.71 m / 2.00 m", "✗ Worst roll 22.4° / 21.0°"]
}

// ## Reshape

test "the barge's hatches go up with her deck, and come down with it" {
  set_time_limit(12m)
  tab = open_yard()
  tab.click("Coal barge")
  draw(tab, "Reshape", [vec2(4.5, 2.5), vec2(4.5, 5)])
  expect openings(tab, :coaler) == in_deck(5, [-3.5, -2.5, -1.5, 1.5, 2.5, 3.5])
  expect tab.count(css(".forecast b")) == 1 and not tab.is_visible("Open below the waterline")
  expect not tab.is_disabled("Knock away the blocks")

  draw(tab, "Reshape", [vec2(4.5, 5), vec2(4.5, 2.5)])
  expect saved(tab, :coaler) == Order.coaler.first_design()
}

test "both of the tug's hatches go up with her deck" {
  set_time_limit(12m)
  tab = open_yard()
  draw(tab, "Reshape", [vec2(4.5, 4.5), vec2(4.5, 5.5)])
  expect openings(tab, :tug) == in_deck(5.5, [-3.5, 3.5])
}

test "with the mirror, a corner that's pulled from beside an old one is new on both sides" {
  set_time_limit(12m)
  tab = open_yard()
  tab.click("Ferry")
  draw(tab, "Reshape", [vec2(3.8, 4), vec2(3, 6)])
  expect saved(tab, :ferry).outline == symmetric([peg(5, 0), peg(8, 2), peg(9, 8), peg(6, 12)])
}

test "with the mirror, a corner that's pulled from the center line stays on it, and others have twins" {
  set_time_limit(12m)
  tab = open_yard()
  tab.click("Ferry")
  side = [peg(5, 0), peg(8, 2), peg(9, 8)]
  draw(tab, "Reshape", [vec2(0, 4), vec2(1.5, 5)])
  expect saved(tab, :ferry).outline == symmetric(side + [peg(0, 10)]) and iron(tab) == "7.65 t"

  tab.click("Undo")
  draw(tab, "Reshape", [vec2(1, 0), vec2(1, 1)])
  expect Set.of(saved(tab, :ferry).outline) == Set.of(symmetric([peg(2, 2)] + side))
  expect iron(tab) == "7.77 t"
}

test "a lightship that's pulled too wide can't be launched until she's narrowed, and keeps her hatch" {
  set_time_limit(12m)
  tab = open_yard()
  tab.click("Lightship")
  draw(tab, "Reshape", [vec2(3, 5), vec2(4.5, 5)])
  expect tab.texts(css(".hint b")) == ["She may be no wider than 8 m."]
  expect tab.is_disabled("Knock away the blocks")

  draw(tab, "Reshape", [vec2(4.5, 5), vec2(4, 5)])
  expect tab.count(css(".hint b")) == 0 and not tab.is_disabled("Knock away the blocks")
  expect iron(tab) == "6.64 t" and openings(tab, :lightship) == in_deck(5, [2])
}

test "a hull that's pulled off center stays so after a reload, which turns Mirror on again" {
  set_time_limit(12m)
  tab = open_yard()
  for label in ["Crane ship", "Mirror"] { tab.click(label) }
  draw(tab, "Reshape", [vec2(5, 3.5), vec2(6, 3.5)])
  pulled = saved(tab, :crane)
  expect reach(pulled) == (-5, 6) and iron(tab) == "8.65 t"
  expect tab.attribute("Mirror", "aria-pressed") == "false"

  reload(tab)
  expect saved(tab, :crane) == pulled and iron(tab) == "8.65 t"
  expect tab.attribute("Mirror", "aria-pressed") == "true"
}

test "a barge that's squared off with two pulls keeps her six hatches, and earns a star" {
  set_time_limit(24m)
  tab = open_yard()
  tab.click("Coal barge")
  draw(tab, "Reshape", [vec2(4.5, 2.5), vec2(5, 3.5)])
  draw(tab, "Reshape", [vec2(4.5, 1), vec2(5, 0)])
  expect openings(tab, :coaler) == in_deck(3.5, [-3.5, -2.5, -1.5, 1.5, 2.5, 3.5])
  launch(tab)
  expect scores(tab)
    == ["★ Iron 6.53 t / 7.50 t", "✗ Wet mark 4.68 m / 4.60 m", "✗ Specks aboard 116 / 60"]
}

// Clicks at the whole pixel where this camera shows a point of her, while the mouse slips so far.
fn click_at(tab: BrowserTab, camera: Camera, point: Vec2, slip: (F64, F64)) {
  (x, y) = pixel_of(camera, berth.to_world(point))
  tab.point_at(css("canvas"), x.round(), y.round())
  tab.pointer_down()
  if slip != (0.0, 0.0) {
    tab.point_at(css("canvas"), x.round() + slip.0, y.round() + slip.1)
  }

  tab.pointer_up()
}

fn is_untouched(tab: BrowserTab) -> Bool {
  saved(tab, :tug) == Order.tug.first_design() and tab.is_disabled("Undo")
}

test "a double click in her hold picks up Reshape, and only a drag changes her" {
  set_time_limit(12m)
  tab = open_yard()
  click_at(tab, wide, vec2(2, 3), (0.0, 0.0))
  wait(150ms)
  click_at(tab, wide, vec2(2, 3), (each(0.0, 2.0), 0.0))
  expect tab.attribute(css("button", text: "Reshape"), "aria-pressed") == "true"
  expect is_untouched(tab)

  wait(1.2s)
  click_at(tab, close_up, vec2(4.2, 4.2), (0.0, 0.0))
  expect is_untouched(tab)
  draw(tab, "Reshape", [vec2(4.5, 4.5), vec2(4.5, 5)])
  expect saved(tab, :tug).outline == symmetric([peg(5, 0), peg(8, 2), peg(9, 5), peg(9, 10)])
}

// Each of these is within three pixels.
const slips = [
  (0.0, 0.0), (3.0, 0.0), (-3.0, 0.0), (0.0, 3.0), (0.0, -3.0), (2.0, 2.0), (-2.0, 1.0),
]

test "no press reshapes her while it stays within three pixels, however the view is zooming" {
  set_time_limit(24m)
  var rng = random.new(0)
  places = Order.tug.first_design().hull().edges.flat_map(edge => edge.points(0.3))
  tab = open_yard()
  untouched = iron(tab)
  for _ in 0..16 {
    tab.click("Reshape")
    frames = rng.below(12)
    wait(50ms * frames)
    beside = places[rng.below(places.size)] + vec2(F32(rng.float()), F32(rng.float())) * 0.8 - 0.4
    (x, y) = pixel_of(wide.toward(close_up, F32(frames) / 20), berth.to_world(beside))
    tab.point_at(css("canvas"), x.round(), y.round())
    tab.pointer_down()
    for (across, down) in rng.sample(slips, rng.below(5)) {
      wait(100ms)
      tab.point_at(css("canvas"), x.round() + across, y.round() + down)
      expect iron(tab) == untouched
    }

    tab.pointer_up()
    expect is_untouched(tab)
    tab.click("Reshape")
    wait(1.2s)
  }
}

test "a press that goes further is a drag, even if it comes back" {
  set_time_limit(12m)
  tab = open_yard()
  pick_up(tab, "Reshape")
  (x, y) = pixel_of(close_up, berth.to_world(vec2(4.2, 4.1)))
  for path in [[(0.0, 3.0), (0.0, 4.0)], [(2.0, 2.0), (3.0, 2.0)], [(-9.0, 0.0), (0.0, 0.0)]] {
    tab.point_at(css("canvas"), x.round(), y.round())
    tab.pointer_down()
    for (across, down) in path {
      tab.point_at(css("canvas"), x.round() + across, y.round() + down)
    }

    tab.pointer_up()
    expect saved(tab, :tug).outline.any(corner => corner.row == 8)
    tab.click("Undo")
    expect is_untouched(tab)
  }
}
