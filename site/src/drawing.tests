// Changes to her hull, as the player makes them on the page.
import json
import random
import shading { Vec2, vec2 }
import test_tabs { BrowserTab, css, wait }
import ./design/design { Design, peg, symmetric }
import ./design/orders { Order }
import ./looking {
  close_up, draw, iron, launch, open_yard, pick_up, pixel_of, put_on_slip, scores, wide,
}
import ./physics/ship { berth }
import ./scene/camera { Camera }

with test_tabs

// Her design, as it would be found after a reload.
fn saved(tab: BrowserTab, order: Order) -> Design {
  text = tab.stored(:local, "design/{order.name}") else return order.first_draft()
  json.try_decode<Design>(text) else panic("what's saved is a design")
}

// Where her openings are, from the yard's side to the river's.
fn openings(tab: BrowserTab, order: Order) -> List<(F32, F32)> {
  saved(tab, order).opening_centers().map(center => (center.x, center.y)).sorted()
}

fn in_deck(height: F32, places: [F32]) -> List<(F32, F32)> { places.map(x => (x, height)) }

test "the barge's hatches go up with her deck, and come down with it" {
  set_time_limit(12m)
  tab = open_yard()
  tab.click("Coal barge")
  draw(tab, "Reshape", [vec2(4.5, 2.5), vec2(4.5, 5)])
  expect openings(tab, :coaler) == in_deck(5, [-3.5, -2.5, -1.5, 1.5, 2.5, 3.5])
  expect tab.count(css(".forecast b")) == 1 and not tab.is_visible("Open below the waterline")
  expect not tab.is_disabled("Knock away the blocks")

  draw(tab, "Reshape", [vec2(4.5, 5), vec2(4.5, 2.5)])
  expect saved(tab, :coaler) == Order.coaler.first_draft()
}

test "both of the tug's hatches go up with her deck" {
  set_time_limit(12m)
  tab = open_yard()
  draw(tab, "Reshape", [vec2(4.5, 4.5), vec2(4.5, 5.5)])
  expect openings(tab, :tug) == in_deck(5.5, [-3.5, 3.5])
}

test "a barge that's drawn afresh has her hatches in her new deck, as far as it reaches" {
  set_time_limit(12m)
  tab = open_yard()
  tab.click("Coal barge")
  draw(tab, "Draw hull", [vec2(0, 0), vec2(5, 0), vec2(5, 5), vec2(0, 5)])
  expect openings(tab, :coaler) == in_deck(5, [-3.5, -2.5, -1.5, 1.5, 2.5, 3.5])

  tab.click("Undo")
  draw(tab, "Draw hull", [vec2(0, 0), vec2(3, 0), vec2(3, 3), vec2(0, 3)])
  expect openings(tab, :coaler) == in_deck(3, [-2.5, -1.5, 1.5, 2.5])
  expect tab.texts(css(".hint b")) == ["She needs 2 more openings."]
}

test "with the mirror, a corner that's pulled from beside an old one is new on both sides" {
  set_time_limit(12m)
  tab = open_yard()
  tab.click("Ferry")
  draw(tab, "Reshape", [vec2(3.8, 4), vec2(3, 6)])
  expect saved(tab, :ferry).outline == symmetric([peg(5, 0), peg(8, 2), peg(9, 8), peg(6, 12)])
}

// How far she reaches toward the yard, and toward the river.
fn reach(design: Design) -> (F32, F32) {
  (low, high) = design.hull().bounds()
  (low.x, high.x)
}

test "a yacht's odd half meter goes on the yard's side, wherever she's drawn" {
  set_time_limit(24m)
  tab = open_yard()
  for label in ["Yacht", "Mirror"] { tab.click(label) }
  corners = [vec2(-3, 2), vec2(-3, 0), vec2(5.5, 0), vec2(5.5, 2)]
  draw(tab, "Draw hull", corners)
  expect reach(saved(tab, :yacht)) == (-4.5, 4)
  launch(tab)
  expect scores(tab)
    == ["★ Iron 6.72 t / 7.00 t", "★ Wet mark 1.89 m / 2.00 m", "★ Worst roll 20.9° / 21.0°"]

  tab.click("Back to the slip")
  for shift in [vec2(-2.5, 0), vec2(0, 2)] {
    tab.click("Reset")
    expect not tab.is_disabled("Best ship")
    draw(tab, "Draw hull", corners.map(corner => corner + shift))
    expect tab.is_disabled("Best ship")
    tab.press("escape")
  }
}

test "a yacht that was saved with her odd half meter on the river's side is launched so" {
  set_time_limit(24m)
  tab = open_yard()
  put_on_slip(tab, :yacht, Design { outline: [peg(-8, 4), peg(-8, 0), peg(9, 0), peg(9, 4)] })
  launch(tab)
  expect reach(saved(tab, :yacht)) == (-4, 4.5)
  expect scores(tab)
    == ["★ Iron 6.72 t / 7.00 t", "★ Wet mark 1.71 m / 2.00 m", "✗ Worst roll 22.4° / 21.0°"]
}

// Clicks at the whole pixel where this camera shows a point of her, while the mouse slips so far.
fn click_at(tab: BrowserTab, camera: Camera, point: Vec2, slip: (F64, F64)) {
  (x, y) = pixel_of(camera, berth.to_world(point))
  tab.point_at(css("canvas"), x.round(), y.round())
  tab.pointer_down()
  if slip != (0.0, 0.0) {
    tab.point_at(css("canvas"), x.round() + slip.0, y.round() + slip.1)
  }

  tab.pointer_up()
}

fn is_untouched(tab: BrowserTab) -> Bool {
  saved(tab, :tug) == Order.tug.first_draft() and tab.is_disabled("Undo")
}

test "a double click in her hold picks up Reshape, and only a drag changes her" {
  set_time_limit(12m)
  tab = open_yard()
  click_at(tab, wide, vec2(2, 3), (0.0, 0.0))
  wait(150ms)
  click_at(tab, wide, vec2(2, 3), (each(0.0, 2.0), 0.0))
  expect tab.attribute(css("button", text: "Reshape"), "aria-pressed") == "true"
  expect is_untouched(tab)

  wait(1.2s)
  click_at(tab, close_up, vec2(4.2, 4.2), (0.0, 0.0))
  expect is_untouched(tab)
  draw(tab, "Reshape", [vec2(4.5, 4.5), vec2(4.5, 5)])
  expect saved(tab, :tug).outline == symmetric([peg(5, 0), peg(8, 2), peg(9, 5), peg(9, 10)])
}

// Each of these is within three pixels.
const slips = [
  (0.0, 0.0), (3.0, 0.0), (-3.0, 0.0), (0.0, 3.0), (0.0, -3.0), (2.0, 2.0), (-2.0, 1.0),
]

test "no press reshapes her while it stays within three pixels, however the view is zooming" {
  set_time_limit(24m)
  var rng = random.new(0)
  places = Order.tug.first_draft().hull().edges.flat_map(edge => edge.points(0.3))
  tab = open_yard()
  untouched = iron(tab)
  for _ in 0..16 {
    tab.click("Reshape")
    frames = rng.below(12)
    wait(50ms * frames)
    beside = places[rng.below(places.size)] + vec2(F32(rng.float()), F32(rng.float())) * 0.8 - 0.4
    (x, y) = pixel_of(wide.toward(close_up, F32(frames) / 20), berth.to_world(beside))
    tab.point_at(css("canvas"), x.round(), y.round())
    tab.pointer_down()
    for (across, down) in rng.sample(slips, rng.below(5)) {
      wait(100ms)
      tab.point_at(css("canvas"), x.round() + across, y.round() + down)
      expect iron(tab) == untouched
    }

    tab.pointer_up()
    expect is_untouched(tab)
    tab.click("Reshape")
    wait(1.2s)
  }
}

test "a press that goes further is a drag, even if it comes back" {
  set_time_limit(12m)
  tab = open_yard()
  pick_up(tab, "Reshape")
  (x, y) = pixel_of(close_up, berth.to_world(vec2(4.2, 4.1)))
  for path in [[(0.0, 3.0), (0.0, 4.0)], [(2.0, 2.0), (3.0, 2.0)], [(-9.0, 0.0), (0.0, 0.0)]] {
    tab.point_at(css("canvas"), x.round(), y.round())
    tab.pointer_down()
    for (across, down) in path {
      tab.point_at(css("canvas"), x.round() + across, y.round() + down)
    }

    tab.pointer_up()
    expect saved(tab, :tug).outline.any(corner => corner.row == 8)
    tab.click("Undo")
    expect is_untouched(tab)
  }
}
