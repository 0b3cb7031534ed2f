// The page on a phone, where the panels mustn't hide the ship or the tools.
import shading { Vec2, vec2 }
import test_tabs { BoundingBox, BrowserTab, css, wait }
import ../design/orders { Order }
import ../design/samples { plain_hull, wet_barge }
import ../physics/land
import ../physics/ship { berth }
import ../scene/camera { Camera }
import ./helpers { await_verdict, open_yard, put_on_slip, reload, store_best }

with test_tabs

const phones = [(390, 800), (375, 667), (360, 640), (844, 390), (667, 375)]

// The part of the window that shows the world between these two corners.
fn window_box(camera: Camera, size: (Int, Int), low: Vec2, high: Vec2) -> BoundingBox {
  (width, height) = size
  (from, to) = (camera.to_window(low).to_f64(), camera.to_window(high).to_f64())
  BoundingBox {
    x: from.x * F64(width),
    y: to.y * F64(height),
    width: (to.x - from.x) * F64(width),
    height: (from.y - to.y) * F64(height),
  }
}

fn turn_to(tab: BrowserTab, size: (Int, Int)) -> F32 {
  tab.resize(size.0, size.1)
  wait(200ms)
  F32(size.0) / F32(size.1)
}

fn expect_uncovered(tab: BrowserTab, size: (Int, Int), ship: BoundingBox) {
  others = tab.bounding_boxes(css(".order, .tally, .forecast, .trace, .outcome, .hint, .toast"))
  buttons = tab.bounding_boxes(css(".controls button"))
  for box in others + buttons {
    expect not box.overlaps(ship)
    expect box.x >= 0.0 and box.x + box.width <= F64(size.0) and box.y + box.height <= F64(size.1)
  }

  for button in buttons { expect others.all(box => not box.overlaps(button)) }
  for panel in ["main", ".order", ".outcome", ".dock"] {
    if tab.is_visible(css(panel)) { expect not tab.overflows_horizontally(css(panel)) }
  }
}

test "the controls fit a phone" {
  set_time_limit(12m)
  tab = open_yard()
  tab.resize(390, 800)
  wait(100ms)
  expect not tab.overflows_horizontally(css("main"))
}

// Every order has a tick and a best, but for the yacht's, which is spoiled and brings up a notice.
fn open_crowded_yard() -> BrowserTab {
  tab = open_yard()
  hull =
    plain_hull(8, 8, 5, hatches: [-2.5, -1.5, -0.5, 0.5, 1.5, 2.5], weights: [-3, -2, -1, 0, 1])
  for order in Order.all { store_best(tab, order, hull, run_up: 333, roll: 222) }
  tab.store(:local, "best/yacht", "spoiled")
  tab.store(:local, "order", "coaler")
  reload(tab)
  tab
}

test "on a phone, the stars and a notice leave the whole board and the tools uncovered" {
  set_time_limit(12m)
  tab = open_crowded_yard()
  (low, high) = (berth.to_world(vec2(-6, 0)), berth.to_world(vec2(6, 7)))
  for size in phones {
    aspect = turn_to(tab, size)
    expect_uncovered(tab, size, window_box(Camera.wide(aspect, -9), size, low, high))
    expect tab.count(css(".total, .stars, .order .limit, .best, .toast")) == 1 + 5 + 3 + 3 + 1

    tab.click("Wall")
    expect_uncovered(tab, size, window_box(Camera.close(aspect, berth.origin), size, low, high))
    expect tab.is_visible(css(".order .limits b")) and tab.count(css(".order .limit")) == 3
    tab.click("Wall")
  }
}

test "on a phone, the trace and the report leave a passed ship and the buttons uncovered" {
  set_time_limit(12m)
  tab = open_yard()
  tab.click("Yacht")
  tab.click("Knock away the blocks")
  wait(18.5s)
  expect tab.is_visible("A new best!") and tab.is_visible("Next ship")
  for size in phones {
    camera = Camera.wide(turn_to(tab, size), 12)
    expect_uncovered(tab, size, window_box(camera, size, vec2(5, -3), vec2(19, 8)))

    // Her wet mark is all but level with the limit, and its label has to leave that in sight.
    band =
      window_box(camera, size, land.bank_at(2) - vec2(3.8, 0.2), land.bank_at(2) + vec2(0, 0.2))
    expect not tab.bounding_box(css(".wet")).overlaps(band)
  }
}

// A launch's buttons are side by side, each with room for its words.
fn expect_one_row(tab: BrowserTab) {
  buttons = tab.bounding_boxes(css(".controls button"))
  for k in 1..buttons.size {
    expect buttons[k].x >= buttons[k - 1].x + buttons[k - 1].width
  }

  for label in ["Slow motion", "Pump her out", "Back to the slip"] {
    expect not tab.overflows_horizontally(label)
  }
}

test "on a phone, the pump's button leaves a wet ship and the other buttons uncovered" {
  set_time_limit(12m)
  tab = open_yard()
  put_on_slip(tab, :coaler, wet_barge())
  tab.click("Knock away the blocks")
  wait(12s)
  for is_pumping in [false, true] {
    if is_pumping {
      await_verdict(tab)
      tab.click("Pump her out")
    }

    for size in phones {
      camera = Camera.wide(turn_to(tab, size), 12)
      expect tab.is_visible(if is_pumping { "Next ship" } else { "After verdict" })
      expect_uncovered(tab, size, window_box(camera, size, vec2(5, -3), vec2(19, 8)))
      expect_one_row(tab)
    }
  }
}
