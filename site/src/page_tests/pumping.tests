// The pump, as the player meets it on the page.
import shading { vec2 }
import test_tabs { BrowserTab, becomes_true, css, wait }
import ../design/design { Design }
import ../design/orders { Order }
import ../design/pegs { peg }
import ../design/samples { plain_hull, wet_barge }
import ../design/walls { Wall }
import ./helpers {
  aboard, await_verdict, launch, look, on_river, open_yard, put_on_slip, reload, ticked,
}

with test_tabs

const pump = "Pump her out"
const waiting = "After verdict"

fn specks(tab: BrowserTab) -> Int { aboard(tab).to_int() else panic("it's a count") }
fn is_on(tab: BrowserTab) -> Bool { tab.attribute(pump, "aria-pressed") == "true" }
fn is_idle(tab: BrowserTab) -> Bool { not is_on(tab) and tab.is_disabled(pump) }
fn report(tab: BrowserTab) -> List<Text> { tab.texts(css(".report, .outcome li")) }

fn open_and_launch(order: Order, design: Design) -> BrowserTab {
  tab = open_yard()
  put_on_slip(tab, order, design)
  launch(tab)
  tab
}

test "the tug is dry within three seconds, and her report and her best still say 49" {
  set_time_limit(12m)
  tab = open_and_launch(:tug, Order.tug.first_design())
  (said, saved) = (report(tab), tab.stored(:local, "best/tug"))
  expect specks(tab) == 49 and said[3] == "✗ Specks aboard 49 / 0" and not is_on(tab)
  tab.click(pump)
  wait(1s)
  expect is_on(tab) and specks(tab) == 29
  wait(2s)
  expect specks(tab) == 0 and is_idle(tab)
  wait(10s)
  expect specks(tab) == 0 and is_idle(tab) and tab.texts(css(".tally dd"))[3] == "5,000"
  expect report(tab) == said and tab.stored(:local, "best/tug") == saved
  expect tab.texts(css(".order .best"))[2] == "Best 49 ☆"

  // The button that has the focus is now disabled, and the keys still have to work.
  tab.press("l")
  expect tab.is_visible("Knock away the blocks")
}

test "a barge keeps what's left when the pump is stopped, and slow motion slows it" {
  set_time_limit(12m)
  tab = open_and_launch(:coaler, wet_barge())
  expect specks(tab) == 180
  tab.click(pump)
  wait(3s)
  tab.click(pump)
  expect specks(tab) == 120 and not is_on(tab)
  wait(5s)
  expect specks(tab) == 120

  for label in ["Slow motion", pump] { tab.click(label) }
  wait(4s)
  expect specks(tab) == 100 and is_on(tab)
}

test "the pump keeps on in a yacht that fills as fast as it works" {
  set_time_limit(12m)
  wall = Wall { from: peg(-10, 2), to: peg(10, 2) }
  tab = open_and_launch(:yacht, plain_hull(10, 10, 4, holes: [peg(0, 0)], walls: [wall]))
  expect ticked(tab) == ["Yacht"] and 235 <= specks(tab) <= 245
  tab.click(pump)
  wait(10s)
  expect specks(tab) > 200 and is_on(tab)
}

// Whether the pump shows on a sunken barge's deck, and its jet above the river beside her.
fn signs_of_work(tab: BrowserTab) -> (Bool, Bool) {
  on_deck = List.filled_by(8, k => vec2(13 + F32(k) * 0.5, -2.95))
  in_air = List.filled_by(16, k => vec2(19, 1.2 + F32(k) * 0.1))
  seen = look(tab, on_river, on_deck + in_air)
  (seen[..8].any(color => color.is_near(0x22b865)), seen[8..].any(color => color.b > 235))
}

test "a sunken barge is seen to be pumped, but has still sunk, and has no tick" {
  set_time_limit(12m)
  tab = open_and_launch(:coaler, Order.coaler.first_design())
  said = report(tab)
  expect signs_of_work(tab) == (false, false)
  tab.click(pump)
  wait(10s)
  expect is_on(tab) and specks(tab) > 600 and signs_of_work(tab) == (true, true)
  expect said[0].starts_with("She sank.") and report(tab) == said and ticked(tab).is_empty()

  tab.click(pump)
  wait(1.5s)
  expect signs_of_work(tab) == (false, false)
}

test "there's no pump on the slip, and it's disabled all through a dry launch and after it" {
  set_time_limit(12m)
  tab = open_yard()
  tab.click("Yacht")
  expect not tab.is_visible(pump)
  tab.click("Knock away the blocks")
  for _ in 0..100 {
    expect is_idle(tab) and not tab.is_visible(waiting)
    wait(250ms)
  }

  expect ticked(tab) == ["Yacht"]
}

test "leaving her stops the pump, which waits for the verdict of her next launch" {
  set_time_limit(24m)
  tab = open_and_launch(:tug, Order.tug.first_design())
  tab.click(pump)
  match each("slip", "order", "reload") {
    "slip" => tab.click("Back to the slip")
    "order" => for title in ["Ferry", "Tug ✓ 0 stars"] { tab.click(title) }
    else => reload(tab)
  }

  tab.click("Knock away the blocks")
  expect is_idle(tab)
  wait(1s)
  expect becomes_true(17s, () => specks(tab) > 0)
  expect is_idle(tab) and tab.is_visible(waiting)

  await_verdict(tab)
  expect not is_on(tab) and not tab.is_disabled(pump) and not tab.is_visible(waiting)
  expect report(tab)[2..] == ["✗ Wet mark 3.42 m / 2.90 m", "✗ Specks aboard 49 / 0"]
  expect specks(tab) == 49 and tab.texts(css(".trace b")) == ["37.6°"]
}
