// Stars and best ships, as the player meets them on the page.
import shading { vec2 }
import test_tabs { BrowserTab, becomes_true, css, wait }
import ../design/orders { Order }
import ../design/samples { plain_hull }
import ./helpers {
  aboard, await_verdict, begin_stroke, drag, draw, in_hand, iron, launch, notices, on_river,
  open_yard, put_on_slip, reload, scores, store_best, store_design, store_tick,
}

with test_tabs

fn labels(tab: BrowserTab) -> List<Text> {
  tab.texts(css("[role=tab]")).map(label => label.replace(" ", ""))
}

fn total(tab: BrowserTab) -> Text { tab.texts(css(".total")).join("") }
fn best(tab: BrowserTab) -> List<Text> { tab.texts(css(".order .best")) }
fn signs(tab: BrowserTab) -> Text { tab.texts(css(".outcome .sign")).join("") }

test "each order shows its three limits, and a fresh browser has no stars and no best" {
  set_time_limit(12m)
  tab = open_yard()
  for (title, third, limits) in [
    ("Tug", "Specks aboard", ["★ up to 7.00 t", "★ up to 2.90 m", "★ for none"]),
    ("Ferry", "Worst roll", ["★ up to 8.00 t", "★ up to 3.50 m", "★ up to 27.0°"]),
    ("Coal barge", "Specks aboard", ["★ up to 7.50 t", "★ up to 4.60 m", "★ up to 60"]),
    ("Crane ship", "Worst roll", ["★ up to 10.50 t", "★ up to 4.20 m", "★ up to 28.0°"]),
    ("Lightship", "Specks aboard", ["★ up to 8.00 t", "★ up to 2.60 m", "★ for none"]),
    ("Yacht", "Worst roll", ["★ up to 7.00 t", "★ up to 2.00 m", "★ up to 21.0°"]),
  ] {
    tab.click(title)
    expect tab.texts(css(".order .limit")) == limits.map(limit => Text(limit))
      and best(tab).is_empty()
    expect tab.texts(css(".order .limits span:first-child"))[1..] == ["Wet mark", third]
  }

  expect total(tab) == "★ 0 of 18" and tab.count(css(".stars")) == 0
  expect tab.is_disabled("Best ship")
}

test "her iron shows as she's drawn, even if she's too heavy to float, and she may be launched" {
  set_time_limit(12m)
  tab = open_yard()
  tab.click("Ferry")
  draw(tab, "Draw hull", [vec2(0, 0), vec2(5, 0), vec2(5, 2.5)])
  expect iron(tab) == "8.00 t" and tab.count(css(".limits .over")) == 0

  begin_stroke(tab, "Weight", [vec2(0, 0.5)])
  expect iron(tab) == "8.60 t" and tab.count(css(".limits .over")) == 1
  tab.pointer_up()
  draw(tab, "Weight", [vec2(0, 0.5), vec2(4.5, 0.5)])
  expect iron(tab) == "19.40 t" and tab.is_visible("Too heavy to float")
  expect not tab.is_disabled("Knock away the blocks")
}

test "the tug's first design earns a tick and a best, and the yacht's earns one star" {
  set_time_limit(24m)
  tab = open_yard()
  expect iron(tab) == "8.89 t"
  launch(tab)
  expect signs(tab) == "✗✗✗" and tab.is_visible("A new best!")
  expect best(tab) == ["Best 8.89 t ☆", "Best 3.42 m ☆", "Best 49 ☆"] and total(tab) == "★ 0 of 18"

  tab.click("Yacht")
  expect best(tab).is_empty()
  launch(tab)
  expect scores(tab)
    == ["✗ Iron 9.35 t / 7.00 t", "★ Wet mark 1.89 m / 2.00 m", "✗ Worst roll 24.9° / 21.0°"]
  expect best(tab) == ["Best 9.35 t ☆", "Best 1.89 m ★", "Best 24.9° ☆"]
  expect labels(tab) == ["Tug✓☆☆☆", "Ferry", "Coalbarge", "Craneship", "Lightship", "Yacht✓★☆☆"]
  expect total(tab) == "★ 1 of 18"
}

test "a tug loses a star with her first speck, and a dry one keeps all three through a splash" {
  set_time_limit(24m)
  tab = open_yard()
  put_on_slip(tab, :tug, plain_hull(7, 9, 2.5, hatches: [-3.5, -2.5]))
  tab.click("Knock away the blocks")
  while aboard(tab) == "0" {
    expect signs(tab) == "☆☆☆"
    wait(50ms)
  }

  expect signs(tab) == "☆☆✗" and not tab.is_visible("A new best!")
  await_verdict(tab)
  expect scores(tab)
    == ["★ Iron 6.11 t / 7.00 t", "★ Wet mark 1.99 m / 2.90 m", "✗ Specks aboard 2 / 0"]

  put_on_slip(tab, :tug, plain_hull(8, 9, 2.5, hatches: [-3.5, -2.5]))
  expect total(tab) == "★ 2 of 18"
  launch(tab)
  dry: List<Text> = [
    "★ Iron 6.34 t / 7.00 t",
    "★ Wet mark 2.52 m / 2.90 m",
    "★ Specks aboard 0 / 0",
  ]
  expect scores(tab) == dry and tab.is_visible("A new best!")

  drag(tab, on_river, [vec2(6, -1)])
  expect becomes_true(10s, () => aboard(tab) != "0")
  expect scores(tab) == dry and total(tab) == "★ 3 of 18"
  expect best(tab) == ["Best 6.34 t ★", "Best 2.52 m ★", "Best 0 ★"]
}

// Draws a hull with straight sides and a flat deck, and launches her.
fn draw_and_launch(tab: BrowserTab, keel: F32, deck: F32, depth: F32) {
  if tab.is_visible("Back to the slip") { tab.click("Back to the slip") }
  draw(tab, "Draw hull", [vec2(0, 0), vec2(keel / 2, 0), vec2(deck / 2, depth)])
  launch(tab)
}

test "the best of five ferries outlasts Reset and a reload, and comes back as one step to undo" {
  set_time_limit(48m)
  tab = open_yard()
  tab.click("Ferry")
  first_design = iron(tab)
  draw_and_launch(tab, 10, 10, 3)
  expect scores(tab)
    == ["✗ Iron 8.32 t / 8.00 t", "✗ Wet mark 4.12 m / 3.50 m", "★ Worst roll 26.8° / 27.0°"]
  draw_and_launch(tab, 10, 10, 2.5)
  expect scores(tab)
    == ["★ Iron 8.00 t / 8.00 t", "✗ Wet mark 3.92 m / 3.50 m", "★ Worst roll 25.6° / 27.0°"]
  expect tab.is_visible("A new best!")

  draw_and_launch(tab, 8, 10, 2.5)
  lightest: List<Text> = ["Best 7.48 t ★", "Best 3.27 m ★", "Best 28.3° ☆"]
  expect tab.is_visible("A new best!") and best(tab) == lightest and labels(tab)[1] == "Ferry✓★★☆"
  tab.click("Back to the slip")
  expect tab.is_disabled("Best ship")
  launch(tab)
  expect signs(tab) == "★★✗" and not tab.is_visible("A new best!")

  draw_and_launch(tab, 7, 7, 2.5)
  expect scores(tab)[..2] == ["✗ Iron 6.08 t / 8.00 t", "✗ Wet mark 2.89 m / 3.50 m"]
  expect signs(tab) == "✗✗✗" and best(tab) == lightest and not tab.is_visible("A new best!")

  for label in ["Back to the slip", "Reset"] { tab.click(label) }
  reload(tab)
  expect iron(tab) == first_design and labels(tab)[1] == "Ferry✓★★☆" and total(tab) == "★ 2 of 18"
  tab.click("Best ship")
  expect iron(tab) == "7.48 t" and tab.is_disabled("Best ship")
  tab.click("Undo")
  expect iron(tab) == first_design and tab.is_disabled("Undo") and not tab.is_disabled("Best ship")
}

test "two tabs keep the better ferry, whichever is launched later" {
  set_time_limit(48m)
  (first, second) = (open_yard(), open_yard())
  put_on_slip(first, :ferry, plain_hull(8, 10, 2))
  put_on_slip(second, :ferry, plain_hull(10, 10, 3))
  is_better_first = each(true, false)
  (earlier, later) = if is_better_first { (first, second) } else { (second, first) }
  later.hide()
  launch(earlier)
  earlier.hide()
  later.show()
  launch(later)
  expect later.is_visible("A new best!") != is_better_first and total(later) == "★ 3 of 18"

  earlier.show()
  for tab in [first, second] { reload(tab) }
  for tab in [first, second] {
    expect labels(tab)[1] == "Ferry✓★★★" and iron(tab) == "8.32 t"
    tab.click("Best ship")
    expect iron(tab) == "7.19 t"
  }
}

test "an old tick has no stars, and a spoiled best costs neither her tick nor her design" {
  set_time_limit(24m)
  tab = open_yard()
  store_tick(tab, :tug)
  put_on_slip(tab, :tug, plain_hull(8, 9, 2.5, hatches: [-3.5, -2.5]))
  expect labels(tab)[0] == "Tug✓" and tab.is_disabled("Best ship") and notices(tab).is_empty()

  launch(tab)
  expect labels(tab)[0] == "Tug✓★★★" and tab.stored(:local, "best/tug") is not none
  tab.store(:local, "best/tug", "\{spoiled")
  reload(tab)
  expect notices(tab) == ["Some of your saved work couldn't be read, so that part starts afresh."]
  expect labels(tab)[0] == "Tug✓" and iron(tab) == "6.34 t" and tab.is_disabled("Best ship")
  reload(tab)
  expect notices(tab).is_empty()
}

test "a best that the browser won't save is kept for the visit, and the player is told" {
  set_time_limit(24m)
  tab = open_yard()
  put_on_slip(tab, :yacht, plain_hull(9, 9, 1.5))
  tab.set_storage_full(true)
  launch(tab)
  expect total(tab) == "★ 3 of 18" and tab.is_visible("A new best!")
  expect notices(tab) == ["This browser won't save, so your work isn't being kept."]
}

test "once all are ticked, the next ship is one that's short of a star, until there's none" {
  set_time_limit(24m)
  tab = open_yard()
  light = plain_hull(8, 8, 2, hatches: [-2.5, -1.5, -0.5, 0.5, 1.5, 2.5])
  for order in [Order.tug, :ferry, :coaler, :lightship] { store_best(tab, order, light) }
  store_tick(tab, :crane)
  store_design(tab, :crane, plain_hull(11, 11, 2, weights: [-5, -4.5, -4]))
  put_on_slip(tab, :yacht, plain_hull(9, 9, 1.5))
  launch(tab)
  tab.click("Next ship")
  expect in_hand(tab) == "Crane ship" and total(tab) == "★ 15 of 18"
  launch(tab)
  expect total(tab) == "★ 18 of 18" and not tab.is_visible("Next ship")
}

test "the ferry that README.md has a newcomer draw earns three stars" {
  set_time_limit(24m)
  tab = open_yard()
  tab.click("Ferry")
  draw_and_launch(tab, 8, 10, 2)
  expect iron(tab) == "7.19 t" and signs(tab) == "★★★"
}
