// Stars and best ships, as the player meets them on the page.
import shading { vec2 }
import test_tabs { BrowserTab, css, wait }
import ./looking { close_up, drag, draw, open_yard }
import ./physics/ship { berth }

with test_tabs

fn await_verdict(tab: BrowserTab) {
  for _ in 0..46 {
    if tab.count(css(".report.good, .report.bad")) == 1 { return }
    wait(1s)
  }

  panic("a verdict comes within 45 seconds")
}

fn launch(tab: BrowserTab) {
  tab.click("Knock away the blocks")
  wait(18.1s)
  await_verdict(tab)
}

fn labels(tab: BrowserTab) -> List<Text> {
  tab.texts(css("[role=tab]")).map(label => label.replace(" ", ""))
}

fn total(tab: BrowserTab) -> Text { tab.texts(css(".total")).join("") }
fn iron(tab: BrowserTab) -> Text { tab.texts(css(".order .limits b")).join("") }
fn best(tab: BrowserTab) -> List<Text> { tab.texts(css(".order .best")) }

test "each order shows its three limits, and a fresh browser has no stars and no best" {
  set_time_limit(12m)
  tab = open_yard()
  for (title, third, limits) in [
    ("Tug", "Specks aboard", ["★ up to 7.00 t", "★ up to 2.90 m", "★ for none"]),
    ("Ferry", "Worst roll", ["★ up to 8.00 t", "★ up to 3.50 m", "★ up to 27.0°"]),
    ("Coal barge", "Specks aboard", ["★ up to 7.50 t", "★ up to 4.60 m", "★ up to 60"]),
    ("Crane ship", "Worst roll", ["★ up to 10.50 t", "★ up to 4.20 m", "★ up to 28.0°"]),
    ("Lightship", "Specks aboard", ["★ up to 8.00 t", "★ up to 2.60 m", "★ for none"]),
    ("Yacht", "Worst roll", ["★ up to 7.00 t", "★ up to 2.00 m", "★ up to 21.0°"]),
  ] {
    tab.click(title)
    expect tab.texts(css(".order .limit")) == limits.map(limit => Text(limit))
      and best(tab).is_empty()
    expect tab.texts(css(".order .limits span:first-child"))[1..] == ["Wet mark", third]
  }

  expect total(tab) == "★ 0 of 18" and tab.count(css(".stars")) == 0
}

test "her iron shows as she's drawn, even if she's too heavy to float, and she may be launched" {
  set_time_limit(12m)
  tab = open_yard()
  tab.click("Ferry")
  draw(tab, "Draw hull", [[vec2(0, 0), vec2(5, 0), vec2(5, 2.5)]])
  expect iron(tab) == "8.00 t" and tab.count(css(".limits .over")) == 0

  draw(tab, "Weight", [])
  drag(tab, close_up, [berth.to_world(vec2(0, 0.5))])
  expect iron(tab) == "8.60 t" and tab.count(css(".limits .over")) == 1
  tab.pointer_up()
  drag(tab, close_up, [vec2(0, 0.5), vec2(4.5, 0.5)].map(point => berth.to_world(point)))
  tab.pointer_up()
  expect iron(tab) == "19.40 t" and tab.is_visible("Too heavy to float")
  expect not tab.is_disabled("Knock away the blocks")
}

test "the tug's first draft earns a tick and a best, and the yacht's earns one star" {
  set_time_limit(24m)
  tab = open_yard()
  expect iron(tab) == "8.89 t"
  launch(tab)
  expect best(tab) == ["Best 8.89 t ☆", "Best 3.42 m ☆", "Best 49 ☆"] and total(tab) == "★ 0 of 18"

  tab.click("Yacht")
  expect best(tab).is_empty()
  launch(tab)
  expect best(tab) == ["Best 9.35 t ☆", "Best 1.89 m ★", "Best 24.9° ☆"]
  expect labels(tab) == ["Tug✓☆☆☆", "Ferry", "Coalbarge", "Craneship", "Lightship", "Yacht✓★☆☆"]
  expect total(tab) == "★ 1 of 18"
}
