// What a player does and sees, for the tests of the page.
import json
import shading { Vec2 }
import test_tabs { BrowserTab, css, open_blank_tab, wait }
import ../design/design { Design }
import ../design/orders { Order }
import ../physics/ship { berth }
import ../rules/order_book { OrderBook }
import ../rules/sample_launches { pass_with }
import ../scene/camera { Camera }

const width = 960
const height = 540
pub const aspect = F32(width) / F32(height)
pub const wide = Camera.wide(aspect, -9)
pub const on_river = Camera.wide(aspect, 12)

pub const close_up = Camera.close(aspect, berth.origin)

pub data Color { r: Int, g: Int, b: Int }

pub fn Color.is_water(self) -> Bool { @r < 110 and @b > @r + 50 }
pub fn Color.is_lining(self) -> Bool { @r > 225 and @g > 205 and 160 < @b < 215 }
pub fn Color.is_earth(self) -> Bool { @b < @g < @r < 180 }

// `hex` is as in CSS.
pub fn Color.is_near(self, hex: Int) -> Bool {
  (@r - (hex >> 16)).abs() + (@g - ((hex >> 8) & 255)).abs() + (@b - (hex & 255)).abs() < 30
}

// A test's GPU is slow, so nothing is drawn until `look` asks for it.
pub fn open_yard() -> BrowserTab {
  tab = open_blank_tab()
  tab.add_gpu()
  tab.resize(width, height)
  tab.set_gpu_drawing(false)
  tab.visit("/")
  tab.set_frame_rate(20)
  wait(200ms)
  tab
}

pub fn pixel_of(camera: Camera, point: Vec2) -> (F64, F64) {
  place = camera.to_window(point)
  (F64(place.x) * width, F64(place.y) * height)
}

// Presses at the first of these points of the world, and moves through the rest without letting go.
pub fn drag(tab: BrowserTab, camera: Camera, points: [Vec2]) {
  for k, point in points {
    (x, y) = pixel_of(camera, point)
    tab.point_at(css("canvas"), x, y)
    if k == 0 { tab.pointer_down() }
  }
}

// Draws a frame, and returns its colors at these points of the world.
pub fn look(tab: BrowserTab, camera: Camera, points: [Vec2]) -> List<Color> {
  tab.set_gpu_drawing(true)
  wait(50ms)
  colors = points.map(point => {
    (x, y) = pixel_of(camera, point)
    seen = tab.color_at(css("canvas"), x, y)
    Color { r: seen.r, g: seen.g, b: seen.b }
  })

  tab.set_gpu_drawing(false)
  colors
}

fn title_in(label: Str) -> Text {
  label.replace("✓", "").replace("★", "").replace("☆", "").trim()
}

pub fn ticked(tab: BrowserTab) -> List<Text> {
  labels = tab.texts(css("[role=tab]")).filter(label => label.contains("✓"))
  labels.map(label => title_in(label))
}

// Waits for the view to close in. A click would put down a tool that's already in hand.
pub fn pick_up(tab: BrowserTab, tool: Str) {
  if tab.attribute(tool, "aria-pressed") == "true" { return }
  tab.click(tool)
  wait(1.2s)
}

// Takes a tool through these points of the board, and doesn't let go.
pub fn begin_stroke(tab: BrowserTab, tool: Str, points: [Vec2]) {
  pick_up(tab, tool)
  drag(tab, close_up, points.map(point => berth.to_world(point)))
}

pub fn draw(tab: BrowserTab, tool: Str, points: [Vec2]) {
  begin_stroke(tab, tool, points)
  tab.pointer_up()
}

pub fn reload(tab: BrowserTab) {
  tab.reload()
  wait(200ms)
}

pub fn in_hand(tab: BrowserTab) -> Text {
  title_in(tab.texts(css("[role=tab][aria-selected=true]")).join(""))
}

pub fn notices(tab: BrowserTab) -> List<Text> {
  tab.texts(css(".toasts [data-kind]")).map(text => Text(text.replace(" ×", "")))
}

// Each of these saves something, as an earlier visit would have. The page finds it at a reload.
pub fn store_design(tab: BrowserTab, order: Order, design: Design) {
  tab.store(:local, "design/{order.name}", json.encode(design))
}

pub fn store_tick(tab: BrowserTab, order: Order) {
  tab.store(:local, "tick/{order.name}", "passed")
}

// A best comes with its tick. Her launch is feigned, with this wave and this roll.
pub fn store_best(tab: BrowserTab, order: Order, design: Design, run_up: Size = 0, roll: i16 = 0) {
  var book = OrderBook(order: order)
  pass_with(edit book, design, run_up: run_up, roll: roll)
  store_tick(tab, order)
  tab.store(:local, "best/{order.name}", json.encode(book.bests.get(order)))
}

// Her design, as it would be found after a reload.
pub fn saved(tab: BrowserTab, order: Order) -> Design {
  text = tab.stored(:local, "design/{order.name}") else return order.first_design()
  json.try_decode<Design>(text) else panic("what's saved is a design")
}

// Opens the page again with this ship on the slip.
pub fn put_on_slip(tab: BrowserTab, order: Order, design: Design) {
  tab.store(:local, "order", order.name)
  store_design(tab, order, design)
  reload(tab)
}

pub fn await_verdict(tab: BrowserTab) {
  for _ in 0..46 {
    if tab.count(css(".report.good, .report.bad")) == 1 { return }
    wait(1s)
  }

  panic("a verdict comes within 45 seconds")
}

pub fn launch(tab: BrowserTab) {
  tab.click("Knock away the blocks")
  wait(18.1s)
  await_verdict(tab)
}

pub fn iron(tab: BrowserTab) -> Text { tab.texts(css(".order .limits b")).join("") }
pub fn aboard(tab: BrowserTab) -> Text { tab.texts(css(".tally dd"))[1] }
pub fn scores(tab: BrowserTab) -> List<Text> { tab.texts(css(".outcome li")) }

pub fn number_in(text: Str) -> F64 {
  text.replace(",", "").replace("°", "").to_float() else panic("{text} isn't a number")
}

// The tug has just been passed, with the figures that she has when nobody has changed her.
pub fn expect_untouched_tug(tab: BrowserTab) {
  expect tab.count(css(".report.good")) == 1 and tab.texts(css(".trace b")) == ["37.6°"]
  expect scores(tab)
    == ["✗ Iron 8.89 t / 7.00 t", "✗ Wet mark 3.42 m / 2.90 m", "✗ Specks aboard 49 / 0"]
}
