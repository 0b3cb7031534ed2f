// The order book, the launch that's under way, and the loop that moves and draws the world.
import browser
import gpu
import graphics
import shading { Vec2 }
import ../design/design { Design }
import ../design/orders { Order }
import ../physics/ship { berth }
import ../rules/best { Best }
import ../rules/ledger { Tally, speck_count }
import ../rules/trial { Reading, Trial }
import ../scene/camera { Camera }
import ../scene/picture
import ../scene/town
import ../world { World }
import ./board
import ./frame_clock { FrameClock, Tick }
import ./saving

var book = saving.opening_book()
pub var tally = Tally { basin: speck_count }
pub var is_slow = false
pub var camera = Camera.wide(1, 0)

// The last launch of this order.
pub var earlier: List<Reading> = []

// Where the player is touching the river, if anywhere.
var hand: Vec2? = none

pub live order = @book.order
pub live design: Design = @book.design
pub live filled: Set<Order> = @book.filled
pub live trial: Trial? = @book.trial
pub live is_launched = @trial is not none
pub live bests: Map<Order, Best> = @book.bests
pub live best: Best? = @bests.get(@order)
pub live is_new_best = @book.is_new_best
pub live has_verdict = @book.has_verdict()
pub live is_wet = @tally.aboard > 0
pub live is_pumping = @book.is_pumping
pub live total_stars = @book.total_stars()
pub live next_order: Order? = @book.next_order()
pub live complaint = @order.complaint(@design)

// How high her wet mark is drawn, in meters. The ripples of the resting river are no wave.
pub live wet_height: F32 = if @trial is some(trial) and trial.wet_mark > 20 {
  F32(trial.wet_mark) / 100
} else {
  0
}

pub fn knock_away_blocks() {
  @book.knock_away_blocks()
  if @is_launched { board.pick_up(none) }
}

pub fn launch_or_return() {
  if @is_launched { return_to_slip() } else { knock_away_blocks() }
}

fn return_to_slip() {
  if @trial is some(trial) { @earlier = trial.readings }
  @book.return_to_slip()
}

pub fn redraw(take design: Design) {
  @book.redraw(design)
  saving.keep(@book, :design)
}

pub fn toggle_slow_motion() { @is_slow = not @is_slow }
pub fn toggle_pump() { @book.toggle_pump() }
pub fn put_hand(at: Vec2?) { @hand = at }

pub fn take_order(order: Order) {
  if order == @order { return }
  board.swap_history(@order, order)
  @book.take_order(order)
  saving.keep(@book, :order)
  @earlier = []
}

pub fn run(canvas: HTMLCanvasElement) {
  scenery = gpu.Buffer.of(town.scenery())
  var world = World(@order, @design)
  var clock = FrameClock(await Window.next_frame())
  @camera = Camera.wide(fit(canvas), berth.origin.x)
  return_to_slip()
  loop {
    now = await Window.next_frame()
    tick = clock.tick(now, @is_slow and @is_launched)
    move_on(edit world, tick)
    @camera = @camera.toward(framing(world, fit(canvas)), tick.seconds)
    picture.draw(canvas, scenery, world, board.worksheet, @camera, @wet_height)
  }
}

// A pass is saved in the same frame as its verdict.
fn move_on(edit world: World, tick: Tick) {
  was_judging = @book.is_judging()
  world.advance(edit @book, @hand, tick.steps)
  if was_judging and @book.is_passed() { saving.keep_pass(edit @book) }
  world.animate(tick.passed, tick.unspent)
  @tally = world.seen.tally
}

fn framing(world: World, aspect: F32) -> Camera {
  if board.tool is none {
    Camera.wide(aspect, world.seen.ship.pose.origin.x)
  } else {
    Camera.close(aspect, berth.origin)
  }
}

// Sizes the canvas, and returns its width over its height.
fn fit(canvas: HTMLCanvasElement) -> F32 {
  graphics.resize_to_display(canvas)
  F32(max(canvas.width, 1)) / F32(max(canvas.height, 1))
}
