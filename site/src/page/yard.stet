// The launch that's under way, and the loop that moves and draws the world.
import browser
import gpu
import graphics
import shading { Vec2 }
import ../design/orders { Order }
import ../physics/launch { step_seconds }
import ../physics/ship { berth }
import ../rules/ledger { Tally, speck_count }
import ../rules/trial { Reading, Trial }
import ../scene/camera { Camera }
import ../scene/picture
import ../scene/town
import ../world { World }
import ./board

// This is none while she's on the blocks.
pub var trial: Trial? = none
pub var tally = Tally { basin: speck_count }
pub var is_slow = false
pub var camera = Camera.wide(1, 0)

// The last launch of this order, and the orders that have had a good one.
pub var earlier: List<Reading> = []
pub var filled = Set<Order>()

// Where the player is touching the river, if anywhere.
var hand: Vec2? = none

pub live is_launched = @trial is not none
pub live is_judging = @trial is some(trial) and trial.verdict is none
pub live next_order: Order? = Order.all.first_where(order => not @filled.has(order))
pub live complaint = board.order.complaint(board.design)

// This is in meters. The ripples of the resting river don't count as a wave.
pub live wet_mark: F32 = if @trial is some(trial) and trial.wet_mark > 20 {
  F32(trial.wet_mark) / 100
} else {
  0
}

pub fn knock_away_blocks() {
  if @complaint is not none { return }
  board.pick_up(none)
  @trial = Trial(board.order.marked_tilt * 10)
}

pub fn launch_or_return() {
  if @is_launched { return_to_slip() } else { knock_away_blocks() }
}

fn return_to_slip() {
  if @trial is some(trial) { @earlier = trial.readings }
  @trial = none
}

pub fn toggle_slow_motion() { @is_slow = not @is_slow }
pub fn put_hand(at: Vec2?) { @hand = at }

pub fn take_order(order: Order) {
  if order == board.order { return }
  (@trial, @earlier) = (none, [])
  board.take_order(order)
}

pub fn run(canvas: HTMLCanvasElement) {
  scenery = gpu.Buffer.of(town.scenery())
  var world = World(board.order, board.design)
  var last_frame = await Window.next_frame(), unspent = step_seconds / 4
  @camera = Camera.wide(fit(canvas), berth.origin.x)
  return_to_slip()
  loop {
    now = await Window.next_frame()

    // A hidden tab gets no frames and a slow machine gets few, so the gap is limited.
    seconds = min(F32((now - last_frame) / 1000), 3.1 * step_seconds)
    last_frame = now
    follow_player(edit world)
    passed = if @is_slow and @is_launched { seconds / 4 } else { seconds }
    unspent += passed
    while unspent >= step_seconds {
      step(edit world)
      unspent -= step_seconds
    }

    world.animate(passed, unspent)
    @tally = world.seen.tally
    @camera = @camera.toward(framing(world, fit(canvas)), seconds)
    picture.draw(canvas, scenery, world, board.draft, @camera, @wet_mark)
  }
}

fn framing(world: World, aspect: F32) -> Camera {
  if board.tool is none {
    Camera.wide(aspect, world.seen.ship.pose.origin.x)
  } else {
    Camera.close(aspect, berth.origin)
  }
}

// Sizes the canvas, and returns its width over its height.
fn fit(canvas: HTMLCanvasElement) -> F32 {
  graphics.resize_to_display(canvas)
  F32(max(canvas.width, 1)) / F32(max(canvas.height, 1))
}

// Each trial starts from a calm river, so the same design always gets the same verdict.
fn follow_player(edit world: World) {
  is_starting = @trial is some(trial) and trial.readings.is_empty()
  is_recalled = @trial is none and world.since_launch is not none
  if is_starting or is_recalled or world.order != board.order or world.design != board.design {
    world = World(board.order, board.design, time: world.time)
  }

  if is_starting {
    world.knock_away_blocks()
    step(edit world)
  }
}

fn step(edit world: World) {
  was_judging = @is_judging

  // Nobody may meddle with a launch that's being judged.
  world.stir(if was_judging { none } else { @hand })
  reading = world.step()
  if edit @trial is some(trial) { trial.record(reading) }
  if was_judging and @trial?.verdict == :success {
    @filled.add(board.order)
    world.celebrate()
  }
}
