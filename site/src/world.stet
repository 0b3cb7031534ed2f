// The yard and all that's in it. The page steps it sixty times a second.
import shading { Vec2, vec2 }
import ./design/design { Design }
import ./design/orders { Order }
import ./physics/body { Body }
import ./physics/launch { Launch, Snapshot, step_seconds }
import ./rules/order_book { OrderBook }
import ./scene/crowd { Crowd }
import ./scene/pump_rig { Rig }
import ./scene/slipway
import ./scene/wildlife { Duck }

// `since_launch` is none while she's on the blocks. `high_water` is the highest that each swell has
// been. `fair_steps` counts the steps since a launch into a calm river, and is none once a hand has
// been in it.
pub type World {
  launch: Launch,
  fair_steps: Size? = none,
  paddle: Vec2? = none,
  pub readonly order: Order,
  pub readonly design: Design,
  pub readonly seen: Snapshot,
  pub readonly cradle: Body,
  pub readonly crowd: Crowd = Crowd {},
  pub readonly ducks: List<Duck> = wildlife.ducks(),
  pub readonly rig: Rig? = none,
  pub readonly high_water: List<F32>,
  pub readonly since_launch: F32? = none,
  pub readonly time: F32,
}
  claim every pub method except [advance] { identical(@launch, old @launch) }

// A ship on the blocks, by a calm river.
pub fn World.new(order: Order, design: Design, time: F32 = 0) -> World {
  claim result.order == order and result.design == design and result.fair_steps is none
  claim before Launch.new(drawn, mass) {
    drawn == design and identical(mass, order.mass_of(design))
  }

  launch = Launch(design, order.mass_of(design))
  seen = launch.snapshot(0)
  high_water = List.filled(seen.swells.size, F32(0))
  World { launch, order, design, cradle: seen.ship, seen, high_water, time }
}

// Each trial starts from a calm river, so the same design always gets the same verdict.
fn World.launched(order: Order, design: Design, time: F32) -> World {
  var world = World(order, design, time: time)
  world.launch.knock_away_blocks()
  (world.since_launch, world.fair_steps) = (0, 0)
  world
}

// Whether this is the book's ship, and every step since her launch is a reading of its trial.
fn World.is_on_trial(self, book: OrderBook) -> Bool {
  trial = book.trial else return false
  @order == book.order and @design == book.design and @fair_steps == trial.readings.size
}

// Catches up with what the player has done in the book, and then takes this many steps.
pub fn World.advance(edit self, edit book: OrderBook, hand: Vec2?, steps: Size) {
  claim @order == book.order and @design == book.design
  claim if book.is_judging() { @is_on_trial(book) }

  // A trial that's going as it should is never given up.
  claim if old book.trial is some(trial)
      and (trial.readings.is_empty() or (old self).is_on_trial(old book)) {
    book.trial is not none
  }

  claim never uses Launch.step except [World.step]
  claim never uses Launch.stir except [World.step]

  if book.trial is some(trial) and trial.readings.is_empty() {
    self = World.launched(book.order, book.design, @time)
    @step(edit book, hand)
  }

  // A trial can't be finished in a world that it didn't begin in.
  if book.is_judging() and not @is_on_trial(book) { book.return_to_slip() }
  is_recalled = book.trial is none and @since_launch is not none
  if is_recalled or @order != book.order or @design != book.design {
    self = World(book.order, book.design, time: @time)
  }

  spec had_trial = book.trial is not none
  for _ in 0..steps {
    invariant (book.trial is not none) == had_trial

    @step(edit book, hand)
  }
}

fn World.step(edit self, edit book: OrderBook, hand: Vec2?) {
  // A trial is only given the next step of its own ship, in a river that nobody has touched.
  proved require if book.trial is some(trial) and trial.verdict is none {
    @order == book.order and @design == book.design and @fair_steps == trial.readings.size
  }

  claim Launch.step.calls.size == 1
  claim before OrderBook.record(_, reading) { last Launch.step returned reading }
  claim before Launch.step(_, is_pumping) { is_pumping == old book.is_pumping }

  // Nobody may meddle with a launch that's being judged.
  claim if old book.trial is some(trial) and trial.verdict is none { Launch.stir never called }
  claim before Launch.step(_, is_pumping) { not (is_pumping and (old book).is_judging()) }

  was_judging = book.is_judging()
  @stir(if was_judging { none } else { hand })
  book.record(@launch.step(is_pumping: book.is_pumping))
  @fair_steps = @fair_steps.map(count => count + 1)
  if was_judging and book.is_passed() { @crowd.since_cheer = 0 }
}

// The paddle chases the player's hand, and also lifts the water, so holding still makes a fountain.
fn World.stir(edit self, hand: Vec2?) {
  goal = hand else {
    @paddle = none
    return
  }

  at = @paddle else goal
  sweep = (goal - at).normalize_or_zero() * min((goal - at).length() * 10, 12)
  @launch.stir(at, sweep + vec2(0, 8))
  (@paddle, @fair_steps) = (at.mix(goal, 0.2), none)
}

// Brings all that's only for show up to date, once for each frame. `unspent` is the time since the
// last step.
pub fn World.animate(edit self, seconds: F32, unspent: F32) {
  @seen = @launch.snapshot(step_seconds - unspent)
  @time += seconds
  @since_launch = @since_launch.map(since => since + seconds)
  for k, swell in @seen.swells { @high_water[k] = max(@high_water[k], swell.height) }
  @crowd.watch(@seen.swells, seconds)
  for edit duck in @ducks { duck.ride(@seen.swells, @seen.ship.center(), seconds) }
  @rig = @seen.hose.map(hose => Rig.following(@rig, hose, @seen.ship.pose, seconds))
  if @seen.is_on_cradle { @cradle = @seen.ship } else { slipway.sink_cradle(edit @cradle, seconds) }
}
