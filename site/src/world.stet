// The yard and all that's in it. The page steps it sixty times a second.
import shading { Vec2, vec2 }
import ./design/design { Design }
import ./design/orders { Order }
import ./physics/body { Body }
import ./physics/launch { Launch, Snapshot, step_seconds }
import ./rules/trial { Reading }
import ./scene/crowd { Crowd }
import ./scene/slipway
import ./scene/wildlife { Duck }

// `since_launch` is none while she's on the blocks. `high_water` is the highest that each swell has
// been.
pub type World {
  launch: Launch,
  paddle: Vec2? = none,
  pub readonly order: Order,
  pub readonly design: Design,
  pub readonly seen: Snapshot,
  pub readonly cradle: Body,
  pub readonly crowd: Crowd = Crowd {},
  pub readonly ducks: List<Duck> = wildlife.ducks(),
  pub readonly high_water: List<F32>,
  pub readonly since_launch: F32? = none,
  pub readonly time: F32,
}

// A ship on the blocks, by a calm river.
pub fn World.new(order: Order, design: Design, time: F32 = 0) -> World {
  launch = Launch(design, order.mass_of(design))
  seen = launch.snapshot(0)
  high_water = List.filled(seen.swells.size, F32(0))
  World { launch, order, design, cradle: seen.ship, seen, high_water, time }
}

pub fn World.knock_away_blocks(edit self) {
  @launch.knock_away_blocks()
  @since_launch = 0
}

pub fn World.celebrate(edit self) { @crowd.since_cheer = 0 }

// The paddle chases the player's hand, and also lifts the water, so holding still makes a fountain.
pub fn World.stir(edit self, hand: Vec2?) {
  goal = hand else {
    @paddle = none
    return
  }

  at = @paddle else goal
  sweep = (goal - at).normalize_or_zero() * min((goal - at).length() * 10, 12)
  @launch.stir(at, sweep + vec2(0, 8))
  @paddle = at.mix(goal, 0.2)
}

pub fn World.step(edit self) -> Reading { @launch.step() }

// Brings all that's only for show up to date, once for each frame. `unspent` is the time since the
// last step.
pub fn World.animate(edit self, seconds: F32, unspent: F32) {
  @seen = @launch.snapshot(step_seconds - unspent)
  @time += seconds
  @since_launch = @since_launch.map(since => since + seconds)
  for k, swell in @seen.swells { @high_water[k] = max(@high_water[k], swell.height) }
  @crowd.watch(@seen.swells, seconds)
  for edit duck in @ducks { duck.ride(@seen.swells, @seen.ship.center(), seconds) }
  if @seen.is_on_cradle { @cradle = @seen.ship } else { slipway.sink_cradle(edit @cradle, seconds) }
}
