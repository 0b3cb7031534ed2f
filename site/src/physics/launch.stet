// One ship and one river, moved on together.
import math { pi }
import shading { Vec2 }
import ../design/design { Design }
import ../rules/ledger { Ledger, SpeckId, Spot, Tally, speck_count }
import ../rules/pump
import ../rules/trial { Reading, Situation }
import ./body { Body, Mass }
import ./gauges { Swell }
import ./hose { Hose }
import ./land
import ./plating
import ./ship { Ship }
import ./speck { Speck }
import ./surface { Surface }
import ./water { Touch, Water }

pub const step_seconds = 1 / F32(trial.readings_a_second)
const flows_a_step = 4

// It runs as Wasm, and being unique lets it stay there from one call to the next. `hose` is as
// it lay at the pump's last stroke, and is none while the pump is off.
pub unique type Launch {
  water: Water,
  ledger: Ledger,
  ship: Ship,
  ground: Surface,
  plates: Surface,
  is_on_blocks: Bool = true,
  steps: Size = 0,
  hose: Hose? = none,
}
  claim every pub method {
    if (old self).is_posted() { @is_posted() }
  }
  claim every method { @ledger.chart == old @ledger.chart }
  claim every pub method except [step] { @steps == old @steps }

// The ledger has each speck where it is: over land or not, and in the cell that it's in, or at
// whose middle it has just been put back.
spec fn Launch.is_posted(self) -> Bool {
  every id in 0..speck_count {
    (at, spot, pose) = (@water.specks[id].at, @ledger.spots[id], @ship.body.pose)
    is_in_cell = spot.cell == plating.cell_at(pose.to_local(at))
    is_put_back = identical(at, pose.to_world(plating.center_of(spot.cell)))
    spot.is_over_land == land.is_over_land(at) and (is_in_cell or is_put_back)
  }
}

// All that's needed to draw a launch.
pub data Snapshot {
  specks: List<Speck>,
  swells: List<Swell>,
  ship: Body,
  is_on_cradle: Bool,
  tally: Tally,
  hose: Hose?,
}

fn spot_of(speck: Speck, ship: Ship) -> Spot {
  Spot {
    cell: plating.cell_at(ship.body.pose.to_local(speck.at)),
    is_over_land: land.is_over_land(speck.at),
  }
}

export fn Launch.new(design: Design, mass: Mass) -> Launch {
  claim result.is_posted() and result.ledger.chart == plating.chart_of(design)

  (water, ship) = (Water(), Ship(design, mass))
  spots = water.specks.map(speck => spot_of(speck, ship))
  ledger = Ledger.open(plating.chart_of(design), spots) else panic("she's built on dry land")
  Launch {
    water,
    ledger,
    ship,
    ground: surface.ground(),
    plates: Surface { field: plating.field_of(design) },
  }
}

// Things are shown as they were `rewind` seconds ago, so that frames between steps move smoothly.
export fn Launch.snapshot(self, rewind: F32) -> Snapshot {
  claim result.tally == @ledger.tally()

  var body = @ship.body
  body.advance(-rewind)
  Snapshot {
    specks: @water.specks.map(speck => Speck { ..speck, at: speck.at - speck.velocity * rewind }),
    swells: gauges.swells(@water.specks),
    ship: body,
    is_on_cradle: @ship.is_on_cradle,
    tally: @ledger.tally(),
    hose: @hose,
  }
}

export fn Launch.knock_away_blocks(edit self) { @is_on_blocks = false }

export fn Launch.stir(edit self, at: Vec2, velocity: Vec2) { @water.stir(at, velocity) }

export fn Launch.step(edit self, is_pumping: Bool = false) -> Reading {
  claim result.aboard == @ledger.tally().aboard

  // The pump takes one speck at each stroke while it's on and she's wet, and none otherwise.
  spec is_due = is_pumping and pump.is_stroke(old @steps) and old @ledger.tally().aboard > 0
  claim Ledger.pump_out.calls.size == if is_due { 1 } else { 0 }
  claim @steps == old @steps + 1

  if not is_pumping { @hose = none } else if pump.is_stroke(@steps) { @pump_one() }
  @steps += 1
  @water.find_neighbors()
  @ground.find_close(Body {}, @water.specks)
  @plates.find_close(@ship.body, @water.specks)
  var has_touched = false
  for _ in 0..flows_a_step {
    @flow(step_seconds / flows_a_step)
    has_touched = has_touched or @ship.is_touching
  }

  @post_to_ledger()
  @water.froth(step_seconds)
  roll = (@ship.body.angle * -1800 / F32(pi)).round()
  Reading {
    roll: i32(roll.to_int_clamped(i32.min_value(), i32.max_value())),
    situation: @situation(has_touched),
    aboard: @ledger.tally().aboard,
    run_up: (gauges.run_up(@water.specks) * 100).round().to_int_clamped(0, 10_000),
  }
}

fn Launch.pump_one(edit self) {
  claim before Ledger.pump_out(_, taken, _) { (old self).lowest_aboard() == taken }

  id = @lowest_aboard() else return
  outlet = hose.outlet_of(@ship, @water.specks)
  @hose = Hose { intake: @water.specks[id].at, outlet }
  @water.put_back(id, outlet, hose.jet)
  @ledger.pump_out(id, spot_of(@water.specks[id], @ship))
}

// Down is the world's, so in a capsized ship this is a speck that lies under her deck.
fn Launch.lowest_aboard(self) -> SpeckId? {
  claim (result is none) == (@ledger.tally().aboard == 0)
  claim if result is some(lowest) {
    @is_aboard(lowest) and every id in 0..speck_count {
      not (@is_aboard(id) and @height_of(id) < @height_of(lowest))
    }
  }

  var lowest: SpeckId? = none
  for id in 0..speck_count {
    if not @is_aboard(id) { continue }
    if lowest is some(other) and not (@height_of(id) < @height_of(other)) { continue }
    lowest = id
  }

  lowest
}

fn Launch.is_aboard(self, id: SpeckId) -> Bool { @ledger.place_of(@ledger.spots[id]) == :aboard }
fn Launch.height_of(self, id: SpeckId) -> F32 { @water.specks[id].at.y }

// The ship gets back every push that she gives the water, and that's all that holds her up.
fn Launch.flow(edit self, seconds: F32) {
  var touches = List<Touch>()
  @plates.add_touches(@ship.body, @water.specks, edit touches)
  on_ship = touches.size
  @ground.add_touches(Body {}, @water.specks, edit touches)
  @water.flow(edit touches, seconds)
  if @is_on_blocks { return }

  for touch in touches[..on_ship] {
    @ship.body.push(@water.specks[touch.speck].at, touch.force * seconds)
  }

  @ship.advance(@ground.field, seconds)
}

// The plates' push keeps out nearly every speck. One that was fast enough to get through is refused
// by the ledger, and put back where the ledger has it.
fn Launch.post_to_ledger(edit self) {
  claim @is_posted()

  for id in 0..speck_count {
    if @ledger.move(id, spot_of(@water.specks[id], @ship)) { continue }
    cell = @ledger.spots[id].cell
    at = @ship.body.pose.to_world(plating.center_of(cell))
    @water.put_back(id, at, @ship.body.velocity_at(at))
    _ = @ledger.move(id, Spot { cell, is_over_land: land.is_over_land(at) })
  }
}

fn Launch.situation(self, has_touched: Bool) -> Situation {
  if @ship.is_on_cradle { return :on_slip }
  if @ship.highest_point() < gauges.river_level(@water.specks) { return :sunk }
  if has_touched or @ship.is_near_bed() { :aground } else { :clear }
}
