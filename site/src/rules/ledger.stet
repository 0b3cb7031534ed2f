// The account of where every speck of water is. Other modules can only change a Ledger by `move`
// and `pump_out`, so its rules hold whatever the physics does.
import ./chart { Cell, Chart }

pub const speck_count = 5000

pub type SpeckId = Int where 0 <= it < speck_count
pub type Place = basin | aboard | ashore

// `cell` is on the ship's chart, which reaches as far as it has to.
pub data Spot { cell: Cell, is_over_land: Bool }

pub data Tally { basin: Int = 0, aboard: Int = 0, ashore: Int = 0 }

pub type Ledger { pub readonly chart: Chart, pub readonly spots: List<Spot> }
  where spots.size == speck_count
  claim every spot in @spots { @chart.at(spot.cell) != :steel }
  claim if @chart.is_sealed() {
    every spot in @spots { @chart.at(spot.cell) == :outside }
  }
  // A compartment that has no opening is always dry, however full the rest of her is.
  claim every compartment: List<Cell> {
    if @chart.is_shut_off(compartment) {
      every spot in @spots { not compartment.has(spot.cell) }
    }
  }

// A ship starts dry, so this is none unless every speck is outside her.
pub fn Ledger.open(take chart: Chart, take spots: List<Spot>) -> Ledger? {
  claim (result is not none)
    == (spots.size == speck_count and every spot in spots { chart.at(spot.cell) == :outside })
  claim if result is some(ledger) { ledger.chart == chart and ledger.spots == spots }

  if spots.size != speck_count { return none }
  if spots.any(spot => chart.at(spot.cell) != :outside) { return none }
  Ledger { chart, spots }
}

// Moves a speck as near to `goal` as the ship lets it go, and returns whether it got there.
pub fn Ledger.move(edit self, speck: SpeckId, goal: Spot) -> Bool {
  spec from = old @spots[speck].cell
  claim result == (@spots[speck] == goal)
  claim @spots[speck] == Spot { ..goal, cell: @chart.walk(from, goal.cell) }
  claim identical(@chart, old @chart)
  claim every other in 0..speck_count { other == speck or @spots[other] == (old @spots)[other] }
  claim if @chart.at(from) == :outside and @chart.at(@spots[speck].cell) != :outside {
    any gap: Cell {
      @chart.at(gap) == :opening and chart.has_passed(gap, from, @spots[speck].cell, goal.cell)
    }
  }

  cell = @chart.walk(@spots[speck].cell, goal.cell)
  @spots[speck] = Spot { ..goal, cell }
  cell == goal.cell
}

// Lifts one speck out of the hold, past any steel, and sets it down outside her.
pub fn Ledger.pump_out(edit self, speck: SpeckId, outlet: Spot) {
  proved require @place_of(@spots[speck]) == :aboard
  require @chart.at(outlet.cell) == :outside

  claim @spots[speck] == outlet and identical(@chart, old @chart)
  claim every other in 0..speck_count { other == speck or @spots[other] == (old @spots)[other] }
  claim @tally().aboard == (old self).tally().aboard - 1

  @spots[speck] = outlet
}

pub fn Ledger.place_of(self, spot: Spot) -> Place {
  claim (result == :aboard) == (@chart.at(spot.cell) == :hold)
  claim (result == :ashore) == (spot.is_over_land and @chart.at(spot.cell) != :hold)

  if @chart.at(spot.cell) == :hold { return :aboard }
  if spot.is_over_land { :ashore } else { :basin }
}

pub fn Ledger.tally(self) -> Tally {
  claim result.basin + result.aboard + result.ashore == speck_count
  claim result.basin == @spots.count(spot => @place_of(spot) == :basin)
  claim result.aboard == @spots.count(spot => @place_of(spot) == :aboard)
  claim result.ashore == @spots.count(spot => @place_of(spot) == :ashore)
  claim if @chart.is_sealed() { result.aboard == 0 }

  var tally = Tally {}
  for counted, spot in @spots {
    invariant tally.basin + tally.aboard + tally.ashore == counted

    match @place_of(spot) {
      :basin => tally.basin += 1
      :aboard => tally.aboard += 1
      :ashore => tally.ashore += 1
    }
  }

  tally
}
