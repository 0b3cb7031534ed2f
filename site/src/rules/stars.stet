// The three limits that each order sets, and the star that a passed launch earns for keeping one.
import json { Json }
import ../design/orders { Order }
import ./trial { Reading, Trial }

pub const stars_an_order = 3

pub type Measure = iron | wet_mark | roll | specks

// Each figure counts in the last digit that's shown of it: hundredths of a tonne, centimeters,
// tenths of a degree, and specks. So there's no rounding between what's shown and what's judged.
pub data Figures { iron: Size, wet_mark: Size, roll: Size, specks: Size }
pub Figures is Json

pub fn Figures.of(iron: Size, trial: Trial) -> Figures {
  Figures { iron, wet_mark: trial.wet_mark, roll: trial.worst_tilt, specks: trial.most_aboard }
}

pub fn Figures.get(self, measure: Measure) -> Size {
  match measure {
    :iron => @iron
    :wet_mark => @wet_mark
    :roll => @roll
    :specks => @specks
  }
}

pub data Star { measure: Measure, limit: Size }

table limits_of(order: Order) -> (Size, Size, Star) {
  :tug       => (700, 290, Star { measure: :specks, limit: 0 })
  :ferry     => (800, 350, Star { measure: :roll, limit: 270 })
  :coaler    => (750, 460, Star { measure: :specks, limit: 60 })
  :crane     => (1050, 420, Star { measure: :roll, limit: 280 })
  :lightship => (800, 260, Star { measure: :specks, limit: 0 })
  :yacht     => (700, 200, Star { measure: :roll, limit: 210 })
}

pub fn offered_by(order: Order) -> [Star; stars_an_order] {
  (iron, wet_mark, third) = limits_of(order)
  [Star { measure: :iron, limit: iron }, Star { measure: :wet_mark, limit: wet_mark }, third]
}

// This is none if no star of the order's goes by this measure.
pub fn limit_on(order: Order, measure: Measure) -> Size? {
  offered_by(order).first_where(star => star.measure == measure)?.limit
}

pub fn Star.is_kept_by(self, figures: Figures) -> Bool { figures.get(@measure) <= @limit }

// Whether she was within this limit at every moment from the blocks to the verdict.
pub spec fn Star.was_kept(self, iron: Size, trial: Trial) -> Bool {
  match @measure {
    :iron => iron <= @limit
    :wet_mark => every seen in trial.readings { seen.run_up <= @limit }
    :roll => every seen in trial.readings { -@limit <= seen.roll <= @limit }
    :specks => every seen in trial.readings { seen.aboard <= @limit }
  }
}

pub type Standing = in_reach | lost | earned

pub fn Star.standing(self, iron: Size, trial: Trial) -> Standing {
  claim (result == :earned) == (trial.verdict == :success and @was_kept(iron, trial))
  claim (result == :in_reach)
    == (trial.verdict is none
      and @was_kept(iron, trial)
      and trial.readings.all(seen => seen.tilt() <= trial.marked_tilt))

  // A ship that's past her marked tilt is sure to fail, though her verdict may be a while coming.
  if trial.is_past_mark() or not @is_kept_by(Figures.of(iron, trial)) { return :lost }

  match trial.verdict {
    none => :in_reach
    some(:success) => :earned
    some(_) => :lost
  }
}

// Nobody is told that a star is lost while it can still be had, or has one taken back.
pub proof fn stays_settled(star: Star, iron: Size, before: Trial, reading: Reading) {
  claim if star.standing(iron, before) != :in_reach {
    star.standing(iron, after_reading(before, reading)) == star.standing(iron, before)
  }
}

spec fn after_reading(before: Trial, reading: Reading) -> Trial {
  var after = before
  after.record(reading)
  after
}
