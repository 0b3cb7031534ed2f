// A passed launch, as it's kept if it's the best that its order has had.
import json { Json }
import ../design/design { Design }
import ../design/orders { Order }
import ../physics/weighing { iron_of }
import ./stars { Figures, offered_by }
import ./trial { Trial }

// Its stars follow from its figures, so the two can't disagree.
pub type Best {
  pub readonly order: Order,
  pub readonly design: Design,
  pub readonly figures: Figures,
}

pub Best is Json { is_saved = true }

pub fn Best.of(order: Order, design: Design, trial: Trial) -> Best {
  proved require trial.verdict == :success

  claim result.order == order and result.design == design
  claim result.figures == Figures {
    iron: iron_of(design),
    wet_mark: trial.wet_mark,
    roll: trial.worst_tilt,
    specks: trial.most_aboard,
  }

  claim result.stars()
    == offered_by(order).count(star => star.standing(iron_of(design), trial) == :earned)
  claim every star in offered_by(order) {
    star.is_kept_by(result.figures) == star.was_kept(iron_of(design), trial)
  }

  Best { order, design, figures: Figures.of(iron_of(design), trial) }
}

pub fn Best.stars(self) -> Int { offered_by(@order).count(star => star.is_kept_by(@figures)) }

// Anything beats no best at all. A tie isn't a win, so the earlier launch stays.
pub fn Best.beats(self, other: Best?) -> Bool {
  claim result == match other {
    none => true
    some(held) => {
      @stars() > held.stars() or (@stars() == held.stars() and @figures.iron < held.figures.iron)
    }
  }

  held = other else return true
  (@stars(), held.figures.iron) > (held.stars(), @figures.iron)
}
