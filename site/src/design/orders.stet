// The ships that the yard has been asked for. Each comes with a first design, which may well not
// survive its launch.
import json { Json }
import shading { vec2 }
import ../physics/body { Mass }
import ../physics/weighing { Load }
import ./design { Design }
import ./outlines { symmetric }
import ./pegs { peg, pegs_a_meter }
import ./walls { Wall }

// `marked_tilt` is in tenths of a degree, as every roll is, and `widest` is in meters.
pub table Order | title: Str   | marked_tilt: Size | widest: Size | least_openings: Size {
  tug           | "Tug"        | 450               | 10           | 2
  ferry         | "Ferry"      | 400               | 10           | 0
  coaler        | "Coal barge" | 350               | 10           | 6
  crane         | "Crane ship" | 350               | 11           | 0
  lightship     | "Lightship"  | 320               | 8            | 1
  yacht         | "Yacht"      | 600               | 12           | 0
}

pub Order is Json

pub table brief(order: Order) -> Str {
  :tug       => "She's ready to go as she is. Can you keep her dry inside?"
  :ferry     => "Two decks of saloons make her top-heavy."
  :coaler    => "She goes in with her hatches open, and her sides are low."
  :crane     => "Her jib hangs out over the river, and drags her after it."
  :lightship => "A narrow hull has to carry a heavy lantern."
  :yacht     => "Her owner will take any shape that floats. Draw what you like."
}

table upper_works(order: Order) -> Load {
  :tug       => Load { at: vec2(0, 2), mass: 4, spread: 2 }
  :ferry     => Load { at: vec2(0, 2.2), mass: 6.5, spread: 5 }
  :coaler    => Load { at: vec2(0, 1.1), mass: 10, spread: 4 }
  :crane     => Load { at: vec2(2.4, 2.4), mass: 6, spread: 6 }
  :lightship => Load { at: vec2(0, 3.5), mass: 2.5, spread: 4 }
  :yacht     => Load { at: vec2(0, 2), mass: 1, spread: 4 }
}

pub fn Order.mass_of(self, design: Design) -> Mass { weighing.mass_of(design, upper_works(self)) }

// The owner's terms: she has enough openings, and no two of her corners are too far apart.
pub spec fn Order.is_met_by(self, design: Design) -> Bool {
  design.openings.size >= @least_openings and every left in design.outline {
    every right in design.outline { right.column - left.column <= @widest * pegs_a_meter }
  }
}

// Why the owner won't have this design launched, if there's a reason.
pub fn Order.complaint(self, design: Design) -> Text? {
  claim (result is none) == @is_met_by(design)

  missing = @least_openings - design.openings.size
  if design.beam() > @widest * pegs_a_meter { return "She may be no wider than {@widest} m." }
  if missing > 0 {
    return "She needs {missing.with_noun("more opening", "more openings")}."
  }

  none
}

pub fn Order.first_design(self) -> Design {
  match self {
    :tug => Design {
      outline: symmetric([peg(5, 0), peg(8, 2), peg(9, 5), peg(9, 9)]),
      openings: [peg(-7, 9), peg(7, 9)],
      weights: [peg(-1, 1), peg(0, 1), peg(1, 1)],
    }
    :ferry => Design { outline: symmetric([peg(5, 0), peg(8, 2), peg(9, 8)]) }
    :coaler => Design {
      outline: symmetric([peg(7, 0), peg(9, 2), peg(9, 5)]),
      openings: symmetric([peg(3, 5), peg(5, 5), peg(7, 5)]),
    }
    :crane => Design { outline: symmetric([peg(8, 0), peg(10, 2), peg(10, 7)]) }
    :lightship => Design {
      outline: symmetric([peg(0, 0), peg(4, 1), peg(6, 4), peg(6, 10)]),
      openings: [peg(4, 10)],
    }
    :yacht => Design {
      outline: symmetric([peg(4, 4), peg(5, 1), peg(7, 0), peg(9, 1), peg(11, 6), peg(5, 7)]),
      walls: [Wall { from: peg(-4, 4), to: peg(-4, 7) }, Wall { from: peg(4, 4), to: peg(4, 7) }],
    }
  }
}
