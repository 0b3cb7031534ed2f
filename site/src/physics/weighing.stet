// What a ship weighs, in tonnes for each meter of her length.
import shading { Vec2 }
import ../design/design { Design }
import ../geometry { Segment }
import ./body { Mass }

const shell_per_meter: F32 = 0.32
const wall_per_meter: F32 = 0.12
const one_weight: F32 = 0.6

// `spread` is the mean square distance of its mass from its center.
pub data Load { at: Vec2, mass: F32, spread: F32 = 0 }

// Her upper works stand here, on the middle of her deck.
pub fn deck_of(design: Design) -> Vec2 {
  (low, high) = design.hull().bounds()
  (_, top) = design.hull().span_at((low.x + high.x) / 2) else panic("an outline has no gaps")
  top
}

fn plate_load(plate: Segment, per_meter: F32) -> Load {
  Load { at: plate.at(0.5), mass: plate.length() * per_meter, spread: plate.length().powi(2) / 12 }
}

fn ironwork(design: Design) -> List<Load> {
  var loads = design.shell().map(plate => plate_load(plate, shell_per_meter))
  loads += design.inner_plates().map(plate => plate_load(plate, wall_per_meter))
  loads + design.weights.sorted().map(weight => Load { at: weight.at(), mass: one_weight })
}

// What her shell, walls and weights weigh, in hundredths of a tonne.
pub fn iron_of(design: Design) -> Size {
  tonnes = ironwork(design).sum(load => load.mass)
  (tonnes * 100).round().to_int() else panic("her weight is a number")
}

// `upper_works` is placed from the middle of her deck.
pub fn mass_of(design: Design, upper_works: Load) -> Mass {
  var loads = ironwork(design)
  loads.push(Load { ..upper_works, at: deck_of(design) + upper_works.at })

  total = loads.sum(load => load.mass)
  var center = Vec2.zero()
  for load in loads { center += load.at * (load.mass / total) }
  inertia = loads.sum(load => load.mass * ((load.at - center).length_squared() + load.spread))
  Mass { total, center, inertia }
}
