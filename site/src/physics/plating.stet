// Turns a design into the two maps that the water meets: a field that pushes specks away from the
// plates, and a chart that forbids them to cross.
import shading { Vec2, vec2 }
import ../design/design { Design }
import ../design/openings { opening_radius }
import ../geometry { Segment }
import ../rules/chart { Cell, Chart, Material, columns, furthest, rows }
import ./field { Field }

pub const half_thickness: F32 = 0.11

const cell_size: F32 = 0.1
const first_cell = vec2(-7.5, -1.5)

// This is over half a cell, so a plate at any angle makes an unbroken line of cells.
const charted_half_thickness: F32 = 0.06

pub fn cell_at(point: Vec2) -> Cell {
  place = ((point - first_cell) / cell_size + 0.5).map(shading.floor)
  Cell {
    column: place.x.to_int_clamped(-furthest, furthest),
    row: place.y.to_int_clamped(-furthest, furthest),
  }
}

pub fn center_of(cell: Cell) -> Vec2 {
  first_cell + vec2(F32(cell.column), F32(cell.row)) * cell_size
}

fn distance_to(plates: [Segment], point: Vec2) -> F32 {
  var nearest: F32 = 100
  for plate in plates { nearest = min(nearest, plate.distance(point)) }
  nearest
}

pub fn field_of(design: Design) -> Field {
  plates = design.shell() + design.inner_plates()
  Field(first_cell, cell_size, columns, rows, point => distance_to(plates, point) - half_thickness)
}

pub fn chart_of(design: Design) -> Chart {
  claim if design.openings.is_empty() { result.is_sealed() }

  (hull, centers) = (design.hull(), design.opening_centers())
  plates = design.shell() + design.inner_plates()
  cells = List.filled_by(columns * rows, k => {
    point = center_of(Cell { column: k % columns, row: k / columns })
    material(
      distance_to(plates, point) <= charted_half_thickness,
      distance_to(hull.edges, point) <= charted_half_thickness,
      centers.any(center => (center - point).length() <= opening_radius),
      hull.contains(point),
    )
  })

  Chart { cells }
}

table material(is_on_plate: Bool, is_on_outline: Bool, is_cut: Bool, is_inside: Bool) -> Material {
  true  | _     | _     | _     => :steel
  false | true  | true  | _     => :opening
  false | true  | false | _     => :steel
  false | false | _     | true  => :hold
  false | false | _     | false => :outside
}
