// The distance to something solid, worked out beforehand on a grid, since every speck near it asks
// hundreds of times a second.
import shading { Vec2, vec2 }

// How far a point is from the surface, and which way is out.
pub data Clearance { gap: F32, normal: Vec2 }

pub type Field { corner: Vec2, cell_size: F32, columns: Size, rows: Size, gaps: List<F32> }

pub fn Field.new(
  corner: Vec2,
  cell_size: F32,
  columns: Size,
  rows: Size,
  gap_at: fn(Vec2) -> F32,
) -> Field {
  gaps = List.filled_by(
    columns * rows,
    k => gap_at(corner + vec2(F32(k % columns), F32(k / columns)) * cell_size),
  )
  Field { corner, cell_size, columns, rows, gaps }
}

// Anything beyond the grid is far from the solid.
pub fn Field.at(self, point: Vec2) -> Clearance {
  place = (point - @corner) / @cell_size
  if not (0 <= place.x < F32(@columns - 1) and 0 <= place.y < F32(@rows - 1)) {
    return Clearance { gap: 100, normal: vec2(0, 1) }
  }

  (column, row) = (place.x.to_int_clamped(0, 10_000), place.y.to_int_clamped(0, 10_000))
  within = place - vec2(F32(column), F32(row))
  first = row * @columns + column
  left = vec2(@gaps[first], @gaps[first + @columns])
  right = vec2(@gaps[first + 1], @gaps[first + @columns + 1])
  (middle, weights) = (left.mix(right, within.x), vec2(1 - within.y, within.y))
  slope = vec2((right - left).dot(weights), middle.y - middle.x)
  Clearance { gap: middle.dot(weights), normal: slope / @cell_size }
}
