// The board of pegs that a ship is drawn on. Its origin is at the foot of its center line.
import shading { Vec2, vec2 }

pub const pegs_a_meter = 2
pub const peg_gap = 1 / F32(pegs_a_meter)
pub const last_column = 12
pub const last_row = 14

pub type Column = Int where -last_column <= it <= last_column
pub type Row = Int where 0 <= it <= last_row
pub data Peg { column: Column, row: Row }
Peg is Ordered

pub fn peg(column: Column, row: Row) -> Peg { Peg { column, row } }

pub fn Peg.near(point: Vec2) -> Peg {
  Peg {
    column: (point.x / peg_gap).round().to_int_clamped(-last_column, last_column),
    row: (point.y / peg_gap).round().to_int_clamped(0, last_row),
  }
}

pub fn Peg.at(self) -> Vec2 { vec2(F32(@column), F32(@row)) * peg_gap }
pub fn Peg.mirrored(self) -> Peg { peg(-@column, @row) }
