// A map of the ship in small square cells, which turns and travels with her. It decides where a
// speck of water may go, whatever the physics proposes.

pub const columns = 150
pub const rows = 100

// The `hold` is all of the space inside the hull, and an `opening` is a gap in her shell.
pub type Material = outside | steel | opening | hold

pub data Cell { column: Int, row: Int }

// The cells come in rows, from the keel upward.
pub data Chart { cells: List<Material> } where cells.size == columns * rows

// The rest of the world lies beyond the chart's edges.
pub fn Chart.at(self, cell: Cell) -> Material {
  if 0 <= cell.column < columns and 0 <= cell.row < rows {
    @cells[cell.row * columns + cell.column]
  } else {
    :outside
  }
}

pub fn Chart.is_sealed(self) -> Bool { not @cells.has(:opening) }

table can_flow(from: Material, to: Material) -> Bool {
  _        | :steel   => false
  :outside | :hold    => false
  :hold    | :outside => false
  _        | _        => true
}

// Whether the cell is in the rectangle that has the other two at its corners.
pub spec fn is_between(cell: Cell, a: Cell, b: Cell) -> Bool {
  min(a.column, b.column) <= cell.column <= max(a.column, b.column)
    and min(a.row, b.row) <= cell.row <= max(a.row, b.row)
}

// Steps are never diagonal, so a speck can't slip between two cells that meet at a corner.
fn Cell.step_toward(self, goal: Cell) -> Cell {
  (across, up) = (goal.column - @column, goal.row - @row)
  if across.abs() >= up.abs() {
    Cell { column: @column + across.clamp(-1, 1), row: @row }
  } else {
    Cell { column: @column, row: @row + up.clamp(-1, 1) }
  }
}

// Takes a speck toward `goal`, a cell at a time, and returns the last cell that it can reach.
pub fn Chart.walk(self, start: Cell, goal: Cell) -> Cell {
  claim is_between(result, start, goal)
  claim if @at(start) != :steel { @at(result) != :steel }

  // Water that gets into the hold has come by way of an opening.
  claim if @at(start) == :outside and @at(result) != :outside {
    any gap: Cell { @at(gap) == :opening and is_between(gap, start, result) }
  }

  // Water is never held back where nothing is in its way.
  claim if @at(start) != :steel and result != goal {
    any other: Cell {
      is_between(other, start, goal) and not can_flow(@at(result), @at(other))
    }
  }

  var here = start
  while here != goal {
    next = here.step_toward(goal)
    if not can_flow(@at(here), @at(next)) { break }
    here = next
  }

  here
}
