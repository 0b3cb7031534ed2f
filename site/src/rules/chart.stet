// A map of the ship in small square cells, which turns and travels with her. It decides where a
// speck of water may go, whatever the physics proposes.

pub const columns = 150
pub const rows = 100

// The `hold` is all of the space inside the hull, and an `opening` is a gap in her shell.
pub type Material = outside | steel | opening | hold

// The whole yard is well within this many cells of the ship.
pub const furthest = 2000

pub type Coordinate = Int where -furthest <= it <= furthest
pub data Cell { column: Coordinate, row: Coordinate }

// The cells come in rows, from the keel upward.
pub data Chart { cells: List<Material> } where cells.size == columns * rows

// The rest of the world lies beyond the chart's edges.
pub fn Chart.at(self, cell: Cell) -> Material {
  if 0 <= cell.column < columns and 0 <= cell.row < rows {
    @cells[cell.row * columns + cell.column]
  } else {
    :outside
  }
}

pub fn Chart.is_sealed(self) -> Bool { not @cells.has(:opening) }

table can_flow(from: Material, to: Material) -> Bool {
  _        | :steel   => false
  :outside | :hold    => false
  :hold    | :outside => false
  _        | _        => true
}

// ## A move, as the claims see it

// Whether the two cells share a side.
pub spec fn is_beside(a: Cell, b: Cell) -> Bool {
  (a.column - b.column).abs() + (a.row - b.row).abs() == 1
}

// Whether the cell is in the rectangle that has the other two at its corners.
pub spec fn is_between(cell: Cell, a: Cell, b: Cell) -> Bool {
  min(a.column, b.column) <= cell.column <= max(a.column, b.column)
    and min(a.row, b.row) <= cell.row <= max(a.row, b.row)
}

// A move is a straight line from the middle of one cell to the middle of another. This is positive
// if it cuts through `cell`, 0 if it only grazes a corner, and negative if it misses.
pub spec fn bite(cell: Cell, start: Cell, goal: Cell) -> Int {
  if not is_between(cell, start, goal) { return -1 }
  (width, height) = ((goal.column - start.column).abs(), (goal.row - start.row).abs())
  (across, up) = ((cell.column - start.column).abs(), (cell.row - start.row).abs())
  width + height - 2 * (across * height - up * width).abs()
}

// Whether a speck that set out for `goal` and got as far as `end` has been in this cell.
pub spec fn has_passed(cell: Cell, start: Cell, end: Cell, goal: Cell) -> Bool {
  bite(cell, start, goal) >= 0 and is_between(cell, start, end)
}

// Steel stops water, and so does a flaw in the chart that leaves the hold bare.
pub spec fn is_barred(from: Material, to: Material) -> Bool {
  to == :steel or (from == :outside and to == :hold) or (from == :hold and to == :outside)
}

// ## Compartments
// The chart doesn't number them. The claims are about every set of cells that is one, so they don't
// rest on any code that finds them.

// Whether these cells are a part of the hold that's walled off from the rest of it.
pub spec fn Chart.is_compartment(self, cells: [Cell]) -> Bool {
  every cell in cells {
    @at(cell) == :hold and every next: Cell {
      if is_beside(cell, next) and @at(next) == :hold { cells.has(next) }
    }
  }
}

pub spec fn Chart.opens_into(self, gap: Cell, compartment: [Cell]) -> Bool {
  @at(gap) == :opening and any cell in compartment { is_beside(cell, gap) }
}

pub spec fn Chart.is_shut_off(self, compartment: [Cell]) -> Bool {
  @is_compartment(compartment) and every gap: Cell { not @opens_into(gap, compartment) }
}

// ## Walking

// The next cell on the straight line from `start` to `goal`. Steps are never diagonal, so a speck
// can't slip between two cells that meet at a corner.
fn Cell.step_along(self, start: Cell, goal: Cell) -> Cell {
  proved require self != goal and bite(self, start, goal) >= 0
  claim is_beside(self, result) and is_between(result, self, goal)
  claim bite(result, start, goal) >= 0

  // No cell is skipped.
  claim every cell: Cell {
    if bite(cell, start, goal) > 0 and is_between(cell, start, result) {
      cell == result or is_between(cell, start, self)
    }
  }

  (width, height) = ((goal.column - start.column).abs(), (goal.row - start.row).abs())
  (across, up) = ((@column - start.column).abs(), (@row - start.row).abs())
  if (2 * across + 1) * height <= (2 * up + 1) * width {
    Cell { column: @column + (goal.column - @column).clamp(-1, 1), row: @row }
  } else {
    Cell { column: @column, row: @row + (goal.row - @row).clamp(-1, 1) }
  }
}

// Takes a speck straight toward `goal`, a cell at a time, and returns the last cell that it can
// reach.
pub fn Chart.walk(self, start: Cell, goal: Cell) -> Cell {
  claim terminates
  claim is_between(result, start, goal) and bite(result, start, goal) >= 0

  // Water neither stops in steel nor passes through it.
  claim if @at(start) != :steel { @at(result) != :steel }
  claim if @at(start) != :steel {
    every cell: Cell {
      if bite(cell, start, goal) > 0 and is_between(cell, start, result) { @at(cell) != :steel }
    }
  }

  // Water that gets in has gone through an opening.
  claim if @at(start) == :outside and @at(result) != :outside {
    any gap: Cell {
      @at(gap) == :opening and has_passed(gap, start, result, goal)
    }
  }

  // Water gets into a compartment only through one of its own openings, even from next door.
  claim every compartment: List<Cell> {
    is_entered = compartment.has(result) and not compartment.has(start)
    if @at(start) != :steel and @is_compartment(compartment) and is_entered {
      any gap: Cell {
        @opens_into(gap, compartment) and has_passed(gap, start, result, goal)
      }
    }
  }

  // Water is held back only by the very next cell on its way.
  claim if result != goal {
    any next: Cell {
      is_beside(result, next)
        and is_between(next, result, goal)
        and bite(next, start, goal) >= 0
        and is_barred(@at(result), @at(next))
    }
  }

  var here = start
  while here != goal {
    decreases (goal.column - here.column).abs() + (goal.row - here.row).abs()

    next = here.step_along(start, goal)
    if not can_flow(@at(here), @at(next)) { break }
    here = next
  }

  here
}
