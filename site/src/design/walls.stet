// A watertight wall, as it's drawn from one peg to another.
import ../geometry { Segment }
import ./pegs { Peg }

pub data Wall { from: Peg, to: Peg }

pub fn Wall.line(self) -> Segment { Segment { from: @from.at(), to: @to.at() } }

// Walls that lie on one line, and point the same way, have the same course.
fn Wall.course(self) -> (Int, Int, Int) {
  (across, up) = (@to.column - @from.column, @to.row - @from.row)
  steps = across.gcd(up)
  (across / steps, up / steps, (up * @from.column - across * @from.row) / steps)
}

// Walls that meet or overlap on one line are made into one.
pub fn joined(walls: [Wall]) -> List<Wall> {
  forward = walls
    .filter(wall => wall.from != wall.to)
    .map(wall => Wall { from: min(wall.from, wall.to), to: max(wall.from, wall.to) })

  var runs = List<Wall>()
  for wall in forward.sorted_by(wall => (wall.course(), wall.from)) {
    if edit runs.last() is some(run) and run.course() == wall.course() and wall.from <= run.to {
      run.to = max(run.to, wall.to)
    } else {
      runs.push(wall)
    }
  }

  runs
}
