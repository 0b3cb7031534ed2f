// Finds the specks that are within reach of each other, by sorting them into squares.
import ./land
import ./speck { Speck, reach }

const columns = ((land.east_end - land.west_end) / reach).to_int_clamped(0, 1000) + 3
const rows = 48

// The neighbors of `speck` are those from `first` up to `end` in a Neighbors' `others`.
pub data Group { speck: u16, first: u32, end: u32 }

// Each pair of neighbors is listed once, in the group of one of the two.
pub data Neighbors { groups: List<Group> = [], others: List<u16> = [] }

// The outermost squares are left empty, so that every speck has squares on each side and above.
fn square_of(speck: Speck) -> Int {
  column = ((speck.at.x - land.west_end) / reach + 1).to_int_clamped(1, columns - 2)
  row = ((speck.at.y - land.bed_level) / reach).to_int_clamped(0, rows - 2)
  row * columns + column
}

// Returns the specks' numbers in the order of their squares, and where each square starts in that.
fn sort_into_squares(specks: [Speck]) -> (List<u16>, List<Int>) {
  var starts = List.filled(columns * rows + 1, 0), order = List.filled(specks.size, u16(0))
  for speck in specks { starts[square_of(speck)] += 1 }
  for square in 1..starts.size { starts[square] += starts[square - 1] }
  for id, speck in specks {
    edit start = starts[square_of(speck)]
    start -= 1
    order[start] = u16(id)
  }

  (order, starts)
}

// A speck looks only ahead in its own row of squares, and at the row above.
pub fn Neighbors.find(edit self, specks: [Speck]) {
  (order, starts) = sort_into_squares(specks)
  places = order.map(id => specks[id].at)
  @groups.clear()
  @others.clear()
  for k, speck in order {
    (here, square, first) = (places[k], square_of(specks[speck]), u32(@others.size))
    above = square + columns
    for (from, to) in [(k + 1, starts[square + 2]), (starts[above - 1], starts[above + 2])] {
      for other in from..to {
        if (places[other] - here).length_squared() < reach * reach { @others.push(order[other]) }
      }
    }

    @groups.push(Group { speck, first, end: u32(@others.size) })
  }
}
