import ./chart { Cell, Chart, Material, columns, rows }

pub fn cell(column: Int, row: Int) -> Cell { Cell { column, row } }

// A square hull from 10 to 30 each way, with a wall down column 20. `lid` is what the deck is made
// of in column 15.
pub fn box_chart(lid: Material) -> Chart {
  cells = List.filled_by(columns * rows, k => {
    (column, row) = (k % columns, k / columns)
    ring = max((column - 20).abs(), (row - 20).abs())
    if ring > 10 {
      Material.outside
    } else if column == 15 and row == 30 {
      lid
    } else if ring == 10 or column == 20 {
      Material.steel
    } else {
      Material.hold
    }
  })

  Chart { cells }
}
