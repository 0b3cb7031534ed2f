import ./chart { Material }
import ./sample_charts { box_chart, cell }

fn afloat(column: Int, row: Int) -> Spot { Spot { cell: cell(column, row), is_over_land: false } }

fn above_box(lid: Material) -> Ledger {
  Ledger.open(box_chart(lid), List.filled(speck_count, afloat(15, 40))) else panic("it's dry")
}

test "a ledger can't open with water aboard, or with some missing" {
  expect Ledger.open(box_chart(:opening), List.filled(speck_count, afloat(15, 15))) is none
  expect Ledger.open(box_chart(:opening), [afloat(15, 40)]) is none
}

test "each speck is counted in one place" {
  var ledger = above_box(:opening)
  expect ledger.move(0, afloat(15, 20))
  expect ledger.move(1, Spot { cell: cell(15, 22), is_over_land: true })
  expect ledger.move(2, Spot { cell: cell(300, 40), is_over_land: true })
  expect ledger.tally() == Tally { basin: speck_count - 3, aboard: 2, ashore: 1 }
}

test "a speck that's refused stays on the deck" {
  var ledger = above_box(:steel)
  expect not ledger.move(0, afloat(15, 20))
  expect ledger.spots[0] == afloat(15, 31)
  expect ledger.tally() == Tally { basin: speck_count }
}

test "a speck that's pumped out passes the steel, and is still counted" {
  var ledger = above_box(:opening)
  expect ledger.move(0, afloat(15, 20)) and ledger.move(1, afloat(15, 20))
  ledger.pump_out(1, afloat(35, 20))
  expect ledger.spots[..2] == [afloat(15, 20), afloat(35, 20)]
  expect ledger.tally() == Tally { basin: speck_count - 1, aboard: 1 }
}

type NearBox = Int where 5 <= it <= 35

test "however a speck is thrown about the open side of a wall, it never gets to the other" (
  throws: List<(NearBox, NearBox)>,
) {
  var ledger = above_box(:opening)
  expect ledger.move(0, afloat(15, 20))
  for (column, row) in throws {
    _ = ledger.move(0, afloat(column, row))
    end = ledger.spots[0].cell
    expect not (20 <= end.column <= 30 and 10 <= end.row <= 30)
  }
}
