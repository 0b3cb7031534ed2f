import ../design/design { peg }
import ../design/samples { box }

// Gives the book upright readings, but for one, until its trial has a verdict.
fn judge(edit book: OrderBook, worst_roll: i16) {
  book.record(Reading { roll: worst_roll, berth: :clear })
  while book.is_judging() { book.record(Reading { roll: 0, berth: :clear }) }
}

test "each order is judged by its own mark, and ticks no other" {
  (order, degrees) =
    each((Order.tug, 45), (:ferry, 40), (:coaler, 35), (:crane, 35), (:lightship, 32), (:yacht, 60))

  var book = OrderBook()
  book.take_order(order)
  book.knock_away_blocks()
  judge(edit book, i16(degrees * 10 + 1))
  expect book.filled.is_empty()

  book.return_to_slip()
  book.knock_away_blocks()
  judge(edit book, i16(degrees * 10))
  expect book.filled == Set.of([order])
}

test "a trial can't be finished under another order, or with another design" {
  var book = OrderBook()
  book.knock_away_blocks()
  for _ in 1..trial.shortest { book.record(Reading { roll: 0, berth: :clear }) }
  book.redraw(box())
  expect book.design == Order.tug.first_draft()

  book.take_order(:ferry)
  book.record(Reading { roll: 0, berth: :clear })
  book.take_order(:tug)
  book.record(Reading { roll: 0, berth: :clear })
  expect book.trial is none and book.filled.is_empty()
}

test "a ship that breaks her owner's terms gets no trial, and so no tick" {
  too_wide = Design { ..Order.tug.first_draft(), outline: [peg(-10, 9), peg(0, 0), peg(11, 9)] }
  var book = OrderBook()
  book.redraw(each(box(), too_wide))
  book.knock_away_blocks()
  judge(edit book, 0)
  expect book.trial is none and book.filled.is_empty()
}

test "each order's design is kept as it was left" {
  var book = OrderBook()
  book.redraw(box())
  book.take_order(:ferry)
  expect book.design == Order.ferry.first_draft()
  book.take_order(:tug)
  expect book.design == box()
}
