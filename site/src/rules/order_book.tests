import ../design/pegs { peg }
import ../design/samples { box, plain_hull }
import ./sample_launches { finish_trial, launch_with, pass_with }

test "each order is judged by its own mark, and ticks no other" {
  (order, degrees) =
    each((Order.tug, 45), (:ferry, 40), (:coaler, 35), (:crane, 35), (:lightship, 32), (:yacht, 60))

  var book = OrderBook()
  book.take_order(order)
  launch_with(edit book, order.first_design(), roll: i16(degrees * 10 + 1))
  expect book.filled.is_empty()

  launch_with(edit book, order.first_design(), roll: i16(degrees * 10))
  expect book.filled == Set.of([order])
}

test "a trial can't be finished under another order, or with another design" {
  var book = OrderBook()
  book.knock_away_blocks()
  for _ in 1..trial.shortest { book.record(Reading { roll: 0, situation: :clear }) }
  book.redraw(box())
  expect book.design == Order.tug.first_design()

  book.take_order(:ferry)
  book.record(Reading { roll: 0, situation: :clear })
  book.take_order(:tug)
  book.record(Reading { roll: 0, situation: :clear })
  expect book.trial is none and book.filled.is_empty()
}

test "a ship that breaks her owner's terms gets no trial, and so no tick" {
  too_wide = Design { ..Order.tug.first_design(), outline: [peg(-10, 9), peg(0, 0), peg(11, 9)] }
  var book = OrderBook()
  launch_with(edit book, each(box(), too_wide))
  expect book.trial is none and book.filled.is_empty()
}

test "each order's design is kept as it was left" {
  var book = OrderBook()
  book.redraw(box())
  book.take_order(:ferry)
  expect book.design == Order.ferry.first_design()
  book.take_order(:tug)
  expect book.design == box()
}

fn best_of(book: OrderBook) -> (Int, Size?) {
  (book.stars_of(book.order), book.bests.get(book.order)?.figures.iron)
}

test "more stars is better, then less iron, and stars from different launches don't add up" {
  var book = OrderBook(order: :ferry)
  pass_with(edit book, plain_hull(10, 10, 3), run_up: 412, roll: 268)
  expect book.is_new_best and best_of(book) == (1, some(832))
  pass_with(edit book, plain_hull(10, 10, 2.5), run_up: 392, roll: 256)
  expect book.is_new_best and best_of(book) == (2, some(800))
  pass_with(edit book, plain_hull(8, 10, 2.5), run_up: 327, roll: 283)
  expect book.is_new_best and best_of(book) == (2, some(748))
  pass_with(edit book, plain_hull(8, 10, 2.5), run_up: 327, roll: 283)
  expect not book.is_new_best

  launch_with(edit book, plain_hull(7, 7, 2.5), run_up: 289, roll: 1800)
  expect not book.is_new_best and best_of(book) == (2, some(748)) and book.total_stars() == 2

  // A lighter ship with fewer stars is no better, and a heavier one with more is.
  pass_with(edit book, plain_hull(7, 7, 2.5), run_up: 400, roll: 300)
  expect not book.is_new_best and best_of(book) == (2, some(748))
  pass_with(edit book, plain_hull(10, 10, 2.5))
  expect book.is_new_best and best_of(book) == (3, some(800))
}

test "in a tie the earlier ship stays, whichever tab launched her" {
  (earlier, later) = (plain_hull(10, 10, 2), plain_hull(9, 9, 3))
  var first = OrderBook(order: :ferry), second = OrderBook(order: :ferry)
  pass_with(edit first, earlier, run_up: 350)
  pass_with(edit first, later)
  launch_with(edit second, later)
  second.rank_launch(first.bests.get(:ferry))
  for book in [first, second] {
    expect not book.is_new_best and book.bests.get(:ferry)?.design == earlier
  }
}

test "a pass with no stars is a best too, and is only news until she's back on the slip" {
  var book = OrderBook(order: :ferry)
  pass_with(edit book, plain_hull(10, 10, 3), run_up: 412, roll: 300)
  expect book.is_new_best and best_of(book) == (0, some(832))
  if each(true, false) { book.return_to_slip() } else { book.take_order(:yacht) }
  expect not book.is_new_best and book.bests.keys() == [Order.ferry]
}

test "the next ship is the first that's unticked, and then the first other that's short of a star" {
  var book = OrderBook(order: :yacht, filled: Set.of([Order.tug, :ferry, :coaler, :lightship]))
  light = plain_hull(8, 8, 2, hatches: [-2.5, -1.5, -0.5, 0.5, 1.5, 2.5])
  pass_with(edit book, light)
  expect book.next_order() == :crane

  book.take_order(:crane)
  pass_with(edit book, light, roll: 281)
  expect book.next_order() == :tug
  for (order, next) in [(Order.tug, Order.ferry), (:ferry, :coaler), (:coaler, :crane)] {
    book.take_order(order)
    pass_with(edit book, light)
    expect book.next_order() == next
  }

  book.take_order(:lightship)
  pass_with(edit book, light)
  book.take_order(:crane)
  expect book.next_order() is none and book.total_stars() == 17
  pass_with(edit book, light)
  expect book.next_order() is none and book.total_stars() == 18
}

test "the pump waits for a verdict, good or bad, and runs until it's stopped or she's dry" {
  var book = OrderBook()
  book.toggle_pump()
  book.knock_away_blocks()
  expect not book.is_pumping
  book.record(Reading { roll: each(0, 1800), situation: :clear, aboard: 5 })
  book.toggle_pump()
  expect not book.is_pumping

  finish_trial(edit book)
  for is_on in [true, false, true] {
    book.toggle_pump()
    book.record(Reading { roll: 0, situation: :sunk, aboard: 1 })
    expect book.is_pumping == is_on
  }

  for aboard in [0, 5] {
    book.record(Reading { roll: 0, situation: :clear, aboard })
    expect not book.is_pumping
  }
}

test "the pump stops when she goes back to the slip, or another order is taken" {
  var book = OrderBook()
  launch_with(edit book, Order.tug.first_design())
  book.toggle_pump()
  book.take_order(:tug)
  expect book.is_pumping
  if each(true, false) { book.return_to_slip() } else { book.take_order(:yacht) }
  book.knock_away_blocks()
  expect not book.is_pumping
}
