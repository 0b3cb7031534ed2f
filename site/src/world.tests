import ./design/samples { box }
import ./physics/trials { run_trial }
import ./rules/trial { Reading }

fn readings_in(book: OrderBook) -> List<Reading> { book.trial?.readings else [] }

type Deed = launch | recall | take_tug | take_ferry | draw_box | splash | wait | lose_world
type Deeds = List<Deed> where it.size <= 10

// Whatever came before, a launch has to go just as the same ship's would in a yard of her own.
test "no run of deeds puts another ship or a disturbed river on trial" (deeds: Deeds) {
  set_time_limit(12m)
  var book = OrderBook()
  var world = World(book.order, book.design)
  for deed in deeds + [:launch, :wait] {
    match deed {
      :launch => book.knock_away_blocks()
      :recall => book.return_to_slip()
      :take_tug => book.take_order(:tug)
      :take_ferry => book.take_order(:ferry)
      :draw_box => book.redraw(box())
      :splash => world.advance(edit book, vec2(12, -1), 1)
      :wait => world.advance(edit book, none, 1)
      :lose_world => world = World(book.order, book.design)
    }
  }

  var alone = Launch(book.design, book.order.mass_of(book.design))
  if book.trial is none {
    expect world.launch.snapshot(0).ship == alone.snapshot(0).ship
    return
  }

  alone.knock_away_blocks()
  for reading in readings_in(book) { expect reading == alone.step() }
  expect world.launch.snapshot(0) == alone.snapshot(0)
}

test "a trial whose world is lost is given up, and not finished with a ship on the blocks" {
  var book = OrderBook()
  var world = World(book.order, book.design)
  book.knock_away_blocks()
  world.advance(edit book, none, 2)
  expect readings_in(book).size == 3

  world = World(book.order, book.design)
  world.advance(edit book, none, 2)
  expect book.trial is none
}

test "the pump can't touch a launch that's being judged, and then dries her without changing it" {
  set_time_limit(12m)
  var book = OrderBook()
  var world = World(book.order, book.design)
  book.knock_away_blocks()
  while book.is_judging() {
    book.toggle_pump()
    world.advance(edit book, none, 1)
  }

  var alone = Launch(book.design, book.order.mass_of(book.design))
  unpumped = run_trial(edit alone, 450)
  expect book.trial == unpumped and world.launch.snapshot(0) == alone.snapshot(0)

  book.toggle_pump()
  world.advance(edit book, none, 60)
  expect book.is_pumping and world.launch.snapshot(0).tally.aboard == 49 - 20
  world.advance(edit book, none, 120)
  expect not book.is_pumping and world.launch.snapshot(0).tally.aboard == 0
  expect book.trial == unpumped
}
