import math
import ./design/samples { box, wet_barge }
import ./physics/trials { launched, on_blocks }
import ./rules/trial { Reading }

fn readings_in(book: OrderBook) -> List<Reading> { book.trial?.readings else [] }

type Deed = launch | recall | take_tug | take_ferry | draw_box | splash | wait | lose_world
type Deeds = List<Deed> where it.size <= 10

// Whatever came before, a launch has to go just as the same ship's would in a yard of her own.
test "no run of deeds puts another ship or a disturbed river on trial" (deeds: Deeds) {
  set_time_limit(12m)
  var book = OrderBook()
  var world = World(book.order, book.design)
  for deed in deeds + [:launch, :wait] {
    match deed {
      :launch => book.knock_away_blocks()
      :recall => book.return_to_slip()
      :take_tug => book.take_order(:tug)
      :take_ferry => book.take_order(:ferry)
      :draw_box => book.redraw(box())
      :splash => world.advance(edit book, vec2(12, -1), 1)
      :wait => world.advance(edit book, none, 1)
      :lose_world => world = World(book.order, book.design)
    }
  }

  var alone = on_blocks(book.order, book.design)
  if book.trial is none {
    expect world.launch.snapshot(0).ship == alone.snapshot(0).ship
    return
  }

  alone.knock_away_blocks()
  for reading in readings_in(book) { expect reading == alone.step() }
  expect world.launch.snapshot(0) == alone.snapshot(0)
}

test "a trial whose world is lost is given up, and not finished with a ship on the blocks" {
  var book = OrderBook()
  var world = World(book.order, book.design)
  book.knock_away_blocks()
  world.advance(edit book, none, 2)
  expect readings_in(book).size == 3

  world = World(book.order, book.design)
  world.advance(edit book, none, 2)
  expect book.trial is none
}

test "the pump can't touch a launch that's being judged, and then dries her without changing it" {
  set_time_limit(12m)
  var book = OrderBook()
  var world = World(book.order, book.design)
  book.knock_away_blocks()
  while book.is_judging() {
    book.toggle_pump()
    world.advance(edit book, none, 1)
  }

  alone = launched(book.order, book.design)
  expect book.trial == alone.trial and world.launch.snapshot(0) == alone.launch.snapshot(0)

  book.toggle_pump()
  world.advance(edit book, none, 60)
  expect book.is_pumping and world.launch.snapshot(0).tally.aboard == 49 - 20
  world.advance(edit book, none, 120)
  expect not book.is_pumping and world.launch.snapshot(0).tally.aboard == 0
  expect book.trial == alone.trial
}

// The specks that she has aboard and her list in degrees, after this many more steps.
fn lying_after(edit world: World, edit book: OrderBook, steps: Size) -> (Int, F32) {
  world.advance(edit book, none, steps)
  seen = world.launch.snapshot(0)
  (seen.tally.aboard, seen.ship.angle.abs() * 180 / F32(math.pi))
}

test "a barge lists under her water if she's left alone, and rights herself if she's pumped" {
  set_time_limit(12m)
  var book = OrderBook(order: :coaler)
  var world = World(book.order, book.design)
  book.redraw(wet_barge())
  book.knock_away_blocks()
  while book.is_judging() { world.advance(edit book, none, 1) }
  expect book.is_passed() and lying_after(edit world, edit book, 0).0 == 180

  if each(true, false) {
    book.toggle_pump()
    expect lying_after(edit world, edit book, 8 * 60).0 == 20
    expect lying_after(edit world, edit book, 60).0 == 0 and not book.is_pumping
    (aboard, list) = lying_after(edit world, edit book, 10 * 60)
    expect aboard == 0 and list < 5
  } else {
    (aboard, list) = lying_after(edit world, edit book, 19 * 60)
    expect aboard == 180 and 11 < list < 15
  }
}
