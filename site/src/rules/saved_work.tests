import page { FakeStorage }
import random
import ../design/design { Wall, peg }
import ../design/samples { any_design, any_peg }
import ./trial { Reading }

with Storage = FakeStorage()

fn design_for(take book: OrderBook, order: Order) -> Design {
  book.take_order(order)
  book.design
}

// Launches her, if her owner will allow it, and finds no fault with her.
fn pass(edit book: OrderBook) {
  book.knock_away_blocks()
  while book.is_judging() { book.record(Reading { roll: 0, berth: :clear }) }
}

test "a fresh browser opens on the tug's first draft, with no ticks" {
  expect load() == (OrderBook(), false)
}

test "whatever two tabs do, a reload has every tick and the latest of each design" (seed: u32) {
  var rng = random.new(seed), tabs = [load().0, load().0]
  var in_hand = Order.tug, ticks = Set<Order>()
  var designs = Map.of(Order.all, order => (order, order.first_draft()))
  for _ in 0..16 {
    edit book = tabs[rng.below(2)]
    book.return_to_slip()
    match rng.below(4) {
      0 => {
        in_hand = Order.all[rng.below(6)]
        book.take_order(in_hand)
        expect save(book, :order)
      }
      1 => {
        var drawn = any_design(edit rng)
        for _ in 0..10 { drawn.add_weight(any_peg(edit rng)) }
        designs[book.order] = drawn
        book.redraw(drawn)
        expect save(book, :design)
      }
      2 => {
        pass(edit book)
        if not book.is_passed() { continue }
        ticks.add(book.order)
        expect save(book, :tick)
      }
      else => book = load().0
    }

    (reloaded, was_spoiled) = load()
    expect reloaded.order == in_hand and reloaded.filled == ticks and not was_spoiled
    for order, design in designs { expect design_for(reloaded, order) == design }
  }
}

const triangle = `"outline":[{"column":-8,"row":8},{"column":0,"row":0},{"column":8,"row":8}]`

// This is what players' browsers hold, so it has to go on being read.
fn store_a_visit() {
  fittings = `"walls":[{"from":{"column":0,"row":0},"to":{"column":0,"row":8}}],`
    + `"openings":[{"column":2,"row":8}],"weights":[{"column":1,"row":4}]`
  _ = Storage.set(:local, "order", "crane")
  _ = Storage.set(:local, "tick/ferry", "passed")
  _ = Storage.set(:local, "tick/crane", "passed")
  _ = Storage.set(:local, "design/ferry", "\{{triangle},{fittings}}")
  _ = Storage.set(:local, "design/crane", "\{{triangle}}")
  _ = Storage.set(:local, "another page's", "own")
}

const stored_ferry = Design {
  outline: [peg(-8, 8), peg(0, 0), peg(8, 8)],
  walls: [Wall { from: peg(0, 0), to: peg(0, 8) }],
  openings: [peg(2, 8)],
  weights: [peg(1, 4)],
}

test "an earlier visit's work is read" {
  store_a_visit()
  (book, was_spoiled) = load()
  expect book.order == :crane and book.design == Design { outline: stored_ferry.outline }
  expect book.filled == Set.of([Order.ferry, :crane]) and not was_spoiled
  expect design_for(book, :ferry) == stored_ferry
}

test "a design that's unreadable or no hull gives way to the first draft, and is only found once" {
  store_a_visit()
  tangled = [peg(-8, 0), peg(8, 12), peg(8, 0), peg(-8, 2)]
  spoiled = each(
    "",
    "null",
    `{}`,
    `{"outline":[]}`,
    "\{{triangle}",
    "\{{triangle.replace("-8", "-13")}}",
    "\{{triangle},\"weights\":3}",
    json.encode(Design { outline: tangled }),
    json.encode(Design { outline: [peg(0, 0), peg(1, 0), peg(1, 1)] }),
  )

  _ = Storage.set(:local, "design/crane", spoiled)
  (book, was_spoiled) = load()
  expect was_spoiled and book.order == :crane and book.design == Order.crane.first_draft()
  expect book.filled.size == 2 and design_for(book, :ferry) == stored_ferry
  expect load() == (book, false)
}

test "a spoiled tick is no tick, and a spoiled choice of order is the tug" {
  store_a_visit()
  spoiled = each("", "true", "pass")
  for key in ["order", "tick/crane"] { _ = Storage.set(:local, key, spoiled) }
  (book, was_spoiled) = load()
  expect was_spoiled and book.order == :tug and book.filled == Set.of([Order.ferry])
  expect load() == (book, false) and Storage.get(:local, "another page's") == "own"
}
