import page { FakeStorage }
import random
import ../design/changes { add_weight }
import ../design/pegs { peg }
import ../design/samples { any_design, any_peg, plain_hull }
import ../design/walls { Wall }
import ./sample_launches { launch_with }
import ./stars { Figures }

with Storage = FakeStorage()

fn design_for(take book: OrderBook, order: Order) -> Design {
  book.take_order(order)
  book.design
}

test "a fresh browser opens on the tug's first design, with no ticks" {
  expect load() == Found { book: OrderBook(), was_spoiled: false }
}

test "whatever two tabs do, a reload has every tick and the latest of each design" (seed: u32) {
  var rng = random.new(seed), tabs = [load().book, load().book]
  var in_hand = Order.tug, ticks = Set<Order>()
  var designs = Map.of(Order.all, order => (order, order.first_design()))
  for _ in 0..16 {
    edit book = tabs[rng.below(2)]
    book.return_to_slip()
    match rng.below(4) {
      0 => {
        in_hand = Order.all[rng.below(6)]
        book.take_order(in_hand)
        expect save(book, :order)
      }
      1 => {
        var drawn = any_design(edit rng)
        for _ in 0..10 { add_weight(edit drawn, any_peg(edit rng)) }
        designs[book.order] = drawn
        book.redraw(drawn)
        expect save(book, :design)
      }
      2 => {
        launch_with(edit book, book.design)
        if not book.is_passed() { continue }
        ticks.add(book.order)
        expect save(book, :tick)
      }
      else => book = load().book
    }

    Found { book: reloaded, was_spoiled } = load()
    expect reloaded.order == in_hand and reloaded.filled == ticks and not was_spoiled
    for order, design in designs { expect design_for(reloaded, order) == design }
  }
}

const triangle = `"outline":[{"column":-8,"row":8},{"column":0,"row":0},{"column":8,"row":8}]`

// This is what players' browsers hold, so it has to go on being read.
fn store_a_visit() {
  fittings = `"walls":[{"from":{"column":0,"row":0},"to":{"column":0,"row":8}}],`
    + `"openings":[{"column":2,"row":8}],"weights":[{"column":1,"row":4}]`
  _ = Storage.set(:local, "order", "crane")
  _ = Storage.set(:local, "tick/ferry", "passed")
  _ = Storage.set(:local, "tick/crane", "passed")
  _ = Storage.set(:local, "design/ferry", "\{{triangle},{fittings}}")
  _ = Storage.set(:local, "design/crane", "\{{triangle}}")
  _ = Storage.set(:local, "another page's", "own")
}

const stored_ferry = Design {
  outline: [peg(-8, 8), peg(0, 0), peg(8, 8)],
  walls: [Wall { from: peg(0, 0), to: peg(0, 8) }],
  openings: [peg(2, 8)],
  weights: [peg(1, 4)],
}

test "an earlier visit's work is read" {
  store_a_visit()
  Found { book, was_spoiled } = load()
  expect book.order == :crane and book.design == Design { outline: stored_ferry.outline }
  expect book.filled == Set.of([Order.ferry, :crane]) and not was_spoiled
  expect design_for(book, :ferry) == stored_ferry and book.bests.is_empty()
}

test "a design that's unreadable or no hull gives way to the first design, and is only found once" {
  store_a_visit()
  tangled = [peg(-8, 0), peg(8, 12), peg(8, 0), peg(-8, 2)]
  spoiled = each(
    "",
    "null",
    `{}`,
    `{"outline":[]}`,
    "\{{triangle}",
    "\{{triangle.replace("-8", "-13")}}",
    "\{{triangle},\"weights\":3}",
    json.encode(Design { outline: tangled }),
    json.encode(Design { outline: [peg(0, 0), peg(1, 0), peg(1, 1)] }),
  )

  _ = Storage.set(:local, "design/crane", spoiled)
  Found { book, was_spoiled } = load()
  expect was_spoiled and book.order == :crane and book.design == Order.crane.first_design()
  expect book.filled.size == 2 and design_for(book, :ferry) == stored_ferry
  expect load() == Found { book, was_spoiled: false }
}

test "a spoiled tick is no tick, and a spoiled choice of order is the tug" {
  store_a_visit()
  spoiled = each("", "true", "pass")
  for key in ["order", "tick/crane"] { _ = Storage.set(:local, key, spoiled) }
  Found { book, was_spoiled } = load()
  expect was_spoiled and book.order == :tug and book.filled == Set.of([Order.ferry])
  expect load() == Found { book, was_spoiled: false }
    and Storage.get(:local, "another page's") == "own"
}

// A ferry's launch, ranked by README.md's rule, without the code's own sums.
data Ranked { design: Design, stars: Int, iron: Int }

test "whatever three tabs launch, the saved best is the earliest of the best" (seed: u32) {
  var rng = random.new(seed), tabs = [load().book, load().book, load().book], leader: Ranked? = none
  for _ in 0..12 {
    edit book = tabs[rng.below(3)]
    if rng.chance(0.2) { book = load().book }
    book.take_order(:ferry)

    // These boxes weigh from 7.04 t to 8.96 t, and many of them tie.
    (beam, depth) = (9 + rng.below(2), 2 + rng.below(3))
    (run_up, roll) = (349 + rng.below(4), [269, 270, 271, 272, 401][rng.below(5)])
    design = plain_hull(F32(beam), F32(beam), F32(depth))
    launch_with(edit book, design, run_up: run_up, roll: i16(roll))
    if book.is_passed() {
      expect save_best(edit book)
      iron = (beam + depth) * 64
      stars = [iron <= 800, run_up <= 350, roll <= 270].count(is_kept => is_kept)
      is_better =
        leader is not some(was) or stars > was.stars or (stars == was.stars and iron < was.iron)
      if is_better { leader = Ranked { design, stars, iron } }
      expect book.is_new_best == is_better and book.bests.get(:ferry)?.design == leader?.design
    }

    Found { book: reloaded, was_spoiled } = load()
    expect reloaded.bests.get(:ferry)?.design == leader?.design and not was_spoiled
    expect reloaded.total_stars() == (leader?.stars else 0)
  }
}

// This too is what players' browsers hold. The triangle's plates are 19.31 m long.
const stored_best = `{"order":"ferry","design":{`
  + triangle
  + `},`
  + `"figures":{"iron":618,"wet_mark":351,"roll":270,"specks":4}}`

test "an earlier visit's best is read" {
  store_a_visit()
  _ = Storage.set(:local, "best/ferry", stored_best)
  Found { book, was_spoiled } = load()
  best = book.bests.get(:ferry) else panic("it was saved")
  expect best.design == Design { outline: stored_ferry.outline } and not was_spoiled
  expect best.figures == Figures { iron: 618, wet_mark: 351, roll: 270, specks: 4 }
  expect book.stars_of(:ferry) == 2 and book.total_stars() == 2
}

test "a best that's unreadable or can't have been passed is dropped once, and the rest stays" {
  store_a_visit()
  _ = Storage.set(:local, "best/crane", stored_best.replace("ferry", "crane"))
  intact = load().book
  expect intact.bests.size == 1

  // This triangle is 10.5 m wide, and has its true weight.
  too_wide =
    stored_best.replace(`"column":8`, `"column":12`).replace("-8", "-9").replace("618", "759")
  (key, spoiled) = each(
    ("best/ferry", ""),
    ("best/ferry", `{}`),
    ("best/ferry", stored_best[..stored_best.size - 1]),
    ("best/ferry", stored_best.replace(`,"roll":270`, "")),
    ("best/ferry", stored_best.replace("351", "-1")),
    ("best/ferry", stored_best.replace(triangle, `"outline":[]`)),
    ("best/ferry", stored_best.replace("618", "617")),
    ("best/ferry", stored_best.replace("270", "401")),
    ("best/ferry", too_wide),
    ("best/tug", stored_best.replace("ferry", "tug")),
    ("best/yacht", stored_best),
  )

  _ = Storage.set(:local, key, spoiled)
  expect load() == Found { book: intact, was_spoiled: true }
  expect load() == Found { book: intact, was_spoiled: false }
}

test "a best that's spoiled while the page is open is written afresh at her next pass" {
  var book = OrderBook(order: :ferry)
  launch_with(edit book, plain_hull(9, 9, 2))
  expect save_best(edit book)
  _ = Storage.set(:local, "best/ferry", "\{spoiled")
  launch_with(edit book, plain_hull(10, 10, 3))
  expect save_best(edit book) and not book.is_new_best
  expect load().book.bests.get(:ferry)?.design == plain_hull(9, 9, 2)
}
