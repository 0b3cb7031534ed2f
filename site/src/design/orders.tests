import ../physics/launch { Launch }
import ../physics/trials { run_trial }
import ../rules/trial { Verdict }
import ./design { Peg }
import ./samples { box }

fn verdict_on(order: Order, design: Design) -> Verdict? {
  expect order.complaint(design) is none
  var launch = Launch(design, order.mass_of(design))
  run_trial(edit launch, order.marked_tilt * 10).verdict
}

// The order's first draft with a squarer hull, and a row of weights between these columns.
fn redrawn(order: Order, corner: Peg, first: design.Column, last: design.Column) -> Design {
  var mended = order.first_draft()
  mended.openings = mended.openings.map(opening => peg(opening.column, corner.row))
  mended.set_outline(symmetric([peg(corner.column, 0), corner]))
  for column in first..=last { mended.add_weight(peg(column, 1)) }
  mended
}

table answer(order: Order) -> Design {
  :tug       => redrawn(order, peg(10, 9), -2, 2)
  :ferry     => redrawn(order, peg(10, 8), -5, 5)
  :coaler    => redrawn(order, peg(10, 9), -4, 3)
  :crane     => redrawn(order, peg(10, 7), -8, 0)
  :lightship => redrawn(order, peg(8, 7), -3, 2)
  :yacht     => redrawn(order, peg(8, 6), 0, 0)
}

table fate_of_draft(order: Order) -> Verdict {
  :tug or :yacht => :success
  :coaler        => :sunk
  _              => :rolled_too_far
}

test "each first draft does what its brief says" {
  set_time_limit(12m)
  order = each(Order.all)
  expect design.is_hull(order.first_draft().outline)
  expect verdict_on(order, order.first_draft()) == fate_of_draft(order)
}

test "every order can be filled" {
  set_time_limit(12m)
  order = each(Order.all)
  expect verdict_on(order, answer(order)) == :success
}

// A box with a row of weights between these columns. A launch is so sensitive that even the order
// of the corners and the openings can change it.
fn boxed(corner: Peg, openings: [Peg], first: design.Column, last: design.Column) -> Design {
  foot = peg(corner.column, 0)
  var ship = Design { outline: [foot.mirrored(), foot, corner, corner.mirrored()], openings }
  for column in first..=last { ship.add_weight(peg(column, 1)) }
  ship
}

fn hatches(row: design.Row) -> List<Peg> {
  [peg(-3, row), peg(3, row), peg(-5, row), peg(5, row), peg(-7, row), peg(7, row)]
}

test "a barge whose hatches let in a trickle isn't passed, and sinks" {
  set_time_limit(12m)
  expect verdict_on(:coaler, boxed(peg(10, 6), hatches(6), 0, 0)) == :sunk
}

test "a yacht isn't passed in a lull in her flooding" {
  set_time_limit(12m)
  expect verdict_on(:yacht, boxed(peg(12, 9), [peg(-12, 4)], -7, 5)) == :sunk
}

test "an owner complains of too much beam or too few openings" {
  expect Order.lightship.complaint(Order.tug.first_draft()) == "She may be no wider than 8 m."
  expect Order.lightship.complaint(box()) == "She needs 1 more opening."
  expect Order.ferry.complaint(box()) is none
}
