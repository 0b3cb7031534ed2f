import ../design/design { Design }
import ../design/pegs { peg }
import ../design/samples { plain_hull }
import ../design/walls { Wall }
import ../physics/trials { launched }
import ../physics/weighing { iron_of }
import ./trial { Situation }

const upright = Reading { roll: 0, situation: :clear }

fn standings(order: Order, iron: Size, trial: Trial) -> List<Standing> {
  offered_by(order).map(star => star.standing(iron, trial))
}

// A trial whose first reading is this one, and whose others are all upright and dry.
fn passed_after(order: Order, first: Reading) -> Trial {
  var trial = Trial(order.marked_tilt)
  trial.record(first)
  while trial.verdict is none { trial.record(upright) }
  trial
}

test "a figure that equals its limit keeps it, and one that's a digit over loses that star alone" {
  // A limit that the order doesn't set is given as a figure that any such limit would refuse.
  (order, iron, run_up, roll, aboard) = each(
    (Order.tug, 700, 290, 450, 0),
    (:ferry, 800, 350, 270, 900),
    (:coaler, 750, 460, 350, 60),
    (:crane, 1050, 420, 280, 900),
    (:lightship, 800, 260, 320, 0),
    (:yacht, 700, 200, 210, 900),
  )

  side = each(1, -1)
  at_limits = Reading { roll: i16(roll * side), situation: :clear, aboard, run_up }
  expect standings(order, iron, passed_after(order, at_limits)) == [:earned, :earned, :earned]
  expect standings(order, iron + 1, passed_after(order, at_limits)) == [:lost, :earned, :earned]

  wetter = Reading { ..at_limits, run_up: run_up + 1 }
  expect standings(order, iron, passed_after(order, wetter)) == [:earned, :lost, :earned]

  worse = if aboard == 900 {
    Reading { ..at_limits, roll: i16((roll + 1) * side) }
  } else {
    Reading { ..at_limits, aboard: aboard + 1 }
  }

  expect standings(order, iron, passed_after(order, worse)) == [:earned, :earned, :lost]
}

test "a star is lost at the reading that loses it, and all are once she's past her mark" {
  var trial = Trial(450)
  expect standings(:tug, 701, trial) == [:lost, :in_reach, :in_reach]
  trial.record(Reading { ..upright, aboard: 1 })
  trial.record(upright)
  expect standings(:tug, 700, trial) == [:in_reach, :in_reach, :lost]
  trial.record(Reading { ..upright, roll: -451 })
  expect standings(:tug, 700, trial) == [:lost, :lost, :lost]
}

test "a failed launch earns no star, though it kept every limit" {
  var trial = Trial(450)
  situation = each(Situation.on_slip, :aground, :sunk)
  while trial.verdict is none { trial.record(Reading { roll: 0, situation }) }
  expect standings(:tug, 600, trial) == [:lost, :lost, :lost]
}

test "a mishap after her verdict changes no star" {
  var trial = passed_after(:tug, upright)
  trial.record(Reading { roll: 1800, situation: :sunk, aboard: 900, run_up: 520 })
  expect trial.mishap == :sunk and standings(:tug, 600, trial) == [:earned, :earned, :earned]
}

const open_barge = plain_hull(10, 10, 3, hatches: [-4.5, -3.5, -2.5, -1.5, -0.5, 0.5])

const walled_barge = Design {
  ..open_barge,
  walls: [Wall { from: peg(-10, 5), to: peg(3, 5) }, Wall { from: peg(3, 5), to: peg(3, 6) }],
}

test "the owner's ships have the figures that were measured, and each order can have three stars" {
  set_time_limit(12m)
  (order, ship, measured, earned) = each(
    (Order.tug, Order.tug.first_design(), [889, 342, 49], 0),
    (Order.yacht, Order.yacht.first_design(), [935, 189, 249], 1),
    (Order.tug, plain_hull(7, 9, 2.5, hatches: [-3.5, -2.5]), [611, 199, 2], 2),
    (Order.tug, plain_hull(8, 9, 2.5, hatches: [-3.5, -2.5]), [634, 252, 0], 3),
    (Order.ferry, plain_hull(10, 10, 3), [832, 412, 268], 1),
    (Order.ferry, plain_hull(10, 10, 2.5), [800, 392, 256], 2),
    (Order.ferry, plain_hull(8, 10, 2.5), [748, 327, 283], 2),
    (Order.coaler, open_barge, [622, 421, 68], 2),
    (Order.coaler, walled_barge, [706, 444, 49], 3),
    (Order.ferry, plain_hull(8, 10, 2), [719, 340, 251], 3),
    (Order.crane, plain_hull(11, 11, 2, weights: [-5, -4.5, -4]), [1012, 379, 276], 3),
    (Order.lightship, plain_hull(8, 8, 2.5, hatches: [-3], weights: [0]), [690, 227, 0], 3),
    (Order.yacht, plain_hull(9, 9, 1.5), [672, 170, 203], 3),
  )

  (iron, trial) = (iron_of(ship), launched(order, ship).trial)
  expect trial.verdict == :success
  expect offered_by(order).map(star => Figures.of(iron, trial).get(star.measure)) == measured
  expect standings(order, iron, trial).count(standing => standing == :earned) == earned
}

test "a ferry that's light and makes a small wave, but capsizes, earns nothing" {
  set_time_limit(12m)
  narrow = plain_hull(7, 7, 2.5)
  (iron, trial) = (iron_of(narrow), launched(:ferry, narrow).trial)
  expect (iron, trial.wet_mark) == (608, 289) and trial.verdict == :rolled_too_far
  expect standings(:ferry, iron, trial) == [:lost, :lost, :lost]
}
