import shading { vec2 }
import ../design/pegs { peg }
import ../design/samples { box }
import ../design/walls { Wall }

const bare = Load { at: vec2(0, 0), mass: 0 }

test "an empty box weighs what its plates do, and balances at its middle" {
  mass = mass_of(box(), bare)
  expect (mass.total - 24 * 0.32).abs() < 0.001
  expect (mass.center - vec2(0, 2)).length() < 0.001

  // A rectangular frame's inertia is its mass times (width + height)² / 12.
  expect (mass.inertia - mass.total * 12).abs() < 0.01
}

test "weights, walls and upper works each draw the center of gravity toward them" {
  ballasted = mass_of(Design { ..box(), weights: [peg(4, 1)] }, bare).center
  expect ballasted.x > 0.1 and ballasted.y < 1.9
  walled = Design { ..box(), walls: [Wall { from: peg(-6, 0), to: peg(-6, 8) }] }
  expect mass_of(walled, bare).center.x < -0.1
  topped = mass_of(box(), Load { at: vec2(0, 2), mass: 24 * 0.32 }).center
  expect (topped - vec2(0, 4)).length() < 0.001
}

test "her iron is her shell, walls and weights, to the nearest hundredth of a tonne" {
  expect iron_of(box()) == 768
  wall = Wall { from: peg(0, 0), to: peg(0, 14) }
  expect iron_of(Design { ..box(), walls: [wall], weights: [peg(4, 1)] }) == 768 + 48 + 60

  // Each opening saves 0.416 t, which leaves 7.264 t and then 6.848 t.
  expect iron_of(Design { ..box(), openings: [peg(4, 8)] }) == 726
  expect iron_of(Design { ..box(), openings: [peg(4, 8), peg(-4, 8)] }) == 685
}
