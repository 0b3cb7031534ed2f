import random
import shading { vec2 }
import ./orders { Order }
import ./outlines { is_hull }
import ./pegs { peg }
import ./samples { any_pull, any_symmetric_hull, box, is_own_reflection, stroke }

test "dragging a corner moves its twin only with the mirror" {
  drag = stroke([(4.1, 0.1), (2, 0)])
  expect Tool.reshape.applied(box(), drag, true).outline[..2] == [peg(-4, 0), peg(4, 0)]
  expect Tool.reshape.applied(box(), drag, false).outline[..2] == [peg(-8, 0), peg(4, 0)]
}

test "a press beside a corner moves it only once it's a drag" {
  press = vec2(3.6, 3.6)
  expect Tool.reshape.applied(box(), [press], false) == box()
  expect Tool.reshape.applied(box(), [press, press], false).outline.has(peg(7, 7))
}

test "a corner can be pulled out of a plate, and goes if it's dropped on its neighbor" {
  bulged = Tool.reshape.applied(box(), stroke([(4, 2), (5, 2)]), false)
  expect bulged.outline == [peg(-8, 0), peg(8, 0), peg(10, 4), peg(8, 8), peg(-8, 8)]
  expect Tool.reshape.applied(bulged, stroke([(5, 2), (4, 4)]), false) == box()
}

test "a corner on a straight plate stays, and can be dragged, as can the plates around it" {
  marked = Design { outline: [peg(8, 8), peg(8, 4), peg(8, 0), peg(-8, 0), peg(-8, 8)] }
  expect Tool.reshape.applied(marked, stroke([(4, 2.3), (5, 2)]), false).outline
    == [peg(8, 8), peg(10, 4), peg(8, 0), peg(-8, 0), peg(-8, 8)]
  expect Tool.reshape.applied(marked, stroke([(-4, 2), (-5, 2)]), false).outline
    == [peg(8, 8), peg(8, 4), peg(8, 0), peg(-8, 0), peg(-10, 4), peg(-8, 8)]
}

test "a corner stops short of tangling the hull" {
  dented = Tool.reshape.applied(box(), stroke([(4, 2), (-6, 2)]), false)
  expect dented.outline[2] == peg(-7, 4)
}

test "with the mirror, no pulling makes a symmetric hull lopsided" (seed: u32) {
  var rng = random.new(seed)
  var ship = any_symmetric_hull(edit rng)
  for _ in 0..10 {
    ship = Tool.reshape.applied(ship, any_pull(edit rng, ship), true)
    expect is_own_reflection(ship.hull().edges.map(edge => edge.from))
  }
}

test "with the mirror, each side gets what the pulled side would get without it" {
  ship = each(Order.all).first_design()
  side = each(1, -1)
  for edge in ship.hull().edges {
    outward = (edge.from - edge.to).perpendicular().normalize_or_zero()
    for press in edge.points(0.11).filter(point => point.x * F32(side) > 1) {
      pull = [press, press + outward * 0.6]
      alone = Tool.reshape.applied(ship, pull, false).outline
      kept = alone.filter(corner => corner.column * side >= 0)
      expect Set.of(Tool.reshape.applied(ship, pull, true).outline)
        == Set.of(kept + kept.map(corner => corner.mirrored()))
    }
  }
}

test "walls, openings and weights are added in pairs, and rubbed out again" {
  (tool, drag) = each(
    (Tool.wall, stroke([(2, 0), (2, 5)])),
    (Tool.opening, stroke([(2, 4.2)])),
    (Tool.weight, stroke([(2, 1)])),
  )

  added = tool.applied(box(), drag, true)
  placed = added.walls.map(wall => wall.from) + added.openings + added.weights
  expect placed.map(at => at.column) == [4, -4]
  expect Tool.erase.applied(added, drag, true) == box()
  expect Tool.erase.applied(added, stroke([(0, 2)]), true) == added
}

data Scribble { tool: Tool, is_mirrored: Bool, points: [(i8, i8); 4] }

test "no scribbling, on the board or off it, spoils the design" (scribbles: [Scribble; 5]) {
  var drawn = box()
  for scribble in scribbles {
    path = stroke(scribble.points.map(((x, y)) => (F32(x) / 16, F32(y) / 24 + 3)))
    drawn = scribble.tool.applied(drawn, path, scribble.is_mirrored)
    expect is_hull(drawn.outline)
    expect drawn.weights.all(weight => drawn.hull().contains(weight.at()))
    expect Order.yacht.mass_of(drawn).inertia > 0
    expect Set.of(drawn.openings).size == drawn.openings.size
  }
}

test "a newly drawn hull has none of the old one's walls" {
  drawn = Tool.outline.applied(Order.yacht.first_design(), stroke([(0, 0), (4, 0), (4, 4)]), true)
  expect drawn.hull().area() == 32 and drawn.walls.is_empty()
}

test "dragging a corner on one side leaves the openings on the other side alone" {
  cut = Tool.opening.applied(Order.coaler.first_design(), stroke([(4.5, 1), (3.5, 0)]), false)
  wider = Tool.reshape.applied(cut, stroke([(-4.5, 2.5), (-5, 2.5)]), false)
  expect cut.openings.size > 6 and wider.openings == cut.openings
}

test "with the mirror, an opening beside the center line has a twin" {
  expect Tool.opening.applied(box(), stroke([(0.3, 4)]), true).openings == [peg(1, 8), peg(-1, 8)]
}
