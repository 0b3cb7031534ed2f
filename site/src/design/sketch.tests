import ./samples { box, stroke }

fn is_box(outline: List<Peg>?) -> Bool {
  drawn = design.Design { outline: outline else return false }
  drawn.hull().area() == 32 and box().outline.all(corner => drawn.outline.has(corner))
}

test "a shaky U is straightened, given a deck and set on the cradle" {
  shaky = stroke([(-3, 6), (-3.1, 4), (-3, 2), (1, 2.15), (5, 2), (5, 6)])
  expect outline_from(shaky, false) == [peg(-8, 8), peg(-8, 0), peg(8, 0), peg(8, 8)]
}

test "a loop that runs on past its start is trimmed" {
  expect is_box(outline_from(stroke([(-4, 4), (-4, 0), (4, 0), (4, 4), (-5, 3.5)]), false))
}

test "with the mirror, either side makes the whole hull" {
  expect is_box(outline_from(stroke([(0, 0), (4, 0), (4, 4)]), true))
  expect is_box(outline_from(stroke([(0.3, 4), (-4, 4), (-4, 0), (0.4, 0)]), true))
}

test "with the mirror, a lopsided loop takes after its fuller side" {
  expect is_box(outline_from(stroke([(4, 2), (4, 4), (-2, 4), (-2, 0), (4, 0), (4, 1.8)]), true))
}

test "a dot or a line is no hull" {
  is_mirrored = each(true, false)
  expect outline_from(stroke([(1, 1)]), is_mirrored) is none
  expect outline_from(stroke([(-4, 1), (4, 1)]), is_mirrored) is none
}
