import shading { random, vec2 }

test "the search finds the same pairs as trying them all, even high in the air" (
  seed: u16,
  height: u8,
) {
  specks = List.filled_by(40, k => {
    offset = vec2(random(Int(seed) + 2 * k), random(Int(seed) + 2 * k + 1)) * 2
    Speck { at: offset + vec2(5, F32(height) / 8 - 6) }
  })

  var nearby = Neighbors {}, found = List<(Int, Int)>(), expected = List<(Int, Int)>()
  nearby.find(specks)
  for group in nearby.groups {
    for other in nearby.others[group.first..group.end] {
      found.push((min(group.speck, other), max(group.speck, other)))
    }
  }

  for a in 0..specks.size {
    for b in a + 1..specks.size {
      if (specks[a].at - specks[b].at).length_squared() < reach * reach { expected.push((a, b)) }
    }
  }

  expect found.sorted() == expected
}
