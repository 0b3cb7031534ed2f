import shading { vec2 }

fn on_bank(height: F32) -> Speck { Speck { at: land.bank_at(height) - vec2(0.1, 0) } }

test "the run-up is the top of the river's own water, and not of a splash or a drop above it" {
  var specks = List.filled_by(9, k => on_bank(F32(k) / 4))
  specks.extend([on_bank(4), on_bank(4.1), Speck { ..on_bank(2.2), density: 0.5 }])
  expect (run_up(specks) - 2).abs() < 0.001
}
