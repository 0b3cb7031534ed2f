import ./body { Body }
import ./surface

test "left alone, the river lies level and still, and the bed bears its weight" {
  set_time_limit(12m)
  var water = Water(), ground = surface.ground(), touches = List<Touch>()
  var load: F32 = 0
  for step in 0..120 {
    water.find_neighbors()
    ground.find_close(Body {}, water.specks)
    for _ in 0..4 {
      touches.clear()
      ground.add_touches(Body {}, water.specks, edit touches)
      water.flow(edit touches, 1.0 / 240)
    }

    if step >= 60 { load -= touches.sum(touch => touch.force.y) / 60 }
  }

  weight = F32(speck_count) * area * land.gravity
  expect (load / weight - 1).abs() < 0.02
  expect water.specks.all(speck => land.distance(speck.at) > 0 and speck.at.y < 0.15)
  expect water.specks.count(speck => speck.at.y > -0.25) > 100
  expect water.specks.sum(speck => speck.velocity.length()) / F32(speck_count) < 0.2
}
