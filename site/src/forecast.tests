import ./puzzle { winds_of }

fn on_the_ring(tilt: Int) -> Vec2 { camera.pivot + compass.upwind(compass.from_tilt(tilt)) * 138 }

test "winds are added last and well apart, up to four, and the chosen one is removed, down to two" {
  var forecast = Forecast {}
  for _ in 0..3 { forecast.add() }
  expect forecast == Forecast { winds: winds_of([(-60, 8), (45, 8), (0, 8), (90, 8)]), chosen: 3 }

  forecast.remove()
  expect forecast.chosen == 2
  forecast.chosen = 0
  for _ in 0..2 { forecast.remove() }
  expect forecast.winds == winds_of([(45, 8), (0, 8)])
}

test "a place is on the nearest arrow, if it's close to that and to the ring" {
  forecast = Forecast {}
  expect [50, -60, -50].map(tilt => forecast.arrow_at(on_the_ring(tilt)))
    == [some(1), some(0), none]
  expect forecast.arrow_at(camera.pivot + compass.upwind(300) * 50) is none

  piled = Forecast { winds: winds_of([(20, 8), (20, 8), (26, 8)]), chosen: 1 }
  expect [20, 25].map(tilt => piled.arrow_at(on_the_ring(tilt))) == [some(1), some(2)]
}

test "an arrow can be pressed from 95 to 155 cells out, and up to 7 degrees to either side" {
  forecast = Forecast { winds: winds_of([(0, 8), (90, 8)]) }
  outward =
    [F32(95), 95.1, 154.9, 155].map(out => forecast.arrow_at(camera.pivot - shading.vec2(0, out)))
  expect outward == [none, some(0), some(0), none]
  expect [-8, -7, 7, 8].map(tilt => forecast.arrow_at(on_the_ring(tilt)))
    == [none, some(0), some(0), none]
}
