import ./puzzle { winds_of }

fn on_the_ring(tilt: Int) -> Vec2 { camera.pivot + compass.upwind(compass.from_tilt(tilt)) * 138 }

test "winds are added last and well apart, up to four, and the chosen one is removed, down to two" {
  var forecast = Forecast {}
  for _ in 0..3 { forecast.add() }
  expect forecast == Forecast { winds: winds_of([(-60, 8), (45, 8), (0, 8), (90, 8)]), chosen: 3 }

  forecast.remove()
  expect forecast.chosen == 2
  forecast.chosen = 0
  for _ in 0..2 { forecast.remove() }
  expect forecast.winds == winds_of([(45, 8), (0, 8)])
}

test "a press on an arrow chooses its wind, and one elsewhere moves the chosen wind" {
  var forecast = Forecast {}
  forecast.press(on_the_ring(50))
  expect forecast == Forecast { chosen: 1 }
  forecast.press(on_the_ring(-50))
  expect forecast == Forecast { winds: winds_of([(-60, 8), (-50, 8)]), chosen: 1 }
  forecast.press(camera.pivot + compass.upwind(300) * 50)
  expect forecast == Forecast { winds: winds_of([(-60, 8), (-60, 8)]), chosen: 1 }
}
