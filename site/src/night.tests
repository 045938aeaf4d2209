import shading { vec2 }
import ./camera
import ./pieces { Piece }

fn whole_night(take built: List<Piece>, take spells: List<Spell>) -> Night {
  var night = Night(Scene(built, 1), spells)
  while not night.is_over() { night.tick() }
  night
}

test "a gust that leaves only a dusting gets no layer" {
  spells = [
    Spell { wind: 270, ticks: 200 },
    Spell { wind: 0, ticks: 20 },
    Spell { wind: 70, ticks: 200 },
  ]
  night = whole_night(pieces.weather_station(), spells)
  expect night.layers.map(layer => layer.wind) == [270, 70] and night.faint_count() == 1
  expect night.layers[0].from == 0 and night.layers[0].to < night.layers[1].from
  expect night.layers[1].to == night.scene.crystal_count()
}

test "ice that's all down on the slopes gets no layer" {
  night = whole_night([], [Spell { wind: 300, ticks: 200 }])
  expect night.scene.crystal_count() > 1000 and night.layers.is_empty()
}

test "a window of any shape shows all that's in plain view" {
  seen = camera.view_for(each(F32(0.2), 0.46, 1, 1.6, 2.4, 6))
  for cell in grid.cells_around(camera.pivot, vec2(999, 999), is_in_plain_view) {
    within = (cell.center() - seen.top_left) / seen.size
    expect 0 < within.x < 1 and 0 < within.y < 0.7
  }
}
