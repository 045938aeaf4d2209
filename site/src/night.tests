import shading { Vec2, vec2 }
import ./beam { Beam }
import ./camera
import ./compass
import ./pieces { Piece }

fn whole_night(take built: List<Piece>, take spells: List<Spell>) -> Night {
  var night = Night(Scene(built, 1), spells)
  while not night.is_over() { night.tick() }
  night
}

test "a gust that leaves only a dusting gets no layer" {
  spells = [
    Spell { wind: 270, ticks: 200 },
    Spell { wind: 0, ticks: 20 },
    Spell { wind: 70, ticks: 200 },
  ]
  night = whole_night(pieces.weather_station(), spells)
  expect night.layers.map(layer => layer.wind) == [270, 70] and night.unasked_count() == 1
  expect night.layers[0].from == 0 and night.layers[0].to < night.layers[1].from
  expect night.layers[1].to == night.scene.crystal_count()
}

test "ice that's all down on the slopes gets no layer" {
  night = whole_night([], [Spell { wind: 300, ticks: 200 }])
  expect night.scene.crystal_count() > 1000 and night.layers.is_empty()
}

test "a window of any shape shows all of the middle" {
  seen = camera.view_for(each(F32(0.2), 0.46, 1, 1.6, 2.4, 6))
  for cell in grid.cells_around(camera.pivot, vec2(999, 999), is_in_the_middle) {
    within = (cell.center() - seen.top_left) / seen.size
    expect 0 < within.x < 1 and 0 < within.y < 0.7
  }
}

// The fog is watched from outside, and neither the spells nor the crystals' labels are read.
test "while a layer froze, the fog was really moving the way that its answer says" {
  first = each(-90, -70, -50, -30)
  winds = [first, first + 120, first + 60].map(compass.from_tilt)
  block = Piece { beams: [Beam(vec2(360, 170), vec2(360, 290), 120, :wood)] }
  var night = Night(Scene([block], first), winds.map(wind => Spell { wind, ticks: 250 }))

  // For each tick, the number of crystals before it and the way that the fog was going.
  var drifts = List<(Int, Vec2)>()
  while not night.is_over() {
    fog = night.scene.storm.aloft
    drift = vec2(F32(fog.sum(one => one.velocity.x)), F32(fog.sum(one => one.velocity.y)))
    drifts.push((night.scene.crystal_count(), drift))
    night.tick()
  }

  expect night.layers.size == 3
  for layer in night.layers {
    var total = Vec2.zero()
    for (count, drift) in drifts {
      if layer.from < count < layer.to { total += drift }
    }

    expect compass.degrees_between(compass.bearing_of(-total), layer.wind) <= 2
  }
}
