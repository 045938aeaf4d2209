import shading { Vec2, vec2 }
import ./beam { Beam }
import ./compass
import ./grid { Bearing }

const middle = vec2(360, 200)

// An upright board that hangs in the air.
fn board(at: Vec2, height: F32, thickness: F32) -> Piece {
  Piece { beams: [Beam(at - vec2(0, height / 2), at + vec2(0, height / 2), thickness, :wood)] }
}

fn after(ticks: Int, conditions: Weather, take built: List<Piece>) -> Scene {
  var scene = Scene(built, 1)
  for _ in 0..ticks { scene.tick(conditions) }
  scene
}

// Where the crystals near a point are, as measured from it.
fn Scene.ice_near(self, at: Vec2, reach: F32) -> List<Vec2> {
  @storm.summit.crystals
    .map(crystal => crystal.cell.center() - at)
    .filter(offset => offset.length() < reach)
}

test "a feather points into the wind" {
  wind: Bearing = each(270, 300, 45, 100)
  scene = after(500, Weather { wind, wetness: 100, coarseness: 100 }, [board(middle, 4, 4)])
  ice = scene.ice_near(middle, 80)
  lean = vec2(ice.sum(offset => offset.x), ice.sum(offset => offset.y)).normalize_or_zero()
  expect ice.size > 100 and lean.dot(compass.upwind(wind)) > 0.95
}

test "a post steals the droplets of the one behind it" {
  behind = middle + vec2(30, 0)
  conditions = Weather { wind: 270, wetness: 100, coarseness: 100 }
  alone = after(400, conditions, [board(behind, 10, 2)])
  sheltered = after(400, conditions, [board(middle, 30, 2), board(behind, 10, 2)])
  expect alone.ice_near(behind, 25).size > 80
  expect sheltered.ice_near(behind, 25).size == 0
}

test "fine droplets slip around a broad board, but not around a wire" {
  (fine, heavy) = (Weather { wind: 270, coarseness: 0 }, Weather { wind: 270, coarseness: 100 })
  wire = middle - vec2(0, 120)
  built = [board(middle, 72, 24), board(wire, 2, 2)]
  (in_fine, in_heavy) = (after(500, fine, built), after(500, heavy, built))
  face = middle - vec2(12, 0)
  expect in_fine.ice_near(face, 24).size * 4 < in_heavy.ice_near(face, 24).size
  expect in_fine.ice_near(wire, 40).size * 2 > in_heavy.ice_near(wire, 40).size > 10
}

test "twice the wetness brings twice the droplets, and dry air brings none" {
  released = [0, 40, 80].map(wetness => after(100, Weather { wetness }, []).storm.released)
  expect released[0] == 0 and released[1] > 500
  expect (released[2] - 2 * released[1]).abs() < 40
}

test "fine fog that the mountain turns back doesn't build a wall up the edge of the scene" {
  scene = after(1500, Weather { wind: 295, wetness: 80, coarseness: 0 }, pieces.weather_station())
  expect scene.storm.summit.crystals.count(crystal => crystal.cell.x < 20 and crystal.cell.y < 400)
    == 0
}
