import shading { vec2 }
import ./compass
import ./controls { Stroke }
import ./grid

// A place in the scene or well beyond it, as a window of an odd shape may show.
data Spot { x: u8, y: u8 }

fn Spot.place(self) -> shading.Vec2 { vec2(F32(@x) * 6 - 400, F32(@y) * 4 - 200) }

type Move = set(Controls) | drag(from: Spot, to: Spot) | guess | next_night | replay
type Moves = List<Move> where it.size <= 20

test "whatever a person does, each crystal has its barb" (moves: Moves) {
  set_time_limit(5m)
  var world = World(1), settings = Controls {}
  for move in moves {
    match move {
      :set(chosen) => settings = chosen
      :drag(from, to) => {
        stroke = Stroke { from: from.place(), to: to.place() }
        world.obey(:drag(stroke), edit settings)
        world.obey(:finish(stroke), edit settings)
      }
      :guess => world.obey(:guess, edit settings)
      :next_night => world.obey(:next_night, edit settings)
      :replay => world.obey(:replay, edit settings)
    }

    world.run_frame(6, edit settings)
    shown = if settings.mode == :grow {
      world.studio.scene
    } else {
      game.secret_round(world.game).night.scene
    }

    expect shown.plumage.barbs.size == shown.crystal_count()
  }
}

test "starting over takes away what was built" {
  var world = World(1), settings = Controls { tool: :build(:hut) }
  stroke = Stroke { from: vec2(250, 300), to: vec2(250, 300) }
  world.obey(:drag(stroke), edit settings)
  world.obey(:finish(stroke), edit settings)
  expect world.studio.scene.pieces.size == 5
  world.obey(:start_over, edit settings)
  expect world.studio.scene.pieces.size == 4 and settings.tool == :wind
}

fn World.drag_toward(edit self, wind: grid.Bearing, edit settings: Controls) {
  stroke = Stroke { from: camera.pivot, to: camera.pivot + compass.upwind(wind) * 100 }
  @obey(:drag(stroke), edit settings)
  @obey(:finish(stroke), edit settings)
}

test "a guess that's dragged below the horizon is level, and a lower drag makes no second guess" {
  // This night has a wind from the west, 10 degrees above the horizon.
  var world = World { studio: Studio(1), game: game.morning_of(1, 47) }
  var settings = Controls { mode: :guess }
  world.drag_toward(270 - 40, edit settings)
  expect compass.describe(settings.guess) == "west, level"
  world.obey(:guess, edit settings)

  world.drag_toward(270 - 60, edit settings)
  world.obey(:guess, edit settings)
  report = world.game.report()
  expect settings.guess == 270 and report.phase == :guessing
  expect report.verdicts.map(one => (one.layer.wind, one.error(), one.points())) == [(280, 10, 80)]
}
