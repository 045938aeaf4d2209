import shading { vec2 }
import ./controls { Stroke, Tool }
import ./forecast { Forecast }
import ./grid
import ./pieces
import ./puzzle { on_the_station }
import ./sketch
import ./weather { Weather }
import ./compass

// A place in the scene or well beyond it, as a window of an odd shape may show.
data Spot { x: u8, y: u8 }

fn Spot.place(self) -> shading.Vec2 { vec2(F32(@x) * 6 - 400, F32(@y) * 4 - 200) }

type Move = set(Controls) | drag(from: Spot, to: Spot) | guess | next_night | replay | try_night
type Moves = List<Move> where it.size <= 20

test "whatever a person does, each crystal has its barb" (moves: Moves) {
  set_time_limit(5m)
  var world = World(1), settings = Controls {}
  for move in moves {
    match move {
      :set(chosen) => settings = chosen
      :drag(from, to) => {
        stroke = Stroke { from: from.place(), to: to.place() }
        world.follow(:press(stroke.from), edit settings)
        world.follow(:drag(stroke), edit settings)
        world.follow(:finish(stroke), edit settings)
      }
      :guess => world.obey(:guess, edit settings)
      :next_night => world.obey(:next_night, edit settings)
      :replay => world.obey(:replay, edit settings)
      :try_night => world.begin_trial(edit settings)
    }

    world.run_frame(6, edit settings)
    shown = if settings.mode == :grow {
      world.studio.scene
    } else {
      game.secret_round(world.game_shown()).night.scene
    }

    expect shown.plumage.barbs.size == shown.crystal_count()
  }
}

test "starting over takes away what was built" {
  var world = World(1), settings = Controls { tool: :build(:hut) }
  stroke = Stroke { from: vec2(250, 300), to: vec2(250, 300) }
  world.follow(:drag(stroke), edit settings)
  world.follow(:finish(stroke), edit settings)
  expect world.studio.scene.pieces.size == 5
  world.obey(:start_over, edit settings)
  expect world.studio.scene.pieces.size == 4 and settings.tool == :wind
}

fn World.drag_toward(edit self, wind: grid.Bearing, edit settings: Controls) {
  stroke = Stroke { from: camera.pivot, to: camera.pivot + compass.upwind(wind) * 100 }
  @follow(:drag(stroke), edit settings)
  @follow(:finish(stroke), edit settings)
}

test "a guess that's dragged below the horizon is level, and a lower drag makes no second guess" {
  // This night has a wind from the west, 10 degrees above the horizon.
  var world = World { studio: Studio(1), game: game.morning_of(1, 47) }
  var settings = Controls { mode: :guess }
  world.drag_toward(270 - 40, edit settings)
  expect compass.describe(settings.guess) == "west, level"
  world.obey(:guess, edit settings)

  world.drag_toward(270 - 60, edit settings)
  world.obey(:guess, edit settings)
  report = world.game.report()
  expect settings.guess == 270 and report.phase == :guessing
  expect report.verdicts.map(one => (one.layer.wind, one.error(), one.points())) == [(280, 10, 80)]
}

fn World.visit_link(edit self, puzzle: Puzzle, edit settings: Controls) {
  @obey(:open_link(link.page, link.fragment_of(puzzle)), edit settings)
}

fn World.wait_for_morning(edit self, edit settings: Controls, ticks: Int = 1) {
  while settings.mode == :guess and @game_shown().phase() == :growing {
    @run_frame(ticks, edit settings)
  }
}

fn World.guess(edit self, wind: grid.Bearing, edit settings: Controls) {
  settings.aim(wind)
  @obey(:guess, edit settings)
}

test "a friend's points are shown alone, and the usual game waits as it was" {
  var world = World(1), settings = Controls { mode: :guess }
  world.wait_for_morning(edit settings)
  world.guess(game.secret_round(world.game).night.layers[0].wind, edit settings)
  usual = world.game_shown().report()
  expect usual.score == 100

  world.visit_link(link.opening(), edit settings)
  world.wait_for_morning(edit settings)
  for wind in [45, 310] { world.guess(wind, edit settings) }
  world.obey(:next_night, edit settings)
  friends = world.game_shown().report()
  expect (friends.phase, friends.score, friends.possible_score) == (:solved, 180, 200)

  world.obey(:open_link(link.page, ""), edit settings)
  expect world.game_shown().report() == usual and not world.is_link_damaged
}

test "a hand-made night with too little to ask about is refused before its morning shows" {
  var world = World(1), settings = Controls {}
  world.visit_link(on_the_station([(-60, each(1, 8)), (45, 1)]), edit settings)
  while world.is_friends_night() {
    expect settings.mode == :guess and world.game_shown().phase() == :growing
    world.run_frame(1, edit settings)
  }

  expect world.is_link_damaged and settings.mode == :grow and settings.is_automatic
}

test "a friend's summit can be built on once its night is solved, and not before" {
  var world = World(1), settings = Controls { hour: :thaw }
  hut = sketch.Sketch(:hut, [vec2(330, 380), vec2(330, 380)])
  sent = Puzzle { ..link.opening(), sketches: sketch.weather_station()[1..] + [hut] }
  world.visit_link(sent, edit settings)
  world.wait_for_morning(edit settings)
  for wind in [45, 300] {
    world.obey(:build_on_summit, edit settings)
    expect world.studio.sketches == sketch.weather_station() and settings.mode == :guess
    world.guess(wind, edit settings)
  }

  world.obey(:build_on_summit, edit settings)
  expect world.studio.scene.pieces == world.game_shown().sculpture()
  expect world.studio.sketches == sent.sketches and world.studio.scene.crystal_count() == 0
  expect settings == Controls { is_automatic: false, guess: 300 }
}

test "a link keeps the pieces that can't be seen" {
  var world = World(1), settings = Controls {}
  unseen = [
    sketch.Sketch(:wire, [vec2(300, 450), vec2(400, 450)]),
    sketch.Sketch(:hut, [vec2(690, 300), vec2(690, 300)]),
  ]
  sent = Puzzle { ..link.opening(), sketches: sketch.weather_station() + unseen }
  world.visit_link(sent, edit settings)
  world.wait_for_morning(edit settings)
  for wind in [45, 300] { world.guess(wind, edit settings) }
  world.obey(:build_on_summit, edit settings)
  expect world.game_shown().sculpture().size == 6 and world.studio.sketches == sent.sketches
}

test "a piece that's half drawn when a night is set is never built" {
  var world = World(1), settings = Controls { tool: :build(:hut) }
  stroke = Stroke { from: vec2(250, 300), to: vec2(250, 300) }
  world.follow(:drag(stroke), edit settings)
  for order in [Order.set_night, :back] {
    world.obey(order, edit settings)
    world.follow(:finish(stroke), edit settings)
  }

  expect world.studio.sketches.size == 4 and settings == Controls { tool: :build(:hut) }
}

test "a piece that's half drawn when Guess is chosen is still put up, or dropped" {
  is_canceled = each(false, true)
  var world = World(1), settings = Controls { tool: :build(:hut) }
  stroke = Stroke { from: vec2(250, 300), to: vec2(250, 300) }
  world.follow(:drag(stroke), edit settings)
  settings.mode = :guess
  world.follow(if is_canceled { :cancel } else { :finish(stroke) }, edit settings)
  expect world.studio.drafted() is none
  expect world.studio.sketches.size == if is_canceled { 4 } else { 5 }
}

fn World.trace(edit self, tool: Tool, path: [shading.Vec2], edit settings: Controls) {
  settings.tool = tool
  @follow(:press(path[0]), edit settings)
  for to in path { @follow(:drag(Stroke { from: path[0], to }), edit settings) }
  @follow(:finish(Stroke { from: path[0], to: path[path.size - 1] }), edit settings)
}

fn World.begin_trial(edit self, edit settings: Controls) {
  @obey(:set_night, edit settings)
  @obey(:try_night(link.page), edit settings)
  @run_frame(1, edit settings)
}

// Returns the part of the trial's link that follows the #.
fn World.end_trial(edit self, edit settings: Controls, ticks: Int = 1) -> Text {
  while @planner.outcome() is :growing(_) { @run_frame(ticks, edit settings) }
  address = @planner.outcome().link() else panic("there's no link")
  address.cut('#').1 else panic("it has no fragment")
}

test "changing a wind or a piece withdraws a trial for good, and nothing else does" {
  set_time_limit(3m)
  (change, is_over) =
    (each("nothing", "length", "direction", "add", "hut", "remove"), each(false, true))
  var world = World(1), settings = Controls {}
  world.begin_trial(edit settings)
  if is_over { _ = world.end_trial(edit settings) }

  before = copy settings.forecast
  match change {
    "length" => settings.forecast.set_length(9)
    "direction" => world.trace(:wind, [vec2(360, 200)], edit settings)
    "add" => settings.forecast.add()
    else => {
      settings.forecast.chosen = 1
      world.obey(:back, edit settings)
      world.trace(:chip, [vec2(360, 190)], edit settings)
      if change == "hut" { world.trace(:build(:hut), [vec2(270, 380)], edit settings) }
      if change != "nothing" { world.trace(:remove, [vec2(270, 380)], edit settings) }
    }
  }

  world.run_frame(1, edit settings)
  settings.forecast = before
  world.obey(:set_night, edit settings)
  world.run_frame(1, edit settings)
  expect (world.planner.trial is none) == (change != "nothing")
}

const loop_middle = vec2(300, 220)

// One guess has been made, and Grow has a closed loop of wire, a hut and some ice.
fn busy_world(edit settings: Controls) -> World {
  var world = World(1)
  settings.mode = :guess
  world.wait_for_morning(edit settings)
  world.guess(300, edit settings)
  settings.mode = :grow
  world.trace(:build(:wire), pieces.loop_around(loop_middle), edit settings)
  world.trace(:build(:hut), [vec2(400, 380)], edit settings)
  settings.weather = Weather { wind: 80, wetness: 20, coarseness: 5 }
  world.run_frame(200, edit settings)
  world
}

test "setting and trying a night change nothing in Grow or the game" {
  var settings = Controls {}
  var world = busy_world(edit settings)
  (before, settings_before) = (copy world, copy settings)
  world.obey(:set_night, edit settings)
  world.trace(settings.tool, [vec2(250, 300), vec2(250, 200)], edit settings)
  world.begin_trial(edit settings)
  _ = world.end_trial(edit settings)
  world.obey(:back, edit settings)
  (now, then) = (world.studio.scene, before.studio.scene)
  expect now.pieces == then.pieces and now.storm.summit.crystals == then.storm.summit.crystals
  expect now.storm.aloft == then.storm.aloft and now.storm.tally() == then.storm.tally()
  expect world.game.report() == before.game.report() and world.game.report().verdicts.size == 1
  expect settings.forecast != Forecast {}
  expect settings == Controls { ..settings_before, forecast: settings.forecast }
}

test "a friend gets the trial's ice, at any frame rate and whatever they played before" {
  set_time_limit(3m)
  var settings = Controls {}
  var world = busy_world(edit settings)
  world.begin_trial(edit settings)
  fragment = world.end_trial(edit settings, ticks: 2)
  tried = world.planner.morning() else panic("it isn't morning")

  var theirs = Controls {}
  var friend = if each(false, true) { busy_world(edit theirs) } else { World(2) }
  friend.obey(:open_link(link.page, fragment), edit theirs)
  friend.wait_for_morning(edit theirs, ticks: each(0, 6))
  played = game.secret_round(friend.game_shown()).night
  expect played.scene.storm.summit.crystals == tried.scene.storm.summit.crystals
  expect played.layers == tried.layers
    and friend.game_shown().barbs_shown() == tried.scene.plumage.barbs
  expect friend.game_shown().sculpture() == world.studio.scene.pieces

  distances =
    tried.scene.storm.summit.crystals.map(one => (one.cell.center() - loop_middle).length())
  expect distances.count(away => away < 29) == 0 and distances.count(away => away < 40) > 300

  // They build on it, take the hut away, and set a night on what's left.
  for wind in [300, 45] { friend.guess(wind, edit theirs) }
  friend.obey(:build_on_summit, edit theirs)
  friend.trace(:remove, [vec2(385, 370)], edit theirs)
  expect friend.studio.scene.pieces == world.studio.scene.pieces[..5]
  friend.begin_trial(edit theirs)
  expect link.open(link.page, friend.end_trial(edit theirs)) is :night(again)
    and again.sketches == world.studio.sketches[..5]
}

test "a tool or a mode that's chosen in the middle of a drag gives no puff" {
  var world = World(1), settings = each(Controls {}, Controls { tool: :puff, mode: :guess })
  before = world.studio.scene.storm.tally()
  stroke = Stroke { from: vec2(450, 160), to: vec2(450, 160) }
  world.follow(:press(stroke.from), edit settings)
  (settings.tool, settings.mode) = (:puff, :grow)
  for gesture in [Gesture.drag(stroke), :finish(stroke)] { world.follow(gesture, edit settings) }
  expect world.studio.scene.storm.tally() == before and settings.is_automatic
}

test "puffs change neither a trial's link and ice nor the usual night's" {
  set_time_limit(3m)
  var plain = World(1), puffed = World(1), settings = Controls {}, theirs = Controls {}
  for _ in 0..3 { puffed.trace(:puff, [vec2(330, 200)], edit theirs) }
  expect puffed.studio.scene.storm.released == plain.studio.scene.storm.released + 300

  plain.begin_trial(edit settings)
  puffed.begin_trial(edit theirs)
  expect puffed.end_trial(edit theirs) == plain.end_trial(edit settings)
  expect puffed.planner.morning()?.scene.storm.summit == plain.planner.morning()?.scene.storm.summit

  (settings.mode, theirs.mode) = (:guess, :guess)
  plain.wait_for_morning(edit settings)
  puffed.wait_for_morning(edit theirs)
  expect puffed.game_shown().barbs_shown() == plain.game_shown().barbs_shown()
}
