import shading { Vec2, vec2 }
import ./compass
import ./controls { Hour, Tool }
import ./ground
import ./night
import ./storm { Tally }
import ./summit

fn Studio.use(edit self, tool: Tool, path: [Vec2]) {
  var settings = Controls { tool }
  @trace_path(path, edit settings)
}

fn Studio.trace_path(edit self, path: [Vec2], edit settings: Controls) {
  @press(path[0], edit settings)
  for to in path { @drag(Stroke { from: path[0], to }, edit settings) }
  @finish(Stroke { from: path[0], to: path[path.size - 1] }, edit settings)
}

fn Studio.run(edit self, ticks: Int, wind: grid.Bearing = 270) {
  for _ in 0..ticks { @scene.tick(Weather { wind, wetness: 100 }) }
}

test "no ice forms inside a loop of wire, whichever way the wind blows" {
  var studio = Studio(1)
  middle = vec2(150, 150)

  // Fog that was caught inside the loop would freeze there, so it's left to clear first.
  while not studio.scene.storm.aloft.is_empty() { studio.scene.tick(Weather { wetness: 0 }) }
  studio.use(:build(:wire), pieces.loop_around(middle))
  for wind in [270, 0, 90, 200] { studio.run(200, wind) }
  distances =
    studio.scene.storm.summit.crystals.map(crystal => (crystal.cell.center() - middle).length())
  expect distances.count(distance => distance < 29) == 0
  expect distances.count(distance => distance < 40) > 300
}

// Floods the open air from a cell, to see whether there's a way to get this far from it.
fn Studio.has_way_out(self, from: Cell, reach: Int) -> Bool {
  var seen = Set<Cell>(), next: List<Cell> = [from]
  while next.pop() is some(cell) {
    if seen.has(cell) or @scene.storm.summit.is_solid(cell) { continue }
    if max((cell.x - from.x).abs(), (cell.y - from.y).abs()) >= reach { return true }
    seen.add(cell)
    for (x, y) in [(1, 0), (-1, 0), (0, 1), (0, -1)] {
      next.push(Cell { x: cell.x + x, y: cell.y + y })
    }
  }

  false
}

// A quick hand makes a few long sides with sharp corners, and a slow one many short ones.
type Sides = Int where 3 <= it <= 150
type Radius = Int where 15 <= it <= 60

fn expect_loop_to_seal(sides: Sides, radius: Radius, turn: u8) {
  var studio = Studio { scene: Scene([], 1), seed: 1 }
  middle = Cell { x: 150, y: 150 }
  path = List.filled_by(sides + 1, k => {
    angle = F32(turn) + (F32(k % sides * 360) / F32(sides)).to_radians()
    middle.center() + shading.direction(angle) * F32(radius)
  })

  expect studio.has_way_out(middle, 70)
  studio.use(:build(:wire), path)
  expect not studio.has_way_out(middle, 70) and not studio.scene.storm.summit.is_solid(middle)
}

// The proofs say that nothing gets into a place that's sealed, and this that a loop is one.
test "a wire that's drawn back to its start has no gap" (sides: Sides, radius: Radius, turn: u8) {
  expect_loop_to_seal(sides, radius, turn)
}

test "a loop is closed even if its last stretch is short" { expect_loop_to_seal(21, 15, 0) }

test "a press that hardly moves still makes a wire of the usual length" {
  var studio = Studio { scene: Scene([], 1), seed: 1 }
  studio.use(:build(:wire), [vec2(100, 100), vec2(102, 101)])
  expect studio.scene.pieces[0].beams.map(part => part.to) == [vec2(124, 100)]
}

test "removing a piece leaves the rock and the pieces that it crossed" {
  var studio = Studio(1)
  before = copy studio.scene.storm.summit.cells
  studio.use(:build(:wire), [vec2(400, 250), vec2(310, 450)])
  expect studio.scene.storm.summit.at(Cell { x: 399, y: 251 }) == :built
  studio.use(:remove, [vec2(400, 250)])
  for index, matter in studio.scene.storm.summit.cells {
    expect matter == before[index] or before[index] == :ice
  }
}

test "a click that slips a pixel removes a wire, and not the mast behind it" {
  var studio = Studio(1)
  studio.use(:build(:wire), [vec2(330, 200), vec2(390, 200)])
  studio.use(:remove, [vec2(360, 200), vec2(360.4, 200)])
  expect studio.scene.pieces == pieces.weather_station()
}

// A hand on a mouse, or a finger on glass, strays by a few cells while it's down.
type Stray = Int where -6 <= it <= 6
type Strays = List<(Stray, Stray)> where it.size <= 8
type Pile = List<pieces.Kind> where 1 <= it.size <= 4

test "each click with Remove takes just the newest piece of a pile" (pile: Pile, strays: Strays) {
  var studio = Studio { scene: Scene([], 1), seed: 1 }

  // Any piece that's built with a click here passes through this point.
  spot = ground.under(300) - vec2(0, 24)
  for kind in pile { studio.use(:build(kind), [spot]) }
  built = copy studio.scene.pieces

  for left in reverse 0..pile.size {
    studio.use(:remove, [spot] + strays.map(((x, y)) => spot + vec2(F32(x), F32(y))))
    expect studio.scene.pieces == built[..left]
  }
}

test "a sweep with Remove takes each piece along its way" {
  var studio = Studio { scene: Scene([], 1), seed: 1 }
  for x in 100..200 by 20 {
    studio.use(:build(:wire), [vec2(F32(x), 100), vec2(F32(x), 140)])
  }

  studio.use(:remove, List.filled_by(40, k => vec2(80 + F32(k * 3), 120)))
  expect studio.scene.pieces.is_empty()
}

test "chipped ice falls, and the mast stays" {
  var studio = Studio(1)
  studio.run(400)
  studio.use(:chip, [vec2(360, 190)])
  expect studio.scene.storm.shed == studio.scene.plumage.falling.size > 20
  expect studio.scene.storm.summit.at(Cell { x: 360, y: 190 }) == :built
  expect studio.scene.plumage.barbs.size == studio.scene.storm.summit.crystals.size
  studio.run(200)
  expect studio.scene.plumage.falling.is_empty()
}

test "a piece has to reach 10 cells above the window's bottom edge, and out of the rock" {
  // The first wire is in rows 199 and 200. The rock by the mast's foot begins at about row 384.
  (from, to, window_bottom, is_built) = each(
    (vec2(100, 200), vec2(150, 200), 209, true),
    (vec2(100, 200), vec2(150, 200), 208, false),
    (vec2(360, 440), vec2(360, 378), 475, true),
    (vec2(360, 440), vec2(360, 390), 475, false),
    // This is out of the rock only where it's too low, and high enough only in the rock.
    (vec2(500, 430), vec2(680, 480), 450, false),
  )
  before = Controls { tool: :build(:wire), hour: :thaw }
  var studio = Studio.bare([], 1), settings = copy before
  stroke = Stroke { from, to, window_bottom }
  studio.drag(stroke, edit settings)
  studio.finish(stroke, edit settings)
  expect (studio.scene.pieces.size == 1) == is_built and (settings != before) == is_built
  expect studio.drafted() is none
}

test "a drag that's canceled builds nothing" {
  var studio = Studio(1), settings = Controls { tool: :build(:mast) }
  stroke = Stroke { from: vec2(500, 200), to: vec2(500, 200) }
  studio.drag(stroke, edit settings)
  studio.cancel()
  studio.finish(stroke, edit settings)
  expect studio.scene.pieces.size == 4 and settings.is_automatic
}

test "left alone, the wind blows from both sides, the sun rises, and a thaw clears the summit" {
  set_time_limit(3m)
  var studio = Studio(1), settings = Controls { weather: Weather { wetness: 100 } }
  var hours: List<Hour> = [:night], tilts = Set<Int>()
  while hours.size < 4 {
    studio.tick(edit settings)
    tilts.add(compass.tilt(settings.weather.wind))
    if settings.hour != hours.last() { hours.push(settings.hour) }
    expect studio.ticks < 9000
  }

  expect hours == [:night, :sunrise, :thaw, :night]
  expect tilts.has(-30) and tilts.has(30)
  expect studio.scene.plumage.barbs.is_empty() and studio.scene.storm.shed >= 21_000
}

test "a sunrise that a person asks for brings no fog, and keeps their ice" {
  var studio = Studio(1), settings = Controls {}
  released = studio.scene.storm.released
  settings.choose_hour(:sunrise)
  for _ in 0..sunrise_ticks + 10 { studio.tick(edit settings) }
  expect settings.hour == :sunrise
  expect studio.scene.storm.released == released and studio.scene.storm.shed == 0
}

test "three minutes of one wind doesn't shut the fog out" {
  set_time_limit(5m)
  var studio = Studio(1), settings = Controls { weather: Weather { wetness: 100 } }
  settings.steer(60)
  for _ in 0..10_800 { studio.tick(edit settings) }
  expect studio.scene.storm.shed > 5000 and studio.scene.storm.aloft.size > 1000
}

test "a mast that's asked for beyond the scene is built inside it" {
  var studio = Studio(1)
  studio.use(:build(:mast), [vec2(-100, 200)])
  expect studio.scene.storm.summit.at(Cell { x: 30, y: 210 }) == :built
}

test "any piece ends Automatic and brings the night back, but leaves an hour that was chosen" {
  before = Controls {
    tool: :build(each(pieces.Kind.all)),
    hour: each(Hour.all),
    is_automatic: each(true, false),
  }

  var studio = Studio { scene: Scene([], 1), seed: 1 }, settings = copy before
  studio.trace_path([vec2(250, 300)], edit settings)
  hour = if before.is_automatic { Hour.night } else { before.hour }
  expect settings == Controls { ..before, hour, is_automatic: false }
}

test "Chip and Remove leave Automatic and the hour as they were" {
  before = Controls { tool: each(Tool.chip, Tool.remove), hour: :sunrise }
  var studio = Studio(1), settings = copy before
  studio.trace_path([vec2(360, 190)], edit settings)
  expect studio.scene.storm.shed > 0 or studio.scene.pieces.size == 3
  expect settings == before
}

// Ice on the far slopes may snap at the edge of the scene, but only a thaw takes this.
fn Studio.ice_in_the_middle(self) -> List<summit.Crystal> {
  @scene.storm.summit.crystals.filter(crystal => night.is_in_the_middle(crystal.cell))
}

test "a hut that's put up in an automatic thaw stops the melting" {
  var studio = Studio(1), settings = Controls { tool: :build(:hut), hour: :thaw }
  unmelted = studio.ice_in_the_middle()
  for _ in 0..10 { studio.tick(edit settings) }
  expect studio.ice_in_the_middle().size < unmelted.size

  studio.trace_path([vec2(250, 300)], edit settings)
  left = studio.ice_in_the_middle()
  for _ in 0..100 { studio.tick(edit settings) }
  expect left.size > 500 and studio.ice_in_the_middle().starts_with(left)
}

test "five minutes after a wire is drawn, it's still night and the wind hasn't moved" {
  set_time_limit(5m)
  var studio = Studio(1), settings = Controls { tool: :build(:wire) }
  studio.trace_path([vec2(200, 200), vec2(240, 160)], edit settings)
  ice = studio.ice_in_the_middle()
  for _ in 0..5 * 60 * 60 {
    studio.tick(edit settings)
    expect settings == Controls { tool: :build(:wire), is_automatic: false }
  }

  expect ice.size > 500 and studio.ice_in_the_middle().starts_with(ice)
}

test "the opening summit's sketches lay out the weather station" {
  expect Studio(1).sketches.map(one => one.piece()) == pieces.weather_station()
}

// The tool may change in the middle of a drag, by the keyboard or a second finger.
data Touch { tool: Tool, at: Cell, is_lifted: Bool }
type Touches = List<Touch> where it.size <= 12

test "whatever is drawn and removed, the sketches lay out the same pieces" (touches: Touches) {
  set_time_limit(3m)
  var studio = Studio.bare([], 1), pressed: Vec2? = none
  for touch in touches {
    var settings = Controls { tool: touch.tool }
    stroke = Stroke { from: pressed else touch.at.center(), to: touch.at.center() }
    if pressed is none { studio.press(stroke.from, edit settings) }
    studio.drag(stroke, edit settings)
    if touch.is_lifted { studio.finish(stroke, edit settings) }
    pressed = if touch.is_lifted { none } else { stroke.from }
    expect studio.sketches.map(one => one.piece()) == studio.scene.pieces
  }
}

test "removing an older piece removes its own sketch" {
  var studio = Studio(1)
  studio.use(:remove, [vec2(270, 322)])
  expect studio.sketches.map(one => one.kind) == [:fence, :mast, :hut]
}

// The opening summit after a thaw, with no fog aloft. The wind is west, level, and the air is dry.
fn thawed(edit settings: Controls) -> Studio {
  var studio = Studio(1)
  weather = Weather { wind: 270, wetness: 0, coarseness: 100 }
  settings = Controls { weather, hour: :thaw, is_automatic: false }
  while settings.hour == :thaw or not studio.scene.storm.aloft.is_empty() {
    studio.tick(edit settings)
    if studio.scene.crystal_count() > 0 { settings.hour = :thaw }
  }

  studio
}

fn Studio.wait(edit self, seconds: Int, edit settings: Controls) {
  for _ in 0..seconds * 60 { @tick(edit settings) }
}

// Puffs and waits, and returns how much that added to each count.
fn Studio.puff(edit self, at: Vec2, seconds: Int, edit settings: Controls) -> Tally {
  before = @scene.storm.tally()
  settings.tool = :puff
  @trace_path([at], edit settings)
  @wait(seconds, edit settings)
  after = @scene.storm.tally()
  Tally {
    released: after.released - before.released,
    aloft: after.aloft - before.aloft,
    frozen: after.frozen - before.frozen,
    departed: after.departed - before.departed,
  }
}

fn Studio.has_ice_only_in(self, low: (Int, Int), high: (Int, Int)) -> Bool {
  @scene.crystal_count() > 80
    and @scene.storm.summit.crystals.all(
      one => low.0 <= one.cell.x <= high.0 and low.1 <= one.cell.y <= high.1
    )
}

test "a puff upwind of the mast's top leaves a tuft there, and the other pieces bare" {
  var settings = Controls {}
  var studio = thawed(edit settings)
  added = studio.puff(vec2(330, 200), 1, edit settings)
  expect added.released == 100 and added.frozen >= 95
  studio.wait(3, edit settings)
  expect studio.has_ice_only_in((345, 176), (359, 224))
}

test "a puff downwind of the mast blows past, and freezes on its east side in an east wind" {
  var settings = Controls {}
  var studio = thawed(edit settings)
  expect studio.puff(vec2(390, 200), 3, edit settings) == Tally { released: 100, departed: 100 }
  expect studio.scene.crystal_count() == 0

  settings.steer(90)
  expect studio.puff(vec2(390, 200), 3, edit settings).frozen >= 95
  expect studio.has_ice_only_in((360, 176), (375, 224))
}

test "a fine puff slips around a broad sign, and a heavy one freezes on its face" {
  var settings = Controls {}
  var studio = thawed(edit settings)
  for spot in [ground.under(110), vec2(270, 322), vec2(360, 190), ground.under(476)] {
    studio.use(:remove, [spot])
  }

  expect studio.scene.pieces.is_empty()
  studio.use(:build(:sign), [vec2(340, 180), vec2(400, 260)])
  studio.wait(10, edit settings)

  settings.weather.coarseness = 0
  expect studio.puff(vec2(270, 220), 5, edit settings).departed >= 90
  studio.scene.melt(100)
  settings.weather.coarseness = 100
  expect studio.puff(vec2(270, 220), 5, edit settings).frozen >= 95
  expect studio.has_ice_only_in((325, 180), (339, 260))
}

test "a puff follows the wind when it's swung" {
  var settings = Controls {}
  var studio = thawed(edit settings)
  settings.weather.coarseness = 0
  _ = studio.puff(vec2(390, 200), 0, edit settings)
  settings.steer(90)
  studio.wait(1, edit settings)
  expect studio.has_ice_only_in((360, 176), (375, 224))
}

test "a puff on the ground by either of the mast's legs makes just the droplets that are in the open" {
  var settings = Controls {}
  var studio = thawed(edit settings)
  expect 0 < studio.puff(vec2(each(F32(352), F32(368)), 384), 0, edit settings).released < 100
  for one in studio.scene.storm.aloft {
    expect not studio.scene.storm.summit.is_solid(one.cell()) and studio.has_way_out(one.cell(), 40)
  }
}

// Droplets here could only make ice where no wind can reach.
test "a puff between the mast's legs makes none, since all of the air there is sealed off" {
  var settings = Controls {}
  var studio = thawed(edit settings)
  foot = vec2(360, 384)
  patch = grid.cells_around(foot, vec2(13, 13), cell => (cell.center() - foot).length() < 12.71)
  air = patch.filter(cell => not studio.scene.storm.summit.is_solid(cell))
  expect air.size > 100 and not air.any(cell => studio.has_way_out(cell, 40))
  expect studio.puff(foot, 0, edit settings) == Tally {}
}

test "a puff puts no fog in a closed loop of wire, and so no ice" {
  var settings = Controls {}
  var studio = thawed(edit settings)
  middle = vec2(150, 150)
  studio.use(:build(:wire), pieces.loop_around(middle))
  expect studio.puff(middle, 1, edit settings) == Tally {}

  // This patch lies across the wire.
  expect 30 < studio.puff(middle - vec2(30, 0), 1, edit settings).released < 60
  ice = studio.scene.storm.summit.crystals
  expect ice.size > 20 and ice.all(one => (one.cell.center() - middle).length() > 29)

  studio.use(:remove, [middle + vec2(30, 0)])
  expect studio.puff(middle, 0, edit settings).released == 100
}

test "a puff ends Automatic and brings the night back, and a press that makes none changes nothing" {
  before = Controls { tool: :puff, hour: each(Hour.all), is_automatic: each(true, false) }
  var studio = Studio.bare([], 1), settings = copy before
  for spot in [vec2(360, 470), vec2(-40, 200), vec2(760, 200)] {
    studio.trace_path([spot, vec2(200, 200)], edit settings)
    expect settings == before and studio.scene.storm.tally() == Tally {}
  }

  studio.trace_path([vec2(200, 200), vec2(200, 200), vec2(300, 200)], edit settings)
  expect settings == Controls { ..before, hour: :night, is_automatic: false }
  expect studio.scene.storm.tally() == Tally { released: 100, aloft: 100 }
}

test "a puff is the same after wet weather as after dry, and the next one differs" {
  var dry = Studio.bare([], 1), wet = Studio.bare([], 1)
  var settings = Controls { weather: Weather { wetness: 100 }, is_automatic: false }
  wet.wait(1, edit settings)
  _ = wet.puff(vec2(400, 200), 0, edit settings)
  settings.weather.wetness = 0
  for _ in 0..2 { _ = dry.puff(vec2(400, 200), 0, edit settings) }
  (first, second) = (dry.scene.storm.aloft[..100], dry.scene.storm.aloft[100..])
  expect wet.scene.storm.aloft.ends_with(first) and first != second
}
