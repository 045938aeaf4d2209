// The first mode, in which a person builds things and steers the weather over them.
import random
import shading { Vec2 }
import ./camera
import ./controls { Controls, Gesture, Stroke }
import ./grid { Cell }
import ./pieces { Kind, Piece }
import ./scene { Scene }
import ./sketch { Sketch }
import ./storm { is_out_of_reach }
import ./wandering
import ./weather { Weather }

// Left to itself, a night lasts until there's this much ice, and the sunrise for this many ticks.
const crystals_by_sunrise = 21_000
const sunrise_ticks = 1100

// A drag with Remove has to go this many cells from the last piece that it took to take another.
const shortest_sweep: F32 = 18

// A new piece has to reach this many cells above the window's bottom edge.
const least_shown = 10

// A piece that's being dragged out. The fog ignores it until it's let go.
data Draft { kind: Kind, path: List<Vec2> }

// What it comes to, if it's let go at the end of this stroke.
fn Draft.sketch(self, stroke: Stroke) -> Sketch {
  inside = stroke.within_scene()
  Sketch(@kind, if @path.size > 1 { @path } else { [inside.from, inside.to] })
}

// `sketches` has how each of the scene's pieces was drawn. `removed_at` is where this drag last
// took a piece away, and `puffs` counts the presses that have made fog.
pub type Studio {
  pub readonly scene: Scene,
  pub readonly sketches: List<Sketch> = [],
  draft: Draft? = none,
  removed_at: Vec2? = none,
  seed: Int,
  ticks: Int = 0,
  ticks_in_sun: Int = 0,
  puffs: Int = 0,
}
  // So a link has every piece that's on the summit, and no other.
  claim @scene.pieces.size == @sketches.size
  claim every k, drawn in @sketches { identical(@scene.pieces[k], drawn.piece()) }

// It starts after some seconds of thick fog, so that there are already feathers to see.
pub fn Studio.new(seed: Int) -> Studio {
  var studio = Studio.bare(sketch.weather_station(), seed)
  for _ in 0..330 { studio.scene.tick(Weather { wetness: 100 }) }
  studio
}

pub fn Studio.bare(take sketches: List<Sketch>, seed: Int) -> Studio {
  Studio { scene: Scene(sketches.map(one => one.piece()), seed), sketches, seed }
}

pub fn Studio.drafted(self) -> Piece? { @draft.map(draft => Piece.along(draft.kind, draft.path)) }

pub fn Studio.tick(edit self, edit controls: Controls) {
  // The fog moves on at every hour, so no droplet is left hanging.
  claim Scene.tick.calls.size == 1

  // The wind that blows is never more than 30 degrees below the horizon.
  claim before Scene.tick(_, blowing) { blowing.wind <= 120 or blowing.wind >= 240 }

  // Ice melts only in a thaw, and with Automatic off, none begins.
  claim if not old controls.is_automatic and old controls.hour != :thaw {
    Scene.melt never called and controls == old controls
  }

  // Though ice may snap or melt too, no fog or new ice gets into a place that was sealed off.
  claim every shelter: Set<Cell> {
    (before, now) = (old @scene.storm, @scene.storm)
    if is_out_of_reach(shelter, before.summit, before.aloft) {
      (every droplet in now.aloft { not shelter.has(droplet.cell()) })
        and every crystal in now.summit.crystals {
          if shelter.has(crystal.cell) { before.summit.crystals.has(crystal) }
        }
    }
  }

  @ticks += 1
  @ticks_in_sun = if controls.hour == :sunrise { @ticks_in_sun + 1 } else { 0 }
  if controls.is_automatic { @wander(edit controls) }

  wetness = if controls.hour == :night { controls.weather.wetness } else { 0 }
  @scene.tick(Weather { ..controls.weather, wetness })
  if controls.hour == :night and @ticks % 30 == 0 { @scene.snap_overgrown() }
  if controls.hour == :thaw {
    @scene.melt(15 + @scene.crystal_count() / 400)
    if @scene.crystal_count() == 0 { controls.hour = :night }
  }
}

fn Studio.wander(self, edit controls: Controls) {
  controls.weather.wind = wandering.next_wind(controls.weather.wind, @ticks, @seed)
  match controls.hour {
    :night if @scene.crystal_count() >= crystals_by_sunrise => controls.hour = :sunrise
    :sunrise if @ticks_in_sun >= sunrise_ticks => controls.hour = :thaw
    else => {}
  }
}

pub fn Studio.follow(edit self, gesture: Gesture, edit controls: Controls) {
  // A press with Puff gives one puff. Nothing else gives any, or changes the count of droplets.
  spec is_puff = gesture is :press(_) and old controls.tool == :puff
  claim Scene.puff.calls.size == if is_puff { 1 } else { 0 }
  claim if not is_puff { @scene.storm.released == old @scene.storm.released }

  // Going down changes no piece, and no wind that's been set for a night.
  claim if gesture is :press(_) {
    @sketches == old @sketches and controls.forecast == old controls.forecast
  }

  // Letting go of a press that builds nothing changes no piece or control.
  claim if gesture is :finish(_) and Scene.build never called {
    identical(@scene, old @scene) and @sketches == old @sketches and controls == old controls
  }

  match gesture {
    :press(at) => @press(at, edit controls)
    :drag(stroke) => @drag(stroke, edit controls)
    :finish(stroke) => @finish(stroke, edit controls)
    :cancel => @cancel()
  }
}

fn Studio.press(edit self, at: Vec2, edit controls: Controls) {
  spec before = old @scene.storm
  claim 0 <= @scene.storm.released - before.released <= 100
  claim @scene.storm.released - before.released == @scene.storm.aloft.size - before.aloft.size

  // A puff switches Automatic off and brings the night back. A press that makes no droplets changes
  // nothing.
  claim if @scene.storm.released == before.released {
    identical(self, old self) and controls == old controls
  } else {
    controls == Controls { ..old controls, hour: :night, is_automatic: false }
  }

  // No fog gets into a place that the wind can't reach.
  claim every shelter: Set<Cell> {
    if is_out_of_reach(shelter, before.summit, before.aloft) {
      is_out_of_reach(shelter, @scene.storm.summit, @scene.storm.aloft)
    }
  }

  if controls.tool != :puff { return }

  // A puff draws none of the fog's random numbers, so neither changes the other.
  var rng = random.stream(@seed, @puffs)
  if @scene.puff(at, controls.weather, edit rng) == 0 { return }
  @puffs += 1
  controls.choose_hour(:night)
}

fn Studio.drag(edit self, stroke: Stroke, edit controls: Controls) {
  inside = stroke.within_scene()
  match controls.tool {
    :wind => controls.steer(camera.bearing_at(stroke.to))
    :puff => {}
    :build(:wire) => @trail_wire(inside)
    :build(kind) => @draft = Draft { kind, path: [inside.from, inside.to] }
    :chip => @scene.chip(stroke.to)
    :remove => @remove(stroke.to)
  }
}

// A click takes one piece, and not those behind it too. A sweep takes more as it moves on.
fn Studio.remove(edit self, at: Vec2) {
  if @removed_at is some(last) and (at - last).length() < shortest_sweep { return }
  removed = @scene.remove(at) else return
  _ = @sketches.remove(removed)
  @removed_at = at
}

// A wire follows the pointer in short lengths, so it can be bent into any shape. The last length
// stretches until it's long enough to keep, so the wire ends at the pointer and a loop can be
// closed.
fn Studio.trail_wire(edit self, stroke: Stroke) {
  var path: List<Vec2> = [stroke.from]
  if @draft.take() is some(draft) and draft.kind == :wire { path = draft.path }
  if path is [.., bend, end] and (end - bend).length() <= pieces.shortest_drag { _ = path.pop() }
  if path.size > 1 or (stroke.to - stroke.from).length() > pieces.shortest_drag {
    path.push(stroke.to)
  }

  @draft = Draft { kind: :wire, path }
}

fn Studio.finish(edit self, stroke: Stroke, edit controls: Controls) {
  // Putting up a piece while Automatic is on switches it off and brings the night back. Nothing
  // else about the controls changes.
  claim controls
    == if Scene.build.calls.size > 0 and old controls.is_automatic {
      Controls { ..old controls, hour: :night, is_automatic: false }
    } else {
      old controls
    }

  // A piece is put up if, and only if, some of it is both out of the rock and at least 10 cells
  // above the window's bottom edge. Otherwise the summit is as it was.
  claim if old @draft is some(draft) and any cell in draft.sketch(stroke).piece().cells() {
    (old @scene.storm.summit).at(cell) != :rock and cell.y + 10 <= stroke.window_bottom
  } {
    Scene.build.calls.size == 1 and @sketches == old @sketches + [draft.sketch(stroke)]
  } else {
    Scene.build never called and identical(@scene, old @scene) and @sketches == old @sketches
  }

  @removed_at = none
  draft = @draft.take() else return
  drawn = draft.sketch(stroke)
  piece = drawn.piece()
  if not @would_show(piece, stroke.window_bottom) { return }
  @scene.build(piece)
  @sketches.push(drawn)
  controls.take_over()
}

fn Studio.would_show(self, piece: Piece, window_bottom: Int) -> Bool {
  piece.cells()
    .any(cell => @scene.storm.summit.at(cell) != :rock and cell.y + least_shown <= window_bottom)
}

pub fn Studio.cancel(edit self) { (@draft, @removed_at) = (none, none) }
