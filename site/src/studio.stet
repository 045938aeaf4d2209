// The first mode, in which a person builds things and steers the weather over them.
import shading { Vec2 }
import ./camera
import ./controls { Controls, Stroke }
import ./grid { Cell }
import ./pieces { Piece }
import ./scene { Scene }
import ./storm { is_out_of_reach }
import ./wandering
import ./weather { Weather }

// Left to itself, a night lasts until there's this much ice, and the sunrise for this many ticks.
const crystals_by_sunrise = 21_000
const sunrise_ticks = 1100

// A pointer that has moved less than this many cells may only have slipped.
const widest_slip: F32 = 18

// `draft` is the piece that's being dragged out. The fog ignores it until it's let go. `removed_at`
// is where this drag last took a piece away.
pub type Studio {
  pub readonly scene: Scene,
  pub readonly draft: Piece? = none,
  removed_at: Vec2? = none,
  seed: Int,
  ticks: Int = 0,
  ticks_in_sun: Int = 0,
}

// It starts after some seconds of thick fog, so that there are already feathers to see.
pub fn Studio.new(seed: Int) -> Studio {
  var scene = Scene(pieces.weather_station(), seed)
  for _ in 0..330 { scene.tick(Weather { wetness: 100 }) }
  Studio { scene, seed }
}

pub fn Studio.tick(edit self, edit controls: Controls) {
  // The fog moves on at every hour, so no droplet is left hanging.
  claim Scene.tick.calls.size == 1

  // The wind that blows is never more than 30 degrees below the horizon.
  claim before Scene.tick(_, blowing) { blowing.wind <= 120 or blowing.wind >= 240 }

  // Ice melts only in a thaw, and with Automatic off, none begins.
  claim if not old controls.is_automatic and old controls.hour != :thaw {
    Scene.melt never called and controls == old controls
  }

  // Though ice may snap or melt too, no fog or new ice gets into a place that was sealed off.
  claim every shelter: Set<Cell> {
    (before, now) = (old @scene.storm, @scene.storm)
    if is_out_of_reach(shelter, before.summit, before.aloft) {
      (every droplet in now.aloft { not shelter.has(droplet.cell()) })
        and every crystal in now.summit.crystals {
          if shelter.has(crystal.cell) { before.summit.crystals.has(crystal) }
        }
    }
  }

  @ticks += 1
  @ticks_in_sun = if controls.hour == :sunrise { @ticks_in_sun + 1 } else { 0 }
  if controls.is_automatic { @wander(edit controls) }

  wetness = if controls.hour == :night { controls.weather.wetness } else { 0 }
  @scene.tick(Weather { ..controls.weather, wetness })
  if controls.hour == :night and @ticks % 30 == 0 { @scene.snap_overgrown() }
  if controls.hour == :thaw {
    @scene.melt(15 + @scene.crystal_count() / 400)
    if @scene.crystal_count() == 0 { controls.hour = :night }
  }
}

fn Studio.wander(self, edit controls: Controls) {
  controls.weather.wind = wandering.next_wind(controls.weather.wind, @ticks, @seed)
  match controls.hour {
    :night if @scene.crystal_count() >= crystals_by_sunrise => controls.hour = :sunrise
    :sunrise if @ticks_in_sun >= sunrise_ticks => controls.hour = :thaw
    else => {}
  }
}

pub fn Studio.drag(edit self, stroke: Stroke, edit controls: Controls) {
  inside = stroke.within_scene()
  match controls.tool {
    :wind => controls.steer(camera.bearing_at(stroke.to))
    :build(:wire) => @trail_wire(inside)
    :build(kind) => @draft = Piece(kind, inside.from, inside.to)
    :chip => @scene.chip(stroke.to)
    :remove => @remove(stroke.to)
  }
}

// A click takes one piece, and not those behind it too. A sweep takes more as it moves on.
fn Studio.remove(edit self, at: Vec2) {
  if @removed_at is some(last) and (at - last).length() < widest_slip { return }
  before = @scene.pieces.size
  @scene.remove(at)
  if @scene.pieces.size < before { @removed_at = at }
}

// A wire follows the pointer in short lengths, so it can be bent into any shape. The last length
// stretches until it's long enough to keep, so the wire ends at the pointer and a loop can be
// closed.
fn Studio.trail_wire(edit self, stroke: Stroke) {
  var wire = @draft.take() else Piece { beams: [] }
  if wire.beams.last() is some(tail) and (tail.to - tail.from).length() <= pieces.shortest_drag {
    _ = wire.beams.pop()
  }

  end = wire.beams.last()?.to else stroke.from
  if not wire.beams.is_empty() or (stroke.to - end).length() > pieces.shortest_drag {
    wire.beams.push(pieces.strand(end, stroke.to))
  }

  @draft = wire
}

pub fn Studio.finish(edit self, stroke: Stroke, edit controls: Controls) {
  // Putting up a piece while Automatic is on switches it off and brings the night back. Nothing
  // else about the controls changes.
  claim controls
    == if Scene.build.calls.size > 0 and old controls.is_automatic {
      Controls { ..old controls, hour: :night, is_automatic: false }
    } else {
      old controls
    }

  @removed_at = none
  piece = @draft.take() else return
  inside = stroke.within_scene()
  @scene.build(if piece.beams.is_empty() { Piece(:wire, inside.from, inside.to) } else { piece })
  controls.take_over()
}

pub fn Studio.cancel(edit self) { (@draft, @removed_at) = (none, none) }
