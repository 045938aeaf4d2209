// The first mode, in which a person builds things and steers the weather over them.
import ./camera
import ./compass
import ./controls { Controls, Stroke }
import ./pieces { Piece }
import ./scene { Scene }

// `draft` is the piece that's being dragged out. The fog ignores it until it's let go.
pub type Studio { pub readonly scene: Scene, pub readonly draft: Piece? = none }

pub fn Studio.new(seed: Int) -> Studio { Studio { scene: Scene(pieces.weather_station(), seed) } }

pub fn Studio.tick(edit self, controls: Controls) { @scene.tick(controls.weather) }

pub fn Studio.drag(edit self, stroke: Stroke, edit controls: Controls) {
  match controls.tool {
    :wind => controls.weather.wind = compass.bearing_of(stroke.to - camera.pivot)
    :build(:wire) => @trail_wire(stroke)
    :build(kind) => @draft = Piece(kind, stroke.from, stroke.to)
    :chip => @scene.chip(stroke.to)
    :remove => @scene.remove(stroke.to)
  }
}

// A wire follows the pointer in short lengths, so it can be bent into any shape.
fn Studio.trail_wire(edit self, stroke: Stroke) {
  var wire = @draft.take() else Piece { beams: [] }
  end = wire.beams.last()?.to else stroke.from
  if (stroke.to - end).length() > pieces.shortest_drag {
    wire.beams.append(Piece(:wire, end, stroke.to).beams)
  }

  @draft = wire
}

pub fn Studio.finish(edit self, stroke: Stroke) {
  piece = @draft.take() else return
  @scene.build(if piece.beams.is_empty() { Piece(:wire, stroke.from, stroke.to) } else { piece })
}

pub fn Studio.cancel(edit self) { @draft = none }
