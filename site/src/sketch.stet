// A piece as it was drawn. That's enough to lay it out again exactly, and much shorter than its
// beams.
import shading { Vec2, vec2 }
import ./grid
import ./ground
import ./pieces { Kind, Piece }

// Nothing is drawn nearer than this to the sides or the top of the scene.
pub const margin = 30

type Across = F32 where F32(margin) <= it <= F32(grid.width - margin)
type Down = F32 where F32(margin) <= it <= F32(grid.height)

// The two ends of a drag, and for a wire each bend between them.
pub data Sketch { kind: Kind, xs: List<Across>, ys: List<Down> }
  where xs.size == ys.size and (xs.size == 2 or (kind == :wire and xs.size > 2))

pub fn Sketch.new(kind: Kind, path: [Vec2]) -> Sketch {
  Sketch { kind, xs: path.map(at => Across(at.x)), ys: path.map(at => Down(at.y)) }
}

pub fn Sketch.piece(self) -> Piece {
  Piece.along(@kind, List.filled_by(@xs.size, k => vec2(@xs[k], @ys[k])))
}

// What's on the summit when the page opens.
pub fn weather_station() -> List<Sketch> {
  [
    Sketch(:fence, [ground.under(110) - vec2(0, 34), ground.under(200) - vec2(0, 34)]),
    Sketch(:sign, [vec2(290, 322), vec2(250, 322)]),
    Sketch(:mast, [vec2(ground.middle, 176), vec2(ground.middle, 176)]),
    Sketch(:hut, [ground.under(476), ground.under(476)]),
  ]
}
