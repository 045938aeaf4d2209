// Everything that's built is made of beams. The same rectangle stops the fog and is drawn.
import shading { Quad, Vec2, abs, vec2 }
import ./grid { Cell }

pub type Paint = steel | red | wood | yellow | white | black | window

pub data Beam { from: Vec2, to: Vec2, thickness: F32, paint: Paint }

pub fn Beam.new(from: Vec2, to: Vec2, thickness: F32, paint: Paint) -> Beam {
  Beam { from, to, thickness, paint }
}

fn Beam.axis(self) -> Vec2 { (@to - @from).normalize() else vec2(1, 0) }

pub fn Beam.half_size(self) -> Vec2 { vec2((@to - @from).length(), @thickness) / 2 }

// A beam's rectangle, which is worked out once to measure many points.
data Outline { middle: Vec2, axis: Vec2, half_size: Vec2 }

fn Beam.outline(self) -> Outline {
  Outline { middle: @from.mix(@to, 0.5), axis: @axis(), half_size: @half_size() }
}

fn Outline.local(self, at: Vec2) -> Vec2 {
  offset = at - @middle
  vec2(offset.dot(@axis), offset.dot(@axis.perpendicular()))
}

fn Outline.distance_to(self, at: Vec2) -> F32 {
  outside = @local(at).abs() - @half_size
  max(outside.x, outside.y)
}

// A point as it's measured from the beam's middle, with x along the beam and y across it.
pub fn Beam.local(self, at: Vec2) -> Vec2 { @outline().local(at) }

// How far a point is outside the beam. It's negative inside.
pub fn Beam.distance_to(self, at: Vec2) -> F32 { @outline().distance_to(at) }

// The beam with a margin around it.
pub fn Beam.quad(self) -> Quad {
  half = @half_size() + 1
  Quad {
    center: @from.mix(@to, 0.5),
    across: @axis() * half.x,
    down: @axis().perpendicular() * half.y,
  }
}

// Even the thinnest wire gets an unbroken line of cells.
fn Outline.covers(self, cell: Cell) -> Bool { @distance_to(cell.center()) <= 0.25 }

pub fn Beam.cells(self) -> List<Cell> {
  (quad, axis, outline) = (@quad(), @axis(), @outline())
  reach = quad.across.abs() + quad.down.abs()
  half_width = (@half_size().y + 1) / max(abs(axis.y), 0.001)
  if half_width >= reach.x {
    return grid.cells_around(quad.center, reach, cell => outline.covers(cell))
  }

  // A slanting beam fills little of the box around it, so each row is searched just where it
  // crosses.
  var cells = List<Cell>()
  top = (quad.center.y - reach.y).to_int_clamped(0, grid.height)
  for y in top..(quad.center.y + reach.y + 1).to_int_clamped(0, grid.height) {
    crossing = quad.center.x + (F32(y) + 0.5 - quad.center.y) * axis.x / axis.y
    cells.append(
      grid.cells_around(vec2(crossing, F32(y)), vec2(half_width, 0), cell => outline.covers(cell))
    )
  }

  cells
}
