// The shape of the mountain. The same curve fills the grid with rock and draws it.
import shading { Vec2, abs, noise, smoothstep, vec2 }
import ./grid { Cell }

pub const middle: F32 = 360
const top: F32 = 384

pub fn level(x: F32) -> F32 {
  out = abs(x - middle)
  shoulder = max(out - 120, 0)
  crags = (noise(vec2(x * 0.03, 3.5)) - 0.5) * 22 + (noise(vec2(x * 0.11, 8.5)) - 0.5) * 6
  top
    + out * 0.07
    + shoulder * (0.2 + shoulder * 0.0021)
    + crags * (0.25 + smoothstep(130, 260, out))
}

// The point on the ground in this column.
pub fn under(x: F32) -> Vec2 { vec2(x, level(x)) }

pub fn cells() -> List<Cell> {
  var rock = List<Cell>()
  for x in 0..grid.width {
    surface = level(F32(x) + 0.5).round().to_int_clamped(0, grid.height)
    for y in surface..grid.height { rock.push(Cell { x, y }) }
  }

  rock
}
