// The shape of the mountain. The same curve fills the grid with rock and draws it.
import shading { Vec2, abs, floor, fract, mix, noise, smoothstep, vec2 }
import ./grid { Cell }

pub const middle: F32 = 360
const top: F32 = 384

pub fn level(x: F32) -> F32 {
  out = abs(x - middle)
  slope = out * 0.1 + max(out - 140, 0) * 0.42 + max(out - 260, 0) * 0.3
  crags = jagged(x * 0.034) * 22 + jagged(x * 0.13) * 7 + jagged(x * 0.37) * 2
  top + slope + crags * (0.35 + smoothstep(130, 260, out))
}

// A line of straight pieces, from -0.5 to 0.5, with a corner at each whole number.
pub fn jagged(x: F32) -> F32 {
  mix(noise(vec2(floor(x), 3)), noise(vec2(floor(x) + 1, 3)), fract(x)) - 0.5
}

// The point on the ground in this column.
pub fn under(x: F32) -> Vec2 { vec2(x, level(x)) }

pub fn cells() -> List<Cell> {
  var rock = List<Cell>()
  for x in 0..grid.width {
    surface = level(F32(x) + 0.5).round().to_int_clamped(0, grid.height)
    for y in surface..grid.height { rock.push(Cell { x, y }) }
  }

  rock
}
