// The ring around the mast, with arrows on it that show where winds come from.
import gpu
import graphics { RenderPass }
import shading { Quad, Rgb, Vec2, abs, exp, fract, rgb, saturate, vec2 }
import ../camera { pivot }
import ../compass
import ../grid { Bearing }
import ../ring { arrow_room, radius_in }
import ./light { Light }

pub data Arrow { upwind: Vec2, color: Rgb }

pub fn Arrow.new(wind: Bearing, color: Rgb) -> Arrow {
  Arrow { upwind: compass.upwind(wind), color }
}

// The color of the arrow that the person steers.
pub const amber = rgb(2.2, 0.85, 0.12)

// The color of a wind that's been set, while another is chosen.
pub const pale = rgb(0.7, 0.8, 1)

// A dark border keeps an arrow clear against white ice.
const border_width: F32 = 1.1

pub fn draw(edit pass: RenderPass, arrows: [Arrow], light: Light) {
  radius = radius_in(light.seen.size)
  pass.draw_quads(
    gpu.Buffer.of(arrows),
    :premultiplied,
    _ => Quad.square(pivot, radius + arrow_room),
    (pixel, arrow) => {
      offset = pixel.position_2d() - pivot
      beyond = offset.length() - radius
      if abs(beyond) > arrow_room { return none }

      // The ring fades away on each side of its arrow.
      nearness = exp((offset.normalize_or_zero().dot(arrow.upwind) - 1) * 3.5)
      circle = light.coverage(outside_ring(offset, beyond)) * nearness * 0.4
      local = vec2(offset.dot(arrow.upwind) - radius, abs(offset.cross(arrow.upwind)))
      paint = saturate(light.coverage(outside_dart(local)) + circle)

      border = light.coverage(outside_dart(local) - border_width) * 0.95
      (arrow.color * paint).with_alpha(max(paint, border))
    },
  )
}

// A thin circle, with a tick every 15 degrees.
fn outside_ring(offset: Vec2, beyond: F32) -> F32 {
  spacing = F32(15).to_radians()
  from_tick = abs(fract(offset.y.atan2(offset.x) / spacing + 0.5) - 0.5) * spacing * offset.length()
  min(abs(beyond) - 0.12, max(from_tick - 0.3, abs(beyond) - 2.5))
}

// A dart with a notched tail. x runs upwind from its middle, and y out to either side.
fn outside_dart(local: Vec2) -> F32 {
  flank = (local - vec2(-9, 0)).dot(vec2(-0.36, 0.93))
  notch = (local - vec2(5, 0)).dot(vec2(0.85, -0.53))
  max(flank, notch)
}
