// A line around the middle of the scene, where a wind has to leave its ice to be asked about.
import graphics { RenderPass }
import shading { abs, rgb, vec2 }
import ../night { middle_from, middle_to }
import ./light { Light }

const color = rgb(2, 2, 2)

pub fn draw_outline(edit pass: RenderPass, light: Light) {
  from = vec2(F32(middle_from.x), F32(middle_from.y))
  to = vec2(F32(middle_to.x), F32(middle_to.y))
  pass.fill_with_alpha(:premultiplied, pixel => {
    outside = (pixel.position_2d() - from.mix(to, 0.5)).abs() - (to - from) / 2
    away = abs(max(outside.x, outside.y))

    // A dark border keeps the line clear against ice and the morning sky.
    paint = light.coverage(away - light.pixel)
    border = light.coverage(away - light.pixel * 2) * 0.8
    (color * paint).with_alpha(max(paint, border))
  })
}
