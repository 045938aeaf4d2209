// Draws a frame, from far to near.
import browser
import gpu
import graphics { Frame, RenderPass, Texture }
import shading { Camera2d, Rgb, black, exp, noise, transparent, vec2 }
import ../camera
import ../pieces { Lamp, Piece }
import ../plumage { Barb }
import ../world { World }
import ./ice
import ./land
import ./light { Light }
import ./sky

pub fn draw(world: World, canvas: HTMLCanvasElement) {
  var frame = Frame.new(canvas)
  seen = camera.view_for(F32(frame.width) / F32(frame.height))
  light = Light { time: world.seconds(), day: 0, pixel: seen.size.y / F32(frame.height) }
  lamps = gpu.Buffer.of(world.scene.pieces.filter_map(piece => piece.lamp))
  lamplight = render_lamplight(edit frame, seen, lamps, light)
  barbs = render_barbs(edit frame, seen, world.scene.plumage.barbs)

  picture = frame.render_to_texture(frame.width, frame.height, transparent, (edit pass) => {
    pass.camera = seen
    pass.fill(pixel => sky.color_at(pixel.position_2d(), light))
    draw_land(edit pass, world.scene.pieces, light, lamplight)
    pass.fill_with_alpha(
      :premultiplied,
      pixel => ice.lit_at(
        barbs,
        pixel.uv,
        vec2(1, 1) / seen.size,
        light,
        lamplight.sample(pixel.uv).rgb(),
      ),
    )
    pass.draw_quads(
      lamps,
      :add,
      land.lamp_quad,
      (pixel, lamp) => land.glare_at(lamp, pixel.position_2d(), light),
    )
  })

  frame.render_to_screen(black, (edit pass) => pass.fill(pixel => {
    vignette = 1.1 - (pixel.uv - 0.5).length_squared() * 0.7
    grain = 0.98 + 0.04 * noise(vec2(pixel.x, pixel.y) - 0.5)
    exposed(pixel.sample(picture, pixel.uv).rgb() * (vignette * grain))
  }))
}

// Lets bright colors fade gently to white, as they do on film.
fn exposed(color: Rgb) -> Rgb { color.map(amount => 1 - exp(amount * -1.5)) }

fn render_lamplight(
  edit frame: Frame,
  seen: Camera2d,
  lamps: gpu.Buffer<Lamp>,
  light: Light,
) -> Texture {
  frame.render_to_texture(256, 256, transparent, (edit pass) => {
    pass.camera = seen
    pass.draw_quads(
      lamps,
      :add,
      land.lamp_quad,
      (pixel, lamp) => land.lamplight_at(lamp, pixel.position_2d(), light),
    )
  })
}

fn render_barbs(edit frame: Frame, seen: Camera2d, barbs: [Barb]) -> Texture {
  blurrable = graphics.Sampler { repeats: false, most_mipmaps: 7 }
  frame.render_to_texture(
    frame.width,
    frame.height,
    transparent,
    sampler: blurrable,
    (edit pass) => {
      pass.camera = seen
      pass.draw_quads(
        gpu.Buffer.of(barbs),
        :alpha,
        ice.barb_quad,
        (pixel, barb) => ice.barb_at(barb, pixel.uv),
      )
    },
  )
}

// The mountain is drawn last, to hide the feet of what stands in it.
fn draw_land(edit pass: RenderPass, pieces: [Piece], light: Light, lamplight: Texture) {
  seen = pass.camera
  beams = gpu.Buffer.of(pieces.flat_map(piece => piece.beams))
  pass.draw_quads(
    beams,
    :alpha,
    beam => beam.quad(),
    (pixel, beam) => {
      at = pixel.position_2d()
      land.beam_at(beam, at, light, lamplight.sample((at - seen.top_left) / seen.size).rgb())
    },
  )
  pass.fill_with_alpha(
    :alpha,
    pixel => land.mountain_at(pixel.position_2d(), light, lamplight.sample(pixel.uv).rgb()),
  )
}
