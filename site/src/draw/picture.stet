// Draws a frame, from far to near.
import browser
import gpu
import graphics { Frame, RenderPass, Texture }
import shading { Camera2d, Rgb, Vec2, black, exp, noise, transparent, vec2 }
import ../camera
import ../controls { Controls }
import ../world { World }
import ./dial { Arrow }
import ./fog { Mote }
import ./ice
import ./land
import ./light { Light }
import ./sky

pub fn draw(world: World, controls: Controls, canvas: HTMLCanvasElement) {
  var frame = Frame.new(canvas)
  seen = camera.view_for(F32(frame.width) / F32(frame.height))
  light = Light {
    time: world.seconds(),
    day: shading.smoothstep(0, 1, world.day),
    seen,
    pixel: seen.size.y / F32(frame.height),
  }

  scene = world.studio.scene
  beams = scene.pieces.flat_map(piece => piece.beams) + (world.studio.draft?.beams else [])
  lamps = gpu.Buffer.of(scene.pieces.filter_map(piece => piece.lamp))
  motes = gpu.Buffer.of(scene.storm.aloft.map(droplet => Mote(droplet)))

  lamplight = land.render_lamplight(edit frame, lamps, light)
  wisps = fog.render_wisps(edit frame, motes, light)
  barbs = ice.render_barbs(edit frame, scene.plumage, light)
  picture = frame.render_to_texture(frame.width, frame.height, transparent, (edit pass) => {
    pass.camera = seen
    pass.fill(pixel => sky.color_at(pixel.position_2d(), light))
    fog.draw_mist(edit pass, wisps, light, lamplight)
    fog.draw_streaks(edit pass, motes, F32(controls.weather.coarseness) / 100, light)
    land.draw(edit pass, beams, light, lamplight)
    ice.draw(edit pass, barbs, light, lamplight)
    land.draw_glare(edit pass, lamps, light)
    if controls.hour == :night {
      dial.draw(edit pass, [Arrow(controls.weather.wind, dial.amber)], light)
    }
  })

  frame.render_to_screen(black, (edit pass) => pass.fill(pixel => {
    vignette = 1.1 - (pixel.uv - 0.5).length_squared() * 0.7
    grain = 0.98 + 0.04 * noise(vec2(pixel.x, pixel.y) - 0.5)
    exposed(pixel.sample(picture, pixel.uv).rgb() * (vignette * grain))
  }))
}

// Lets bright colors fade gently to white, as they do on film.
fn exposed(color: Rgb) -> Rgb { color.map(amount => 1 - exp(amount * -1.5)) }
