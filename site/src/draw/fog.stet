// The fog. Its mist is made of the real droplets, smeared out, so it's thin wherever something has
// caught them.
import gpu
import graphics { Frame, RenderPass, Texture }
import shading { Quad, Rgb, Rgba, Vec2, abs, fract, smoothstep, white }
import ../camera
import ../droplet { Droplet, moves_per_tick, unit }
import ../grid
import ../weather
import ./light { Light }
import ./sky { billows }

// `moves` is how many it has made so far, and `luck` is a random number from 0 to 1.
pub data Mote { at: Vec2, velocity: Vec2, moves: F32, luck: F32 }

pub fn Mote.new(droplet: Droplet) -> Mote {
  Mote {
    at: shading.vec2(F32(droplet.x), F32(droplet.y)) / F32(unit),
    velocity: weather.in_cells(droplet.velocity),
    moves: F32(droplet.age * moves_per_tick),
    luck: fract(F32(droplet.seed) / 97),
  }
}

pub fn render_wisps(edit frame: Frame, motes: gpu.Buffer<Mote>, light: Light) -> Texture {
  frame.render_to_texture(256, 256, shading.transparent, (edit pass) => {
    pass.camera = light.seen
    pass.draw_quads(motes, :add, mote => mote.wisp_quad(), (pixel, _) => wisp_at(pixel.uv))
  })
}

pub fn draw_mist(edit pass: RenderPass, wisps: Texture, light: Light, lamplight: Texture) {
  pass.fill_with_alpha(
    :premultiplied,
    pixel => mist_at(
      wisps.sample(pixel.uv).r * within_scene(pixel.position_2d()),
      light,
      lamplight.sample(pixel.uv).rgb(),
    ),
  )
}

pub fn draw_streaks(edit pass: RenderPass, motes: gpu.Buffer<Mote>, coarseness: F32, light: Light) {
  pass.draw_quads(
    motes,
    :add,
    mote => mote.streak_quad(coarseness, light),
    (pixel, mote) => mote.streak_at(pixel.uv, light),
  )
}

// A very wide window sees past the sides of the scene, so the fog thins out toward them.
fn within_scene(at: Vec2) -> F32 { smoothstep(-20, 60, min(at.x, F32(grid.width) - at.x)) }

// It trails behind the droplet, over the way that it has come, and so doesn't reach into a shelter.
// A new puff's droplets have come no way yet.
fn Mote.trail(self, length: F32, width: F32) -> Quad {
  heading = @velocity.normalize_or_zero()
  across = @velocity * min(length, @moves / 2) + heading * width
  Quad { center: @at - across, across, down: heading.perpendicular() * width }
}

fn Mote.wisp_quad(self) -> Quad { @trail(42, 3 + @luck * 9) }

fn wisp_at(uv: Vec2) -> Rgba { white.with_alpha(smoothstep(0.5, 0, (uv - 0.5).length())) }

// `wisps` is how many of them overlap here. The result is premultiplied.
fn mist_at(wisps: F32, light: Light, lamplight: Rgb) -> Rgba {
  color = light.ambient() * 0.7 + light.direct() * shading.rgb(0.1, 0.21, 0.27) + lamplight * 0.9
  color.opaque() * (1 - shading.exp(wisps * -0.05))
}

// `coarseness` runs from 0 to 1.
fn Mote.streak_quad(self, coarseness: F32, light: Light) -> Quad {
  @trail(2.5 + coarseness * 3, light.pixel * 0.7 + 0.1 + coarseness * 0.4)
}

fn Mote.streak_at(self, uv: Vec2, light: Light) -> Rgba {
  light.direct()
    .with_alpha(uv.x * (1 - abs(uv.y * 2 - 1)) * (0.07 + @luck.powi(8) * 0.4) * within_scene(@at))
}

// The cloud that hides a secret night. It churns on the spot, and so gives no wind away. As `veil`
// falls from 1 to 0, it breaks up, and clears from the middle last.
pub fn draw_veil(edit pass: RenderPass, veil: F32, light: Light) {
  if veil == 0 { return }
  pass.fill_with_alpha(:alpha, pixel => {
    offset = (pixel.position_2d() - camera.pivot) * shading.vec2(0.008, 0.013)
    churned = offset + shading.direction(billows(offset + 9) * 7 + light.time * 0.7) * 0.2
    puffs = billows(churned)
    facing = shading.saturate(0.4 + (puffs - billows(churned + light.toward_source() * 0.2)) * 3)
    color = light.ambient() * (0.25 + puffs * 0.6) + light.direct() * (facing * facing * 0.16)
    cover = smoothstep(0, 0.7, puffs + veil * 1.95 - 1 - offset.length() * 0.48)
    color.with_alpha(cover * 0.93)
  })
}
