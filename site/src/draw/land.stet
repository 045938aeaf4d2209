// The mountain, and the things that are built on it.
import gpu
import graphics { Frame, RenderPass, Texture }
import shading {
  Quad, Rgb, Rgba, Vec2, abs, exp, floor, fract, noise, rgb, saturate, sin, smoothstep, vec2,
}
import ../beam { Beam, Paint }
import ../ground
import ../pieces { Lamp }
import ./light { Light }
import ./sky { billows }

// The mountain is drawn last, to hide the feet of what stands in it.
pub fn draw(edit pass: RenderPass, beams: [Beam], light: Light, lamplight: Texture) {
  pass.draw_quads(
    gpu.Buffer.of(beams),
    :alpha,
    beam => beam.quad(),
    (pixel, beam) => {
      at = pixel.position_2d()
      beam_at(beam, at, light, lamplight.sample((at - light.seen.top_left) / light.seen.size).rgb())
    },
  )
  pass.fill_with_alpha(
    :alpha,
    pixel => mountain_at(pixel.position_2d(), light, lamplight.sample(pixel.uv).rgb()),
  )
}

// Dark crags, with snow along the top and on the ledges. `lamplight` is what reaches this point.
fn mountain_at(at: Vec2, light: Light, lamplight: Rgb) -> Rgba {
  depth = at.y - ground.level(at.x)
  if depth < -2 { return shading.transparent }

  rough = billows(at * 0.07)
  warped = vec2(at.x + at.y * 0.5, at.y * 1.5 - abs(at.x - ground.middle) * 0.5) + rough * 14
  tilt = facet(warped / 46) * 0.65 + facet(warped / 15) * 0.35
  facing = saturate(0.35 + tilt.dot(light.toward_source()) * 1.1 + (rough - 0.5) * 0.5)
  snow = smoothstep(0.44, 0.5, exp(depth / -24) * 0.8 - tilt.y * 0.9 + (rough - 0.4) * 0.5)
  surface = rgb(0.07, 0.08, 0.11).mix(rgb(0.42, 0.47, 0.55), snow)
  lit = light.ambient() * 0.9 + light.direct() * (facing * facing * 0.55) + lamplight
  (surface * lit * (0.2 + 0.8 * exp(depth / -50))).with_alpha(light.coverage(-depth))
}

// The rock is broken into flat faces, one around each of some scattered points. This gives the tilt
// of the face that a place is on.
fn facet(at: Vec2) -> Vec2 {
  var nearest: F32 = 9, tilt = Vec2.zero()
  for row in -1..=1 {
    for column in -1..=1 {
      square = at.map(floor) + vec2(F32(column), F32(row))
      luck = (vec2(37, 411) * noise(square)).map(fract)
      away = (square + luck - at).length_squared()
      if away < nearest { (nearest, tilt) = (away, (luck * 7).map(fract) - 0.5) }
    }
  }

  tilt
}

table pigment(paint: Paint) -> Rgb {
  :steel  => rgb(0.36, 0.38, 0.42)
  :red    => rgb(0.55, 0.045, 0.03)
  :wood   => rgb(0.3, 0.14, 0.06)
  :yellow => rgb(1.7, 0.68, 0.04)
  :white  => rgb(4.4, 3.4, 2.1)
  :black  => rgb(0.06, 0.035, 0.02)
  :window => rgb(3, 1.3, 0.3)
}

fn beam_at(beam: Beam, at: Vec2, light: Light, lamplight: Rgb) -> Rgba {
  outside = beam.distance_to(at)
  if beam.paint == :window { return pigment(:window).with_alpha(light.coverage(outside)) }

  // An edge is lit if a small step toward the light leads out of the beam. A sign is left flat,
  // since a lit edge would show the joint between its board and its point.
  stepped = beam.distance_to(at + light.toward_source() * 0.8)
  rim = if beam.paint is :yellow | :white | :black { 0 } else { smoothstep(-0.5, 0.4, stepped) }
  grain = 0.8 + 0.35 * noise(beam.local(at) * vec2(0.12, 1.3) + beam.from)
  lit = light.ambient() + light.direct() * (0.2 + rim * 0.4) + lamplight * 0.25
  (pigment(beam.paint) * lit * grain).with_alpha(light.coverage(outside))
}

const lamp_reach: F32 = 110

fn lamp_quad(lamp: Lamp) -> Quad { Quad.square(lamp.at, lamp_reach) }

fn brightness(lamp: Lamp, light: Light) -> F32 {
  pulse = if lamp.blinks {
    0.25 + 0.75 * smoothstep(-0.5, 0.7, sin(light.time * 1.6 + 1))
  } else {
    1
  }

  pulse * (1 - light.day * 0.75)
}

// The light that a lamp throws on what's around it.
fn lamplight_at(lamp: Lamp, at: Vec2, light: Light) -> Rgba {
  away = (at - lamp.at).length()
  falloff = smoothstep(lamp_reach, 0, away) * 1.8 / (1 + away * away / 260)
  (lamp.color * (falloff * brightness(lamp, light))).opaque()
}

// The lamp's own glare, which shines through any ice in front of it.
fn glare_at(lamp: Lamp, at: Vec2, light: Light) -> Rgba {
  away = (at - lamp.at).length()
  bulb = if lamp.blinks { smoothstep(2.6, 1, away) * 9 } else { 0 }
  (lamp.color * ((bulb + exp(away / -7) * 0.5) * brightness(lamp, light))).opaque()
}

pub fn render_lamplight(edit frame: Frame, lamps: gpu.Buffer<Lamp>, light: Light) -> Texture {
  frame.render_to_texture(256, 256, shading.transparent, (edit pass) => {
    pass.camera = light.seen
    pass.draw_quads(
      lamps,
      :add,
      lamp_quad,
      (pixel, lamp) => lamplight_at(lamp, pixel.position_2d(), light),
    )
  })
}

pub fn draw_glare(edit pass: RenderPass, lamps: gpu.Buffer<Lamp>, light: Light) {
  pass.draw_quads(
    lamps,
    :add,
    lamp_quad,
    (pixel, lamp) => glare_at(lamp, pixel.position_2d(), light),
  )
}
