// The rime. Its barbs are first drawn unlit on a texture, which is then lit as a whole, so that the
// feathers shade one another.
import gpu
import graphics { Frame, RenderPass, Texture }
import shading {
  Quad, Rgb, Rgba, Vec2, abs, exp, gray, mix, saturate, smoothstep, transparent, white, vec2,
}
import ../plumage { Barb, quill_reach }
import ../spans { Span }
import ./light { Light }

// A color for a run of barbs.
pub data Dye { span: Span, color: Rgb }

// During a replay, a dye may run past the last of the barbs.
pub fn Dye.pick(self, barbs: [Barb]) -> [Barb] {
  barbs[min(@span.from, barbs.size)..min(@span.to, barbs.size)]
}

// Only the barbs that have a dye are drawn, and white is one.
pub fn render_barbs(
  edit frame: Frame,
  barbs: [Barb],
  falling: [Barb],
  dyes: [Dye],
  light: Light,
) -> Texture {
  sampler = graphics.Sampler { repeats: false, most_mipmaps: 7 }
  frame.render_to_texture(frame.width, frame.height, transparent, sampler: sampler, (edit pass) => {
    pass.camera = light.seen
    for dye in dyes { draw_barbs(edit pass, dye.pick(barbs), dye.color) }
    draw_barbs(edit pass, falling, white)
  })
}

fn draw_barbs(edit pass: RenderPass, barbs: [Barb], color: Rgb) {
  pass.draw_quads(
    gpu.Buffer.of(barbs),
    :alpha,
    barb_quad,
    (pixel, barb) => barb_at(barb, pixel.uv) * color.opaque(),
  )
}

// style.css has this color too.
const unasked_gray = gray(0.21)

// Ice that isn't asked about takes no light, so that it's the same dull gray in the sun, the shade
// and the moon.
pub fn draw_unasked(edit pass: RenderPass, barbs: [Barb], spans: [Span]) {
  for span in spans {
    draw_barbs(edit pass, barbs[span.from..span.to], unasked_gray)
  }
}

pub fn draw(edit pass: RenderPass, barbs: Texture, light: Light, lamplight: Texture) {
  pass.fill_with_alpha(
    :premultiplied,
    pixel => lit_at(barbs, pixel.uv, light, lamplight.sample(pixel.uv).rgb()),
  )
}

fn barb_quad(barb: Barb) -> Quad {
  quill = barb.reach / F32(quill_reach)
  Quad {
    center: barb.at + barb.lean * 1.3,
    across: barb.lean * 3.6,
    down: barb.lean.perpendicular() * mix(0.48, 0.66, quill),
  }
}

// A barb is a pointed leaf, which is whitest at its tip.
fn barb_at(barb: Barb, uv: Vec2) -> Rgba {
  outside = abs(uv.y * 2 - 1) - 4 * uv.x * (1 - uv.x)
  quill = barb.reach / F32(quill_reach)
  gray(0.22 + barb.tone * 0.5 + uv.x * 0.4 + quill * 0.5)
    .with_alpha(smoothstep(0.05, -0.5, outside) * mix(0.62, 1, quill))
}

// The texture's mipmaps serve as blurs of it. The result is premultiplied.
fn lit_at(barbs: Texture, uv: Vec2, light: Light, lamplight: Rgb) -> Rgba {
  ice = barbs.sample(uv)
  blur = -shading.log2(light.pixel)
  glow =
    (light.ambient() + light.direct() * 0.2 + lamplight) * barbs.sample(uv, blur + 2.6).a * 0.13
  if ice.a < 0.004 { return glow.with_alpha(0) }

  // The more ice lies toward the light, the less of it gets through.
  step = light.toward_source() / light.seen.size
  in_the_way = barbs.sample(uv + step * 1.6, blur).a * 0.9
    + barbs.sample(uv + step * 4.5, blur + 1.5).a * 0.8
    + barbs.sample(uv + step * 14, blur + 3).a * 0.5
  lit = light.ambient() * 1.3 + light.direct() * (2.1 * exp(-in_the_way * 1.15)) + lamplight
  (ice.rgb() * lit + glow).with_alpha(ice.a)
}

// One barb in this many is a facet that can catch the light.
const glint_spacing = 23

// Facets flash now and then, each as a small four-pointed star in the color of its ice.
pub fn draw_glints(edit pass: RenderPass, barbs: [Barb], color: Rgb, light: Light) {
  facets = List.filled_by(barbs.size / glint_spacing, k => barbs[k * glint_spacing].at)
  pass.draw_quads(
    gpu.Buffer.of(facets),
    :add,
    at => glint_quad(at, light),
    (pixel, _) => {
      offset = (pixel.uv * 2 - 1).abs()
      shine = exp(offset.x * offset.y * -70) * saturate(1 - offset.length()).powi(3)
      (light.direct() * color * 4).with_alpha(shine)
    },
  )
}

fn glint_quad(at: Vec2, light: Light) -> Quad {
  Quad.square(at, smoothstep(0.985, 1, shading.sin(light.time * 0.4 + at.x * 1.7 + at.y)) * 7)
}
