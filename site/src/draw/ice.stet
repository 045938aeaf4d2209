// The rime. Its barbs are first drawn unlit on a texture, which is then lit as a whole, so that the
// feathers shade one another.
import graphics { Texture }
import shading { Quad, Rgb, Rgba, Vec2, abs, exp, gray, mix, saturate, smoothstep, vec2 }
import ../plumage { Barb, quill_reach }
import ./light { Light }

pub fn barb_quad(barb: Barb) -> Quad {
  quill = barb.reach / F32(quill_reach)
  Quad {
    center: barb.at + barb.lean * 1.3,
    across: barb.lean * 3.6,
    down: barb.lean.perpendicular() * mix(0.48, 0.66, quill),
  }
}

// A barb is a pointed leaf, which is whitest at its tip.
pub fn barb_at(barb: Barb, uv: Vec2) -> Rgba {
  outside = abs(uv.y * 2 - 1) - 4 * uv.x * (1 - uv.x)
  quill = barb.reach / F32(quill_reach)
  gray(0.22 + barb.tone * 0.5 + uv.x * 0.4 + quill * 0.5)
    .with_alpha(smoothstep(0.05, -0.5, outside) * mix(0.62, 1, quill))
}

// `cell` is the size of a cell, in the texture's own units. The result is premultiplied.
pub fn lit_at(barbs: Texture, uv: Vec2, cell: Vec2, light: Light, lamplight: Rgb) -> Rgba {
  ice = barbs.sample(uv)
  blur = -shading.log2(light.pixel)
  glow =
    (light.ambient() + light.direct() * 0.2 + lamplight) * barbs.sample(uv, blur + 2.6).a * 0.13
  if ice.a < 0.004 { return glow.with_alpha(0) }

  // The more ice lies toward the light, the less of it gets through.
  step = light.toward_source() * cell
  in_the_way = barbs.sample(uv + step * 1.6, blur).a * 0.9
    + barbs.sample(uv + step * 4.5, blur + 1.5).a * 0.8
    + barbs.sample(uv + step * 14, blur + 3).a * 0.5
  lit = light.ambient() * 1.3 + light.direct() * (2.1 * exp(-in_the_way * 1.15)) + lamplight
  (ice.rgb() * lit + glow).with_alpha(ice.a)
}
