// The light of one frame. Everything is colored by it, so that the parts look like one place.
import shading { Camera2d, Rgb, Vec2, mix, rgb, vec2 }

pub const moon = vec2(168, 172)

// `day` goes from 0 at night to 1 once the sun is up. `seen` is the part of the scene that's in the
// window, and `pixel` is a pixel's width in cells.
pub data Light { time: F32, day: F32, seen: Camera2d, pixel: F32 }

pub fn Light.sun(self) -> Vec2 { vec2(590, mix(430, 338, @day)) }

// The moon's light or the sun's.
pub fn Light.direct(self) -> Rgb { rgb(0.72, 0.86, 1.05).mix(rgb(1.75, 1.15, 0.66), @day) }

// The light of the open sky, which is all that a shadow gets.
pub fn Light.ambient(self) -> Rgb { rgb(0.07, 0.13, 0.3).mix(rgb(0.12, 0.19, 0.48), @day) }

pub fn Light.toward_source(self) -> Vec2 {
  vec2(-0.6, -0.8).mix(vec2(0.85, -0.5), @day).normalize_or_zero()
}

// How much of a pixel a shape covers, given how far outside the shape it is.
pub fn Light.coverage(self, outside: F32) -> F32 { shading.saturate(0.5 - outside / @pixel) }
