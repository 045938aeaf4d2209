// Everything behind the summit: the stars, the moon or the sun, and far peaks in a sea of cloud.
import shading { Rgb, Vec2, abs, exp, floor, fract, noise, rgb, sin, smoothstep, vec2 }
import ../ground { jagged }
import ./light { Light, moon }

const horizon: F32 = 400

pub fn color_at(at: Vec2, light: Light) -> Rgb {
  haze = glow(at, light)
  var color = haze + night_lights(at, light) * (1 - light.day).powi(2) + sun(at, light)
  for range in 0..3 { color = over_range(color, haze, F32(range), at, light) }
  color
}

// Noise at four scales. Each is turned, which hides the noise's grid.
pub fn billows(at: Vec2) -> F32 {
  noise(at) * 0.53
    + noise(at.rotate(vec2(1.7, 1.2))) * 0.27
    + noise(at.rotate(vec2(1.5, 4.1))) * 0.13
    + noise(at.rotate(vec2(-3, 8.6))) * 0.07
}

fn glow(at: Vec2, light: Light) -> Rgb {
  above = max(horizon - at.y, 0)
  night = rgb(0.002, 0.005, 0.02)
    + rgb(0.016, 0.045, 0.1) * exp(above / -120)
    + rgb(0.03, 0.06, 0.12) * exp((at - moon).length() / -60)
  morning = rgb(0.004, 0.022, 0.1)
    + rgb(0.07, 0.05, 0.13) * exp(above / -120)
    + rgb(0.34, 0.075, 0) * (exp(above / -48) * (0.35 + smoothstep(0, 700, at.x)))
    + rgb(1.3, 0.42, 0.03) * exp(((at - light.sun()) * vec2(0.55, 1)).length() / -38)
  night.mix(morning, light.day)
}

fn sun(at: Vec2, light: Light) -> Rgb {
  away = (at - light.sun()).length()
  rgb(4, 2.6, 1.2) * ((smoothstep(9, 7.5, away) + exp(away / -9) * 0.8) * light.day)
}

// Ice in the air puts a ring around the moon, which is red on its inner edge.
fn night_lights(at: Vec2, light: Light) -> Rgb {
  away = (at - moon).length()
  seas = 1.6 - smoothstep(0.4, 0.7, billows(at * 0.17)) * 0.7
  disc = rgb(1, 1.05, 1.1) * (light.coverage(away - 10) * seas + exp(away / -11) * 0.3)
  halo = rgb(0.008, 0.005, 0.002) * exp(-((away - 73) / 3).powi(2))
    + rgb(0.01, 0.018, 0.028) * (smoothstep(72, 78, away) * exp(-abs(away - 77) / 11))
  disc + halo + (stars(at, light) + aurora(at, light.time)) * smoothstep(20, 130, away)
}

// Each small square of the sky has a star somewhere in it, and most are too faint to see.
fn stars(at: Vec2, light: Light) -> Rgb {
  square = (at / 9).map(floor)
  luck = noise(square)
  place = (square + 0.15 + vec2(fract(luck * 91), fract(luck * 577)) * 0.7) * 9
  twinkle = 0.75 + 0.25 * sin(light.time * 2 + luck * 300)
  shine = smoothstep(0.25 + light.pixel, 0, (at - place).length()) * luck.powi(18) * twinkle
  rgb(0.6, 0.7, 0.9) * (shine * smoothstep(horizon, 200, at.y))
}

// A curtain with a sharp green hem, which fades upward into violet.
fn aurora(at: Vec2, time: F32) -> Rgb {
  hem = 345 - at.x * 0.2 - noise(vec2(at.x * 0.008 + time * 0.03, 5.5)) * 80
  above = hem - at.y
  along = at.x + at.y * 0.18
  rays = noise(vec2(along * 0.13, time * 0.25)) * 0.35 + noise(vec2(along * 0.025, time * 0.1 + 7))
  strength = smoothstep(-12, 10, above) * exp(-abs(above) / (18 + rays * 42)) * rays
  rgb(0.008, 0.13, 0.075).mix(rgb(0.07, 0.02, 0.14), smoothstep(10, 100, above))
    * (strength * smoothstep(280, 620, at.x))
}

// Paints one range of peaks over what's behind it, and the cloud that lies at its foot.
fn over_range(behind: Rgb, haze: Rgb, range: F32, at: Vec2, light: Light) -> Rgb {
  foot = horizon + range * (16 + range * 14)
  if at.y < foot - 80 { return behind }

  spacing = 52 + range * 22
  var peaks = behind
  for neighbor in -1..=1 {
    number = floor(at.x / spacing) + F32(neighbor)
    luck = noise(vec2(number, range))
    from_top =
      at - vec2((number + 0.2 + fract(luck * 53) * 0.6) * spacing, foot - luck * spacing * 0.66)
    inside = from_top.y - abs(from_top.x) * 0.72 + jagged(at.x * 0.12 + luck * 40) * 7

    // A ridge wanders down from the top, and one side of it faces the light.
    side = from_top.x + jagged(at.y * 0.2 + luck * 40) * from_top.y * 0.9
    is_lit = smoothstep(-0.3, 0.3, side * light.toward_source().x)
    snow = light.ambient() * 0.22 + (light.direct() + light.ambient() * 4) * (is_lit * 0.12)
    peaks = peaks.mix((haze * 0.7).mix(snow, 0.4 + range * 0.22), light.coverage(-inside))
  }

  puffs = billows(vec2(at.x * 0.016 + light.time * 0.012 + range * 9, at.y * 0.06))
  cloud = haze * 0.7
    + (light.direct() + light.ambient() * 2) * (puffs * puffs * (0.17 - light.day * 0.06))
  peaks.mix(cloud, smoothstep(-12, 6, at.y - foot + (puffs - 0.5) * 34))
}
