// Bearings, as directions in the scene and in words.
import shading { Vec2, direction }
import ./grid { Bearing }

// The unit vector that points into this wind.
pub fn upwind(wind: Bearing) -> Vec2 { direction(F32(wind - 90).to_radians()) }

// The wind that comes from this direction.
pub fn bearing_of(offset: Vec2) -> Bearing {
  from_tilt(offset.x.atan2(-offset.y).to_degrees().round().to_int_clamped(-180, 180))
}

// How far the wind is from overhead. It's negative toward the west.
pub fn tilt(wind: Bearing) -> Int {
  if wind > 180 { wind - 360 } else { wind }
}

pub fn from_tilt(degrees: Int) -> Bearing { degrees.floor_mod(360) }

// The wind, stopped at this many degrees to either side of overhead.
pub fn limited(wind: Bearing, widest_tilt: Int) -> Bearing {
  require 0 <= widest_tilt < 180

  // It's the nearest wind that's allowed, and straight below gives the east limit.
  claim result <= widest_tilt or result >= 360 - widest_tilt
  claim every other: Bearing {
    if other <= widest_tilt or other >= 360 - widest_tilt {
      degrees_between(wind, result) <= degrees_between(wind, other)
    }
  }

  claim if wind == 180 { result == widest_tilt }

  from_tilt(tilt(wind).clamp(-widest_tilt, widest_tilt))
}

pub fn degrees_between(a: Bearing, b: Bearing) -> Int {
  // It's the shorter turn from one to the other.
  claim 0 <= result <= 180 and ((a + result) % 360 == b or (b + result) % 360 == a)

  min((a - b).abs(), 360 - (a - b).abs())
}

// The side that a wind is on, and how many degrees it is above the horizon.
fn side_and_height(wind: Bearing) -> (Str, Int) {
  (if wind < 180 { "east" } else { "west" }, 90 - tilt(wind).abs())
}

// The short form, for a slider.
pub fn describe(wind: Bearing) -> Text {
  (side, height) = side_and_height(wind)
  match height {
    90 => "overhead"
    -90 => "below"
    0 => "{side}, level"
    1..=89 => "{side}, {height}° up"
    else => "{side}, {-height}° down"
  }
}

// The long form, for an answer, where "63° up" could be read as blowing upward.
pub fn describe_source(wind: Bearing) -> Text {
  (side, height) = side_and_height(wind)
  match height {
    90 => "From overhead"
    0 => "From the {side}, level"
    1..=89 => "From the {side}, {height}° above the horizon"
    else => "From the {side}, {-height}° below the horizon"
  }
}
