// What a person can set and do. The page's fields are tied to the Controls, and the world both
// reads and moves them.
import shading { Vec2, vec2 }
import ./compass
import ./forecast { Forecast }
import ./grid { Bearing }
import ./limits { horizon_tilt }
import ./pieces { Kind }
import ./sketch { margin }
import ./weather { Weather }

// Setting a night is reached from Grow, and has no tab of its own.
pub table Mode | label: Str {
  grow         | "Grow"
  guess        | "Guess"
  set          | "Set a night"
}

pub type Tool = wind | puff | build(Kind) | chip | remove

// Fog comes only at night. A thaw ends in a new night, once the ice has gone.
pub table Hour | label: Str {
  night        | "Night"
  sunrise      | "Sunrise"
  thaw         | "Thaw"
}

// How many degrees Grow's wind can swing from overhead. A lower one would blow into the rock.
pub const widest_wind = 120

// While `is_automatic` is true, the wind and the hour change by themselves.
pub data Controls {
  mode: Mode = :grow,
  weather: Weather = Weather {},
  tool: Tool = :wind,
  hour: Hour = :night,
  is_automatic: Bool = true,
  guess: Bearing = 0,
  forecast: Forecast = Forecast {},
}
  // The wind is never more than 30 degrees below the horizon, and a guess is never below it.
  where not (90 + 30 < weather.wind < 270 - 30) and not (90 < guess < 270)

pub fn Controls.steer(edit self, wind: Bearing) {
  claim @weather.wind == compass.limited(wind, 120)

  (@weather.wind, @hour, @is_automatic) = (compass.limited(wind, widest_wind), :night, false)
}

pub fn Controls.aim(edit self, guess: Bearing) {
  claim @guess == compass.limited(guess, 90)

  @guess = compass.limited(guess, horizon_tilt)
}

pub fn Controls.choose_hour(edit self, hour: Hour) { (@hour, @is_automatic) = (hour, false) }

// Left to itself, the night would end in a thaw, and melt the ice on what a person has built.
pub fn Controls.take_over(edit self) {
  if @is_automatic { @choose_hour(:night) }
}

// A drag across the scene, from where it began to where the pointer is. It `has_strayed` once the
// pointer has been too far from where it began to have only slipped. `window_bottom` is the row
// that the window's bottom edge is in.
pub data Stroke {
  from: Vec2,
  to: Vec2,
  has_strayed: Bool = false,
  window_bottom: Int = grid.height,
}

// A very wide window sees past the sides of the scene, where there's no fog to build in.
pub fn Stroke.within_scene(self) -> Stroke {
  (low, high) = (vec2(F32(margin), F32(margin)), vec2(F32(grid.width - margin), F32(grid.height)))
  Stroke { ..self, from: @from.max(low).min(high), to: @to.max(low).min(high) }
}

// What the pointer, or the keyboard's crosshair, does on the picture. A `press` comes once, before
// the first `drag` of a stroke.
pub type Gesture = press(Vec2) | drag(Stroke) | finish(Stroke) | cancel

// What a button, or the address, asks for. `page` is the page's address, with no query or fragment.
pub type Order =
  | start_over
  | guess
  | replay
  | next_night
  | set_night
  | try_night(page: Text)
  | back
  | build_on_summit
  | open_link(page: Text, fragment: Text)
