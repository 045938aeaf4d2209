// Which part of the scene a window shows.
import shading { Camera2d, Vec2, vec2 }
import ./compass
import ./grid { Bearing }

// The wind swings around this point, halfway up the mast.
pub const pivot = vec2(360, 270)

pub fn bearing_at(place: Vec2) -> Bearing { compass.bearing_of(place - pivot) }

const center = vec2(360, 290)

// The ring's size follows from these, in ring.stet and style.css.
pub const smallest_view = vec2(250, 370)
pub const largest_view = vec2(660, 520)

// `aspect` is the window's width over its height. A window of any shape shows all of the smallest
// view, and if it can do that inside the largest view, it shows as much of that as fits.
pub fn view_for(aspect: F32) -> Camera2d {
  fitting = min(largest_view.y, largest_view.x / aspect)
  size = vec2(aspect, 1) * max(fitting, max(smallest_view.y, smallest_view.x / aspect))
  Camera2d { top_left: center - size / 2, size }
}

// The place in the scene that's at this pixel, in a window of this size. A drag can leave the
// window, and then stops at its edge.
pub fn place_at(pixel: Vec2, window: Vec2) -> Vec2 {
  seen = view_for(window.x / window.y)
  seen.top_left + (pixel / window).map(shading.saturate) * seen.size
}

// The row that the bottom edge of a window of this size is in. It may be below the scene.
pub fn bottom_row(window: Vec2) -> Int { place_at(window, window).y.floor().to_int_clamped() }
