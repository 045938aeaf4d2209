// The size of the ring around the mast, and of the winds' arrows on it. Lengths are in cells.
// draw/dial.stet draws by these, and ring.tests holds the arrows and style.css to them.
import shading { Vec2 }
import ./camera { pivot, smallest_view }
import ./compass { degrees_between }
import ./grid { Bearing }

// A narrow window has a smaller ring, which keeps this far from its sides.
const side_margin: F32 = 15
pub const largest_radius: F32 = 138
pub const smallest_radius: F32 = smallest_view.x / 2 - side_margin

pub fn radius_in(view: Vec2) -> F32 { min(view.x / 2 - side_margin, largest_radius) }

// An arrow is drawn within this much of the ring. style.css keeps the hint clear of the largest
// ring with this much around it.
pub const arrow_room: F32 = 20

// A press doesn't know its window, so one band takes in the arrows of every size of ring, with a
// little to spare.
const nearest_press: F32 = smallest_radius - 15
const farthest_press: F32 = largest_radius + 17

// A press can be this many degrees to either side of an arrow. That has to take in the arrow's
// width on the smallest ring, where it spans the most.
const arrow_reach = 7

pub fn is_on_arrow(place: Vec2, wind: Bearing) -> Bool {
  nearest_press < (place - pivot).length() < farthest_press
    and degrees_between(wind, camera.bearing_at(place)) <= arrow_reach
}
