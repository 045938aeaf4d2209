// Whether a place is in an arrow or its border. It's measured upwind and sideways from the ring.
pub fn is_in_arrow(upwind: F32, aside: F32) -> Bool {
  outside_dart(vec2(upwind, abs(aside))) < border_width
}
