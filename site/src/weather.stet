// The weather that a person sets, and how it brings droplets in and carries them along.
import random { Rng }
import shading { Vec2, abs, direction, vec2 }
import ./air { Air }
import ./compass { upwind }
import ./droplet { Across, Down, Droplet, Velocity, unit }
import ./grid { Bearing, Cell }

pub type Percent = Int where 0 <= it <= 100

// `wetness` is how many droplets there are, and `coarseness` is how large.
pub data Weather { wind: Bearing = 275, wetness: Percent = 50, coarseness: Percent = 60 }

// In open air, a droplet goes this much of a cell in each move.
const wind_speed: F32 = 0.75

// In the wettest fog, this many droplets cross each cell's width in a tick.
const thickest_fog: F32 = 0.03

// Eddies give each droplet its own wind, within this many radians of the true one.
const widest_stray: F32 = 0.2

// A puff has this many droplets, within this many cells of its middle.
const puff_droplets = 100
const puff_reach: F32 = 12

// The way that the wind blows for the droplet that has this seed.
fn Weather.course(self, seed: u16) -> Vec2 {
  direction(F32(@wind + 90).to_radians() + (F32(seed) / 32768 - 1) * widest_stray)
}

// The droplets that reach the windward edges of the scene in one tick.
pub fn Weather.arrivals(self, edit rng: Rng) -> List<Droplet> {
  claim if @wetness == 0 { result.is_empty() }

  // The random fraction below can round up to 1, which would bring a droplet out of dry air.
  if @wetness == 0 { return [] }
  facing = upwind(@wind).abs()
  front = facing.x * F32(grid.height) + facing.y * F32(grid.width)
  expected = front * thickest_fog * F32(@wetness) / 100
  List.filled_by((expected + F32(rng.float())).floor().to_int_clamped(0, 999), _ => {
    seed = u16(rng.below(65536))
    course = @course(seed)
    Droplet(entrance(course, edit rng), in_units(course * wind_speed), seed)
  })
}

// Each edge gets its share of the droplets, so that the fog is even across the wind.
fn entrance(course: Vec2, edit rng: Rng) -> Cell {
  (by_side, by_top) = (abs(course.x) * F32(grid.height), abs(course.y) * F32(grid.width))
  if F32(rng.float()) * (by_side + by_top) < by_side {
    Cell { x: if course.x > 0 { 0 } else { grid.width - 1 }, y: rng.below(grid.height) }
  } else {
    Cell { x: rng.below(grid.width), y: if course.y > 0 { 0 } else { grid.height - 1 } }
  }
}

// Droplets that are scattered evenly over a round patch, less any that fall outside the scene.
pub fn Weather.puff(self, middle: Vec2, edit rng: Rng) -> List<Droplet> {
  claim result.size <= 100

  var scattered = List<Droplet>()
  for _ in 0..puff_droplets {
    (turn, area) = rng.float32_pair()
    place = (middle + direction((turn * 360).to_radians()) * (area.sqrt() * puff_reach)) * F32(unit)
    x = Across.of(place.x.floor().to_int_clamped()) else continue
    y = Down.of(place.y.floor().to_int_clamped()) else continue
    seed = u16(rng.below(65536))
    scattered.push(Droplet { x, y, velocity: in_units(@course(seed) * wind_speed), seed })
  }

  scattered
}

// How much of the air's velocity a droplet takes on in one tick. A fine one turns with the air,
// while a heavy one plows straight on.
pub fn Weather.drag(self) -> F32 {
  size = F32(@coarseness) / 100
  0.9 * shading.exp(size * -3.5 - size.powi(3) * 4.5)
}

pub fn Weather.steer(self, droplet: Droplet, air: Air, drag: F32) -> Velocity {
  carried = air.velocity(droplet.cell(), @course(droplet.seed) * wind_speed)
  in_units(in_cells(droplet.velocity).mix(carried, drag))
}

pub fn in_cells(velocity: Velocity) -> Vec2 { vec2(F32(velocity.x), F32(velocity.y)) / F32(unit) }

// A velocity that's too great is slowed, and keeps its direction.
fn in_units(velocity: Vec2) -> Velocity {
  scaled = velocity * (F32(unit) / max(1, max(abs(velocity.x), abs(velocity.y))))
  Velocity {
    x: scaled.x.round().to_int_clamped(-unit, unit),
    y: scaled.y.round().to_int_clamped(-unit, unit),
  }
}
