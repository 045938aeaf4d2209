// One droplet of fog. Whatever velocity it's given, it moves a cell at a time through open air, and
// freezes on the first thing that it brushes.
import ./grid { Cell, height, width }
import ./summit { Summit }

// Places and speeds are whole numbers, of which this many make a cell.
pub const unit = 4096
pub const moves_per_tick = 4

// A wind that kept turning could carry a droplet around forever. So after this many ticks it sinks,
// whatever the wind does.
pub const ticks_afloat = 900
pub const longest_flight = ticks_afloat + height

// A speed is the distance of one move, which is never more than a cell.
pub type Speed = Int where -unit <= it <= unit
pub data Velocity { x: Speed, y: Speed }

pub type Across = Int where 0 <= it < width * unit
pub type Down = Int where 0 <= it < height * unit
type Age = Int where 0 <= it <= ticks_afloat

// `seed` is a random number that tells this droplet from the others.
pub data Droplet { x: Across, y: Down, velocity: Velocity, seed: u16, age: Age = 0 }

// A droplet is buried if its cell was filled while it was there. It freezes into what filled it.
pub type Fate = aloft | frozen(support: Cell) | buried | departed

pub fn Droplet.new(cell: Cell, velocity: Velocity, seed: u16) -> Droplet {
  Droplet { x: cell.x * unit + unit / 2, y: cell.y * unit + unit / 2, velocity, seed }
}

pub fn Droplet.cell(self) -> Cell {
  claim 0 <= @x - result.x * unit < unit and 0 <= @y - result.y * unit < unit

  Cell { x: @x / unit, y: @y / unit }
}

// The droplet can't stay aloft for more ticks than this.
pub spec fn Droplet.ticks_left(self) -> Int {
  claim 0 < result <= longest_flight == 1440

  if @age < ticks_afloat { ticks_afloat - @age + height } else { height - @y / unit }
}

// This is the droplet that was `earlier`, with less time left.
pub spec fn Droplet.has_flown_from(self, earlier: Droplet) -> Bool {
  @seed == earlier.seed and @ticks_left() < earlier.ticks_left()
}

// The place is no farther from the droplet than one tick can take it.
pub spec fn Droplet.is_near(self, place: Cell) -> Bool {
  (place.x - @cell().x).abs() <= 4 and (place.y - @cell().y).abs() <= 4
}

// A shelter is sealed if there's no way into it from the edge of the scene through open air.
pub spec fn is_sealed(shelter: Set<Cell>, summit: Summit) -> Bool {
  every inside: Cell {
    if shelter.has(inside) {
      not inside.is_on_edge() and every next: Cell {
        if inside.touches(next) { shelter.has(next) or summit.is_solid(next) }
      }
    }
  }
}

// Flies for one tick.
pub fn Droplet.fly(edit self, wanted: Velocity, summit: Summit) -> Fate {
  claim (old self).is_near(@cell())
  claim if result == :aloft { @has_flown_from(old self) }
  claim if result == :aloft and old @age < ticks_afloat {
    @velocity == wanted
      and @x == old @x + wanted.x * moves_per_tick
      and @y == old @y + wanted.y * moves_per_tick
  }

  // It freezes on whatever it brushes.
  claim if result == :aloft {
    every beside: Cell {
      if @cell().touches(beside) { not summit.is_solid(beside) }
    }
  }

  claim if result == :departed { @cell().is_on_edge() }
  claim (result == :buried) == summit.is_solid(old @cell())
  claim if result is :frozen(support) {
    not summit.is_solid(@cell()) and summit.is_solid(support) and @cell().touches(support)
  }

  claim every shelter: Set<Cell> {
    if is_sealed(shelter, summit) and shelter.has(@cell()) { shelter.has(old @cell()) }
  }

  if summit.is_solid(@cell()) { return :buried }
  is_sinking = @age == ticks_afloat
  @velocity = if is_sinking { Velocity { x: 0, y: unit } } else { wanted }
  @age = min(@age + 1, ticks_afloat)

  // It moves along one axis at a time, so that it can't slip between two corners that meet.
  for move in 0..moves_per_tick {
    invariant @x == old @x + move * @velocity.x and @y == old @y + move * @velocity.y

    across = @move_to(@x + @velocity.x, @y, summit)
    if across != :aloft { return across }
    down = @move_to(@x, @y + @velocity.y, summit)
    if down != :aloft { return down }
    if solid_beside(@cell(), summit) is some(support) { return :frozen(support) }
  }

  :aloft
}

fn Droplet.move_to(edit self, x: Int, y: Int, summit: Summit) -> Fate {
  across = Across.of(x) else return :departed
  down = Down.of(y) else return :departed
  (column, row) = (across / unit, down / unit)
  if summit.is_solid(Cell { x: column, y: row }) { return :frozen(Cell { x: column, y: row }) }
  (@x, @y) = (across, down)
  :aloft
}

fn solid_beside(cell: Cell, summit: Summit) -> Cell? {
  (x, y, index) = (cell.x, cell.y, cell.index())
  if x > 0 and summit.cells[index - 1] != :air { return Cell { x: x - 1, y } }
  if x < width - 1 and summit.cells[index + 1] != :air { return Cell { x: x + 1, y } }
  if y < height - 1 and summit.cells[index + width] != :air { return Cell { x, y: y + 1 } }
  if y > 0 and summit.cells[index - width] != :air { return Cell { x, y: y - 1 } }
  none
}
