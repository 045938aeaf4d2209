// The mountain with what's built on it, and the weather passing over them.
import random { Rng }
import shading { Vec2, vec2 }
import ./air { Air }
import ./droplet { Droplet }
import ./grid { Cell }
import ./ground
import ./pieces { Piece }
import ./plumage { Plumage }
import ./storm { Storm, ends_within, grew_in, is_out_of_reach }
import ./summit { Matter, is_same_or_bared }
import ./weather { Weather }

pub const ticks_per_second = 60

const tool_reach: F32 = 9

// A feather that snaps breaks this many crystals from its tip.
const snapped_length = 130

pub type Scene {
  pub readonly storm: Storm,
  pub readonly pieces: List<Piece>,
  pub readonly plumage: Plumage,
  air: Air,
  rng: Rng,
}
  // The barbs that are drawn are the crystals, in the same order. So a layer's numbers fit both.
  claim @plumage.shows(@storm.summit.crystals)
  // Only a tick or a puff touches the fog. Building, removing, chipping and melting don't, and they
  // make no ice.
  claim every method except [tick, puff] { @storm.has_stood_still(old @storm) }
  // Only building and removing change anything but ice.
  claim every pub method except [tick, build, remove] {
    every cell: Cell {
      is_same_or_bared((old @storm.summit).at(cell), @storm.summit.at(cell))
    }
  }

pub fn Scene.new(take pieces: List<Piece>, seed: Int) -> Scene {
  claim result.storm.aloft.is_empty()

  var storm = Storm()
  for piece in pieces { _ = storm.fill(piece.cells(), :built) }
  _ = storm.fill(ground.cells(), :rock)
  Scene { air: Air(storm.summit), storm, pieces, plumage: Plumage(), rng: random.new(seed) }
}

pub fn Scene.crystal_count(self) -> Size { @storm.summit.crystals.size }

pub fn Scene.tick(edit self, weather: Weather) {
  spec before = old @storm

  // The wind that the new ice records is the one that brings the droplets in and steers each
  // flight.
  // - That those two functions' floats point the way that their wind blows is only tested.
  claim grew_in(weather.wind, before.summit.crystals, @storm.summit.crystals)
  claim before Weather.arrivals(bringing, _) { bringing == weather }
  claim before Droplet.fly(flying, wanted, _) {
    last Weather.steer(weather, flying, _, _) returned steered and wanted == steered
  }

  // It takes nothing away, and adds nothing but ice.
  claim every cell: Cell {
    is_same_or_bared(@storm.summit.at(cell), before.summit.at(cell))
  }

  // No fog or ice appears where the wind can't reach.
  claim every shelter: Set<Cell> {
    if is_out_of_reach(shelter, before.summit, before.aloft) {
      is_out_of_reach(shelter, @storm.summit, @storm.aloft)
        and every k in before.summit.crystals.size..@storm.summit.crystals.size {
          not shelter.has(@storm.summit.crystals[k].cell)
        }
    }
  }

  // Each droplet that's aloft was there before or has just arrived, and has used up some of its
  // time.
  claim any Weather.arrivals(_, _) returned arrivals {
    every droplet in @storm.aloft {
      (any earlier in before.aloft { droplet.has_flown_from(earlier) })
        or any earlier in arrivals { droplet.has_flown_from(earlier) }
    }
  }

  // Each new crystal is near a droplet that was there before or has just arrived.
  claim any Weather.arrivals(_, _) returned arrivals {
    every k in before.summit.crystals.size..@storm.summit.crystals.size {
      place = @storm.summit.crystals[k].cell
      (any earlier in before.aloft { earlier.is_near(place) })
        or any earlier in arrivals { earlier.is_near(place) }
    }
  }

  // So dry air clears.
  claim every ticks: Int {
    if weather.wetness == 0 and ends_within(before.aloft, ticks) {
      ends_within(@storm.aloft, ticks - 1)
    }
  }

  @air.follow(@storm.summit)
  arrived = weather.arrivals(edit @rng)
  for droplet in arrived {
    invariant every flying in @storm.aloft { before.aloft.has(flying) or arrived.has(flying) }

    @storm.release(droplet)
  }

  drag = weather.drag()
  @storm.blow(weather.wind, droplet => weather.steer(droplet, @air, drag))
  @plumage.grow(@storm.summit.crystals)
  @plumage.fall()
}

// Returns how many droplets it made.
pub fn Scene.puff(edit self, at: Vec2, weather: Weather, edit rng: Rng) -> Size {
  // It makes no ice, and moves none of the fog that was there.
  claim identical(@storm.summit, old @storm.summit)
  claim (old @storm.aloft).is_prefix_of(@storm.aloft)

  @storm.puff(weather.puff(at, edit rng))
}

// The rock is left as it is, so that taking the piece away again leaves no hole.
pub fn Scene.build(edit self, take piece: Piece) {
  claim @pieces.size == old @pieces.size + 1

  // All of the piece stops the fog, and no rock or wall is lost.
  claim every cell in piece.cells() { @storm.summit.is_solid(cell) }
  claim every cell: Cell {
    before = (old @storm.summit).at(cell)
    if before is :rock | :built { @storm.summit.at(cell) == before }
  }

  @fill(piece.cells().filter(cell => @storm.summit.at(cell) != :rock), :built)
  @pieces.push(piece)
}

// Takes away the newest piece that's near a point, and returns where it was in the list.
pub fn Scene.remove(edit self, at: Vec2) -> Size? {
  // It opens no hole in the rock, or in a piece that's left.
  claim every cell: Cell {
    if (old @storm.summit).at(cell) == :rock { @storm.summit.at(cell) == :rock }
  }

  claim every cell in @pieces.flat_map(piece => piece.cells()) {
    if (old @storm.summit).at(cell) == :built { @storm.summit.at(cell) == :built }
  }

  found = @pieces.find_last_where(piece => piece.is_within(tool_reach, at)) else return none
  cells = @pieces.remove(found).cells()
  still_built = footprint(@pieces)
  @fill(
    cells.filter(cell => @storm.summit.at(cell) == :built and not still_built[cell.index()]),
    :air,
  )
  found
}

// Whether each cell is in a piece. A link can pile up pieces that have millions of cells in all, so
// they're never listed at once.
fn footprint(pieces: [Piece]) -> List<Bool> {
  claim result.size == grid.cell_count
  claim every cell in pieces.flat_map(piece => piece.cells()) { result[cell.index()] }

  var is_built = List.filled(grid.cell_count, false)
  for piece in pieces {
    for cell in piece.cells() { is_built[cell.index()] = true }
  }

  is_built
}

// Breaks off the ice that's near a point, and with it all that grew from there.
pub fn Scene.chip(edit self, at: Vec2) {
  near = grid.cells_around(
    at,
    vec2(tool_reach, tool_reach),
    cell => (cell.center() - at).length() < tool_reach,
  )
  @fill(near.filter(cell => @storm.summit.at(cell) == :ice), :air)
}

// The wind snaps any feather that reaches the edge of the scene. Otherwise ice would spread along
// the edge, and shut the fog out.
pub fn Scene.snap_overgrown(edit self) {
  crystals = @storm.summit.crystals
  tips = crystals.filter(crystal => crystal.cell.is_on_edge())
  breaks = tips.map(tip => @plumage.trace_back(tip, snapped_length, crystals))
  prove every cell in breaks { @storm.summit.at(cell) == :ice }
  @fill(breaks, :air)
}

pub fn Scene.melt(edit self, count: Size) {
  melted = @storm.melt(count)
  @plumage.shed(melted, @storm.summit.crystals)
}

fn Scene.fill(edit self, cells: [Cell], matter: Matter) {
  require matter != :ice

  if cells.is_empty() { return }
  fallen = @storm.fill(cells, matter)
  @plumage.shed(fallen, @storm.summit.crystals)
}
