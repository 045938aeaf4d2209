// The fog and the summit that it blows over, with an account of every droplet.
import ./droplet { Droplet, Velocity, is_sealed }
import ./exposure { is_exposed, is_way_in }
import ./grid { Bearing, Cell }
import ./summit { Crystal, Matter, Summit, is_same_or_bared }

// `shed` counts the crystals that have since melted or fallen off.
pub type Storm {
  pub readonly summit: Summit,
  pub readonly aloft: List<Droplet> = [],
  pub readonly released: Int = 0,
  pub readonly departed: Int = 0,
  pub readonly frozen: Int = 0,
  pub readonly buried: Int = 0,
  pub readonly shed: Int = 0,
}
  // Every droplet is in the air, has left the scene, or has frozen.
  claim @released == @aloft.size + @departed + @frozen
  // Each one that froze made a single crystal, unless it was buried, and there's no other ice.
  claim @frozen == @summit.crystals.size + @shed + @buried

pub fn Storm.new() -> Storm { Storm { summit: Summit() } }

pub data Tally { released: Int = 0, aloft: Int = 0, frozen: Int = 0, departed: Int = 0 }

pub fn Storm.tally(self) -> Tally {
  Tally { released: @released, aloft: @aloft.size, frozen: @frozen, departed: @departed }
}

// Lets a droplet in, if it's in open air at the edge of the scene.
pub fn Storm.release(edit self, droplet: Droplet) {
  spec can_enter = droplet.cell().is_on_edge() and old @summit.at(droplet.cell()) == :air
  claim @aloft == if can_enter { old @aloft + [droplet] } else { old @aloft }
  claim @released - old @released == @aloft.size - old @aloft.size
  claim identical(@summit, old @summit)

  if not droplet.cell().is_on_edge() or @summit.is_solid(droplet.cell()) { return }
  @aloft.push(droplet)
  @released += 1
}

// Lets in those of a puff's droplets that are where the wind can reach, and returns how many.
pub fn Storm.puff(edit self, droplets: [Droplet]) -> Size {
  // The counts go up by just the droplets that it makes, and nothing else changes.
  claim result <= droplets.size and @aloft.size == old @aloft.size + result
  claim (old @aloft).is_prefix_of(@aloft)
  claim identical(self, Storm { ..old self, aloft: @aloft, released: old @released + result })

  // None is put in anything solid, or in a place that's sealed off.
  claim every droplet in @aloft[old @aloft.size..] {
    droplets.has(droplet) and is_exposed(droplet.cell(), @summit)
  }

  // None is left out if there's a way to it.
  claim every path: List<Cell> {
    every droplet in droplets {
      if is_way_in(path, @summit) and path.has(droplet.cell()) {
        @aloft[old @aloft.size..].has(droplet)
      }
    }
  }

  is_reached = exposure.survey(@summit)
  made = droplets.filter(droplet => is_reached[droplet.cell().index()])
  @aloft.extend(made)
  @released += made.size
  made.size
}

// The wind can't reach a shelter that's sealed and has no fog in it.
pub spec fn is_out_of_reach(shelter: Set<Cell>, summit: Summit, fog: [Droplet]) -> Bool {
  is_sealed(shelter, summit) and every droplet in fog { not shelter.has(droplet.cell()) }
}

// The old ice is left alone, and all of the new ice froze in this wind.
pub spec fn grew_in(wind: Bearing, before: [Crystal], after: [Crystal]) -> Bool {
  before.size <= after.size
    and every k in 0..before.size { after[k] == before[k] }
    and every k in before.size..after.size { after[k].wind == wind }
}

pub spec fn ends_within(fog: [Droplet], ticks: Int) -> Bool {
  every droplet in fog { droplet.ticks_left() <= ticks }
}

// Moves the fog on by one tick. `steer` may give a droplet any velocity without breaking a rule.
pub fn Storm.blow(edit self, wind: Bearing, steer: pure fn(Droplet) -> Velocity) {
  spec before = old @summit.crystals
  claim grew_in(wind, before, @summit.crystals)
  claim @released == old @released and @shed == old @shed

  // Each droplet flies once, and is counted by how that really ended.
  claim before Droplet.fly(next, _, _) { (old @aloft).get(Droplet.fly.calls.size) == next }
  claim Droplet.fly.calls.size == old @aloft.size
  claim @departed == old @departed + Droplet.fly.calls.count(call => call.result == :departed)
  claim @buried == old @buried + Droplet.fly.calls.count(call => call.result == :buried)
  claim @aloft.size == Droplet.fly.calls.count(call => call.result == :aloft)

  // No fog or ice ever appears where the wind can't reach.
  claim every shelter: Set<Cell> {
    if is_out_of_reach(shelter, old @summit, old @aloft) {
      is_out_of_reach(shelter, @summit, @aloft) and every k in before.size..@summit.crystals.size {
        not shelter.has(@summit.crystals[k].cell)
      }
    }
  }

  // Ice forms only where a droplet has come, and so not in an open lee that the fog passes by.
  claim every k in before.size..@summit.crystals.size {
    any droplet in old @aloft { droplet.is_near(@summit.crystals[k].cell) }
  }

  // The longest that any droplet has left goes down, so each one freezes or leaves in the end.
  claim every ticks: Int {
    if ends_within(old @aloft, ticks) { ends_within(@aloft, ticks - 1) }
  }

  claim every droplet in @aloft {
    any earlier in old @aloft { droplet.has_flown_from(earlier) }
  }

  // The wind takes nothing away, and adds nothing but ice.
  claim every cell: Cell { is_same_or_bared(@summit.at(cell), (old @summit).at(cell)) }

  flying = replace(edit @aloft, [])
  for done, start in flying {
    invariant @released == flying.size - done + @aloft.size + @departed + @frozen

    var droplet = start
    match droplet.fly(steer(start), @summit) {
      :aloft => @aloft.push(droplet)
      :departed => @departed += 1
      :frozen(support) => {
        @summit.freeze(Crystal { cell: droplet.cell(), support, wind })
        @frozen += 1
      }
      :buried => {
        @buried += 1
        @frozen += 1
      }
    }
  }
}

// No droplet has come in, moved, frozen or left since `before`, and there's no new ice.
pub spec fn Storm.has_stood_still(self, before: Storm) -> Bool {
  @aloft == before.aloft
    and @released == before.released
    and @departed == before.departed
    and @frozen == before.frozen
    and @buried == before.buried
    and every crystal in @summit.crystals { before.summit.crystals.has(crystal) }
}

// These two return the crystals that came off.

pub fn Storm.fill(edit self, cells: [Cell], matter: Matter) -> List<Crystal> {
  require matter != :ice
  claim @has_stood_still(old self)
  claim every crystal in result {
    (old @summit.crystals).has(crystal) and not @summit.crystals.has(crystal)
  }

  claim every cell in cells { @summit.at(cell) == matter }
  claim every cell: Cell {
    cells.has(cell) or is_same_or_bared((old @summit).at(cell), @summit.at(cell))
  }

  fallen = @summit.fill(cells, matter)
  @shed += fallen.size
  fallen
}

pub fn Storm.melt(edit self, count: Size) -> List<Crystal> {
  claim @has_stood_still(old self)
  claim every crystal in result {
    (old @summit.crystals).has(crystal) and not @summit.crystals.has(crystal)
  }

  claim @summit.crystals == (old @summit.crystals)[..max(old @summit.crystals.size - count, 0)]
  claim every cell: Cell { is_same_or_bared((old @summit).at(cell), @summit.at(cell)) }

  melted = @summit.melt(count)
  @shed += melted.size
  melted
}
