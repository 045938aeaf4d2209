// What fills each cell of the scene, and the crystals of ice in the order that they froze. Other
// modules can only change a Summit through these methods, so its rules hold whatever they do.
import ./grid { Bearing, Cell, cell_count }

pub type Matter = air | rock | built | ice

// One frozen droplet. It clings to `support`, and froze while the wind came from `wind`.
pub data Crystal { cell: Cell, support: Cell, wind: Bearing }

pub type Summit { pub readonly cells: List<Matter>, pub readonly crystals: List<Crystal> }
  where cells.size == cell_count
  // The ice is exactly the crystals.
  claim @cells.count(matter => matter == :ice) == @crystals.size
  claim every crystal in @crystals { @cells[crystal.cell.index()] == :ice }
  // No ice floats. Each crystal touches something solid, which was there before it.
  claim every crystal in @crystals {
    crystal.cell.touches(crystal.support) and @cells[crystal.support.index()] != :air
  }
  claim every later in 0..@crystals.size {
    every earlier in 0..later {
      @crystals[later].cell != @crystals[earlier].cell
        and @crystals[later].cell != @crystals[earlier].support
    }
  }

pub spec fn are_in_separate_cells(crystals: [Crystal]) -> Bool {
  every later in 0..crystals.size {
    every earlier in 0..later { crystals[later].cell != crystals[earlier].cell }
  }
}

pub fn Summit.new() -> Summit {
  Summit { cells: List.filled(cell_count, Matter.air), crystals: [] }
}

pub fn Summit.at(self, cell: Cell) -> Matter { @cells[cell.index()] }

pub fn Summit.is_solid(self, cell: Cell) -> Bool {
  claim result == (@at(cell) is :rock | :built | :ice)

  @at(cell) != :air
}

pub fn Summit.can_hold(self, crystal: Crystal) -> Bool {
  not @is_solid(crystal.cell)
    and @is_solid(crystal.support)
    and crystal.cell.touches(crystal.support)
}

pub fn Summit.freeze(edit self, crystal: Crystal) {
  proved require @can_hold(crystal)
  claim @crystals == old @crystals + [crystal]
  claim every cell: Cell {
    @at(cell) == if cell == crystal.cell { :ice } else { (old self).at(cell) }
  }

  @cells[crystal.cell.index()] = :ice
  @crystals.push(crystal)
}

// What's in a cell hasn't changed, unless it was ice and has gone.
pub spec fn is_same_or_bared(before: Matter, after: Matter) -> Bool {
  after == before or (before == :ice and after == :air)
}

// Takes off up to `count` crystals, and returns them. The newest go first, since nothing clings to
// those.
pub fn Summit.melt(edit self, count: Size) -> List<Crystal> {
  claim result.size == min(count, old @crystals.size)
  claim @crystals == (old @crystals)[..old @crystals.size - result.size]
  claim every crystal in result { (old @crystals).has(crystal) }
  claim every k, crystal in result { crystal == (old @crystals)[old @crystals.size - 1 - k] }
  claim every cell: Cell { is_same_or_bared((old self).at(cell), @at(cell)) }

  var melted = List<Crystal>()
  while melted.size < count and @crystals.size > 0 { melted.push(@melt_newest()) }
  melted
}

fn Summit.melt_newest(edit self) -> Crystal {
  require @crystals.size > 0

  crystal = @crystals.pop() else panic("there's no ice")
  @cells[crystal.cell.index()] = :air
  crystal
}

// Fills some cells, or with air empties them. Returns the crystals that this displaced, along with
// all that hung from nothing afterward.
pub fn Summit.fill(edit self, cells: [Cell], matter: Matter) -> List<Crystal> {
  require matter != :ice
  claim @crystals.size + result.size == old @crystals.size
  claim every crystal in @crystals { (old @crystals).has(crystal) }
  claim every crystal in result { (old @crystals).has(crystal) }

  // It fills all of those cells, and no others.
  claim every cell in cells { @at(cell) == matter }
  claim every cell: Cell {
    cells.has(cell) or is_same_or_bared((old self).at(cell), @at(cell))
  }

  // A crystal stays if, and only if, it wasn't displaced and still has its hold. The rest fall.
  claim every crystal in old @crystals {
    stays = not cells.has(crystal.cell) and @is_solid(crystal.support)
    @crystals.has(crystal) == stays and result.has(crystal) != stays
  }

  // All the ice is lifted off, and then put back in order wherever it still has a hold.
  lifted = @melt(@crystals.size)
  var is_filled = List.filled(cell_count, false)
  for done, cell in cells {
    invariant every place: Cell { is_filled[place.index()] == cells[..done].has(place) }
    invariant every place: Cell {
      if is_filled[place.index()] { @at(place) == matter }
    }

    @cells[cell.index()] = matter
    is_filled[cell.index()] = true
  }

  var fallen = List<Crystal>()
  for left, crystal in reverse lifted {
    spec before = old @crystals
    spec done = before.size - left

    // The crystals that are still to come have left their cells open, and the others are settled.
    invariant every k in done..before.size {
      (is_filled[before[k].cell.index()] or not @is_solid(before[k].cell))
        and not @crystals.has(before[k])
        and not fallen.has(before[k])
    }

    invariant every k in 0..done {
      has_hold = not is_filled[before[k].cell.index()] and @is_solid(before[k].support)
      @crystals.has(before[k]) == has_hold and fallen.has(before[k]) != has_hold
    }

    prove crystal == (old @crystals)[lifted.size - 1 - left]
    stays = not is_filled[crystal.cell.index()] and @can_hold(crystal)
    if stays { @freeze(crystal) } else { fallen.push(crystal) }
  }

  fallen
}
