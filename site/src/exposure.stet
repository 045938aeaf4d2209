// Which cells the wind can reach, by some way through open air from the edge of the scene.
import ./droplet { is_sealed }
import ./grid { Cell, cell_count, height, width }
import ./summit { Summit }

// The cell is open air, and isn't in any place that's sealed off.
pub spec fn is_exposed(cell: Cell, summit: Summit) -> Bool {
  not summit.is_solid(cell) and every shelter: Set<Cell> {
    if is_sealed(shelter, summit) { not shelter.has(cell) }
  }
}

// The path begins at the edge of the scene, and goes through open air from each cell to one beside
// it.
pub spec fn is_way_in(path: [Cell], summit: Summit) -> Bool {
  every k, cell in path {
    not summit.is_solid(cell) and if k == 0 { cell.is_on_edge() } else { path[k - 1].touches(cell) }
  }
}

// Whether the wind can reach each cell.
pub fn survey(summit: Summit) -> List<Bool> {
  claim result.size == cell_count
  claim every cell: Cell {
    if result[cell.index()] { is_exposed(cell, summit) }
  }

  claim every path: List<Cell> {
    if is_way_in(path, summit) {
      every cell in path { result[cell.index()] }
    }
  }

  var flood = Flood { is_reached: List.filled(cell_count, false) }
  for x in 0..width {
    invariant every cell: Cell {
      if cell.x < x and (cell.y == 0 or cell.y == height - 1) { flood.has_tried(cell, summit) }
    }

    flood.enter(Cell { x, y: 0 }, summit)
    flood.enter(Cell { x, y: height - 1 }, summit)
  }

  for y in 0..height {
    invariant flood.is_sound(summit)
    invariant every cell: Cell {
      if cell.is_on_edge() and (cell.y < y or cell.y == 0 or cell.y == height - 1) {
        flood.has_tried(cell, summit)
      }
    }

    flood.enter(Cell { x: 0, y }, summit)
    flood.enter(Cell { x: width - 1, y }, summit)
  }

  // Like a droplet, it can't slip between two corners that meet.
  while flood.front.pop() is some(cell) {
    invariant flood.is_sound(summit)
    invariant every edge: Cell {
      if edge.is_on_edge() { flood.has_tried(edge, summit) }
    }

    (x, y) = (cell.x, cell.y)
    if y > 0 { flood.enter(Cell { x, y: y - 1 }, summit) }
    if y < height - 1 { flood.enter(Cell { x, y: y + 1 }, summit) }
    if x > 0 { flood.enter(Cell { x: x - 1, y }, summit) }
    if x < width - 1 { flood.enter(Cell { x: x + 1, y }, summit) }
  }

  prove every path: List<Cell> {
    if is_way_in(path, summit) {
      every cell in path { flood.is_reached[cell.index()] }
    }
  } by {
    if is_way_in(path, summit) { follows(flood, summit, path, path.size) }
  }

  flood.is_reached
}

// `front` has the cells that have been reached, and whose neighbors are still to be tried.
data Flood { is_reached: List<Bool>, front: List<Cell> = [] } where is_reached.size == cell_count

fn Flood.enter(edit self, cell: Cell, summit: Summit) {
  if @is_reached[cell.index()] or summit.is_solid(cell) { return }
  @is_reached[cell.index()] = true
  @front.push(cell)
}

spec fn Flood.has_tried(self, cell: Cell, summit: Summit) -> Bool {
  @is_reached[cell.index()] or summit.is_solid(cell)
}

// It has reached only exposed cells, and has spread from all of them but its front.
spec fn Flood.is_sound(self, summit: Summit) -> Bool {
  (every cell in @front { @is_reached[cell.index()] }) and every cell: Cell {
    if @is_reached[cell.index()] {
      is_exposed(cell, summit)
        and (@front.has(cell) or every next: Cell {
          if cell.touches(next) { @has_tried(next, summit) }
        })
    }
  }
}

// A flood that's over has followed any way in, for as many steps as you like.
proof fn follows(flood: Flood, summit: Summit, path: [Cell], steps: Int) {
  require flood.is_sound(summit) and flood.front.is_empty()
  require every edge: Cell {
    if edge.is_on_edge() { flood.has_tried(edge, summit) }
  }

  require is_way_in(path, summit) and 0 <= steps <= path.size
  claim every k in 0..steps { flood.is_reached[path[k].index()] }

  if steps > 0 { follows(flood, summit, path, steps - 1) }
}
