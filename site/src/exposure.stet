// Which cells the wind can reach, by some way through open air from the edge of the scene.
import ./grid { Cell, cell_count, height, width }
import ./summit { Summit }

// Whether the wind can reach each cell.
pub fn survey(summit: Summit) -> List<Bool> {
  claim result.size == cell_count

  var flood = Flood { is_reached: List.filled(cell_count, false) }
  for x in 0..width {
    flood.enter(Cell { x, y: 0 }, summit)
    flood.enter(Cell { x, y: height - 1 }, summit)
  }

  for y in 0..height {
    flood.enter(Cell { x: 0, y }, summit)
    flood.enter(Cell { x: width - 1, y }, summit)
  }

  // Like a droplet, it can't slip between two corners that meet.
  while flood.front.pop() is some(cell) {
    (x, y) = (cell.x, cell.y)
    if y > 0 { flood.enter(Cell { x, y: y - 1 }, summit) }
    if y < height - 1 { flood.enter(Cell { x, y: y + 1 }, summit) }
    if x > 0 { flood.enter(Cell { x: x - 1, y }, summit) }
    if x < width - 1 { flood.enter(Cell { x: x + 1, y }, summit) }
  }

  flood.is_reached
}

// `front` has the cells that have been reached, and whose neighbors are still to be tried.
data Flood { is_reached: List<Bool>, front: List<Cell> = [] } where is_reached.size == cell_count

fn Flood.enter(edit self, cell: Cell, summit: Summit) {
  if @is_reached[cell.index()] or summit.is_solid(cell) { return }
  @is_reached[cell.index()] = true
  @front.push(cell)
}
