// The scene is a grid of cells, seen from the side. x runs east, and y runs down.
import shading { Vec2, vec2 }

pub const width = 720
pub const height = 540
pub const cell_count = width * height

pub type Column = Int where 0 <= it < width
pub type Row = Int where 0 <= it < height
pub type Index = Int where 0 <= it < cell_count

pub data Cell { x: Column, y: Row }

// Where a wind comes from, in degrees clockwise from straight overhead. So 90 is the east.
pub type Bearing = Int where 0 <= it < 360

// The cell's place in a list of all the cells, row by row.
pub fn Cell.index(self) -> Index { @y * width + @x }

pub fn Cell.is_on_edge(self) -> Bool { @x == 0 or @y == 0 or @x == width - 1 or @y == height - 1 }

// Whether two cells share a side.
pub fn Cell.touches(self, other: Cell) -> Bool { (@x - other.x).abs() + (@y - other.y).abs() == 1 }

// The rules' claims use these three functions as the code does, so a slip in one would hide in
// both.
pub proof fn cells_are_laid_out(cell: Cell, other: Cell) {
  claim (cell.index() == other.index()) == (cell == other)
  claim cell.is_on_edge() == not (0 < cell.x < width - 1 and 0 < cell.y < height - 1)
  claim cell.touches(other)
    == ((cell.x == other.x and (cell.y == other.y + 1 or other.y == cell.y + 1))
      or (cell.y == other.y and (cell.x == other.x + 1 or other.x == cell.x + 1)))
}

pub fn Cell.center(self) -> Vec2 { vec2(F32(@x) + 0.5, F32(@y) + 0.5) }

// The cells that pass a test, among those of the scene that are within `reach` of a point.
pub fn cells_around(at: Vec2, reach: Vec2, passes: fn(Cell) -> Bool) -> List<Cell> {
  (low, high) = (at - reach, at + reach + 1)
  var cells = List<Cell>()
  for y in low.y.to_int_clamped(0, height)..high.y.to_int_clamped(0, height) {
    for x in low.x.to_int_clamped(0, width)..high.x.to_int_clamped(0, width) {
      if passes(Cell { x, y }) { cells.push(Cell { x, y }) }
    }
  }

  cells
}
