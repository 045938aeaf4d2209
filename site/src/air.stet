// How the air bends around things. It seeps through a coarse grid of blocks, from high pressure to
// low, and the fuller a block is the less gets through. So a wire hardly turns it, while a board or
// a bank of ice sends it around.
import shading { Vec2, vec2 }
import ./grid { Cell }
import ./summit { Summit }

const block_cells = 6
const columns = grid.width / block_cells
const rows = grid.height / block_cells

type Block = Int where 0 <= it < columns * rows
type BlockRow = Int where 0 <= it < rows
type Blocks = List<F32> where it.size == columns * rows

// Flows like this add up. So it keeps the pressures for one wind that blows east and one that blows
// down, and mixes them to follow any other wind at once.
pub type Air { openness: Blocks, eastward: Blocks, downward: Blocks, next_row: BlockRow = 0 }

pub fn Air.new(summit: Summit) -> Air {
  var air = Air {
    openness: List.filled(columns * rows, F32(1)),
    eastward: List.filled_by(columns * rows, block => -F32(block % columns)),
    downward: List.filled_by(columns * rows, block => -F32(block / columns)),
  }

  for row in 0..rows { air.survey(row, summit) }
  for _ in 0..120 { air.relax() }
  air
}

// Catches up a little with whatever has been built or has grown.
pub fn Air.follow(edit self, summit: Summit) {
  @survey(@next_row, summit)
  @next_row = (@next_row + 1) % rows
  if @next_row % 3 == 0 { @relax() }
}

fn Air.survey(edit self, row: BlockRow, summit: Summit) {
  for column in 0..columns {
    var open: F32 = 0
    for y in row * block_cells..(row + 1) * block_cells {
      for x in column * block_cells..(column + 1) * block_cells {
        if not summit.is_solid(Cell { x, y }) { open += 1 }
      }
    }

    // Even rock leaks a little, so that every block has a pressure.
    @openness[row * columns + column] = (open / F32(block_cells * block_cells)).powi(5) + 0.001
  }
}

// Moves each pressure toward the one at which as much air leaves its block as comes in. Going past
// that makes them all settle sooner.
fn Air.relax(edit self) {
  for row in 1..rows - 1 {
    for block in row * columns + 1..(row + 1) * columns - 1 {
      (west, east) = (@gap(block, block - 1), @gap(block, block + 1))
      (above, below) = (@gap(block, block - columns), @gap(block, block + columns))
      gaps = Gaps { west, east, above, below }
      @eastward[block] += gaps.imbalance(@eastward, block) * 1.9
      @downward[block] += gaps.imbalance(@downward, block) * 1.9
    }
  }
}

data Gaps { west: F32, east: F32, above: F32, below: F32 }

// How far a block's pressure is below its neighbors', each of which counts as much as its gap.
inline fn Gaps.imbalance(self, pressures: Blocks, block: Block) -> F32 {
  beside = @west * pressures[block - 1] + @east * pressures[block + 1]
  over_and_under = @above * pressures[block - columns] + @below * pressures[block + columns]
  (beside + over_and_under) / (@west + @east + @above + @below) - pressures[block]
}

// How easily air passes between two blocks.
fn Air.gap(self, from: Block, to: Block) -> F32 { min(@openness[from], @openness[to]) }

fn Air.flow(self, from: Block, to: Block, wind: Vec2) -> F32 {
  drop = (@eastward[from] - @eastward[to]) * wind.x + (@downward[from] - @downward[to]) * wind.y
  drop * @gap(from, to)
}

// The air's velocity in a cell, when far from everything it's `wind`.
pub fn Air.velocity(self, cell: Cell, wind: Vec2) -> Vec2 {
  // The outermost blocks move as their neighbors do. Any jump in the flow would herd the droplets.
  column = (cell.x / block_cells).clamp(1, columns - 2)
  row = (cell.y / block_cells).clamp(1, rows - 2)
  block = row * columns + column
  within = (cell.center() / F32(block_cells) - vec2(F32(column), F32(row))).map(shading.saturate)
  vec2(
    shading.mix(@flow(block - 1, block, wind), @flow(block, block + 1, wind), within.x),
    shading.mix(@flow(block - columns, block, wind), @flow(block, block + columns, wind), within.y),
  )
}
