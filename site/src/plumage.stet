// The ice as it's seen: a barb for each crystal, in the same order. A barb takes after the one that
// it grew from, which is what makes a family of them read as one feather.
import shading { Vec2, random, vec2 }
import ./compass
import ./grid { Cell }
import ./ground
import ./summit { Crystal, are_in_separate_cells }

// A barb with a line of this many growing from it is drawn as a full quill.
pub const quill_reach = 40

// `lean` is the way that it points, `tone` is a brightness from 0 to 1, and `reach` counts the
// barbs in the longest line that has grown from it.
pub data Barb { at: Vec2, lean: Vec2, tone: F32, reach: F32 = 0 }

// A barb that has come off, and falls until it's as low as `floor`.
pub data Shard { barb: Barb, velocity: Vec2, floor: F32 }

// `numbers` has the number of the barb in each cell, or -1.
pub type Plumage {
  pub readonly barbs: List<Barb> = [],
  pub readonly falling: List<Shard> = [],
  numbers: List<i32>,
}
  claim @numbers.size == grid.cell_count

pub fn Plumage.new() -> Plumage { Plumage { numbers: List.filled(grid.cell_count, i32(-1)) } }

// Each crystal has one barb, which has its number and is rooted at its cell. There are no others.
pub spec fn Plumage.shows(self, crystals: [Crystal]) -> Bool {
  @barbs.size == crystals.size and every k, crystal in crystals {
    @numbers[crystal.cell.index()] == k and identical(@barbs[k].at, root_in(crystal.cell))
  }
}

// A root is a little off its cell's center, so that the grid doesn't show.
fn root_in(cell: Cell) -> Vec2 {
  seed = cell.index() * 3
  cell.center() + (vec2(random(seed), random(seed + 1)) - 0.5) * 0.6
}

// Adds barbs for the crystals that have frozen since the last call.
pub fn Plumage.grow(edit self, crystals: [Crystal]) {
  proved require are_in_separate_cells(crystals)
  proved require @barbs.size <= crystals.size and @shows(crystals[..@barbs.size])
  claim @shows(crystals)

  for crystal in crystals[@barbs.size..] {
    @add(crystal)
    @lengthen_quill(crystal, crystals)
  }
}

fn Plumage.number_at(self, cell: Cell) -> Size? { Size.of(@numbers[cell.index()]) }

// The cell that's this many crystals back along a feather, or its root if that comes sooner.
pub fn Plumage.trace_back(self, tip: Crystal, steps: Size, crystals: [Crystal]) -> Cell {
  claim result == tip.cell or any other in crystals { other.cell == result }

  var crystal = tip
  for _ in 0..steps {
    number = @number_at(crystal.support) else break
    crystal = crystals[number]
  }

  crystal.cell
}

// Lets go of the barbs of the `fallen` crystals, and numbers those that are `left` afresh.
pub fn Plumage.shed(edit self, fallen: [Crystal], left: [Crystal]) {
  proved require are_in_separate_cells(left)
  proved require every crystal in left {
    number = @numbers[crystal.cell.index()]
    0 <= number < @barbs.size
      and identical(@barbs[number].at, root_in(crystal.cell))
      and every other in fallen { other.cell != crystal.cell }
  }

  claim @shows(left)

  for crystal in fallen {
    invariant every kept in left {
      @numbers[kept.cell.index()] == (old @numbers)[kept.cell.index()]
    }

    index = crystal.cell.index()
    barb = @barbs[@numbers[index]]
    velocity = (vec2(random(index), random(-index)) - 0.5) * 0.2
    @falling.push(Shard { barb, velocity, floor: ground.level(barb.at.x) })
    @numbers[index] = -1
  }

  @barbs = left.map(crystal => @barbs[@numbers[crystal.cell.index()]])
  for number, crystal in left {
    invariant every k in 0..number { @numbers[left[k].cell.index()] == k }

    @numbers[crystal.cell.index()] = i32(number)
  }
}

// A shard dwindles as it falls.
pub fn Plumage.fall(edit self) {
  for edit shard in @falling {
    shard.velocity.y += 0.03 + shard.barb.tone * 0.012
    shard.barb.at += shard.velocity
    shard.barb.lean *= 0.988
  }

  @falling.retain(shard => shard.barb.at.y < shard.floor)
}

fn Plumage.add(edit self, crystal: Crystal) {
  outward = crystal.cell.center() - crystal.support.center()
  var barb = Barb {
    at: root_in(crystal.cell),
    lean: (compass.upwind(crystal.wind) * 0.45 + outward).normalize_or_zero(),
    tone: random(crystal.cell.index() * 3 + 2),
  }

  if @number_at(crystal.support) is some(number) {
    barb.lean = @barbs[number].lean.mix(barb.lean, 0.28).normalize_or_zero()
    barb.tone = shading.saturate(@barbs[number].tone + (barb.tone - 0.5) * 0.16)
  }

  @numbers[crystal.cell.index()] = i32(@barbs.size)
  @barbs.push(barb)
}

fn Plumage.lengthen_quill(edit self, tip: Crystal, crystals: [Crystal]) {
  var support = tip.support
  for reach in 1..=quill_reach {
    number = @number_at(support) else return
    if @barbs[number].reach >= F32(reach) { return }
    @barbs[number].reach = F32(reach)
    support = crystals[number].support
  }
}
