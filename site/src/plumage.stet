// The ice as it's seen: a barb for each crystal, in the same order. A barb takes after the one that
// it grew from, which is what makes a family of them read as one feather.
import shading { Vec2, random, vec2 }
import ./compass
import ./grid { Cell }
import ./ground
import ./summit { Crystal }

// A barb with a line of this many growing from it is drawn as a full quill.
pub const quill_reach = 40

// `lean` is the way that it points, `tone` is a brightness from 0 to 1, and `reach` counts the
// barbs in the longest line that has grown from it.
pub data Barb { at: Vec2, lean: Vec2, tone: F32, reach: F32 = 0 }

// A barb that has come off, and falls until it's as low as `floor`.
pub data Shard { barb: Barb, velocity: Vec2, floor: F32 }

data Link { cell: Cell, parent: Size? }

// `numbers` has the number of the barb in each cell, or -1.
pub type Plumage {
  pub readonly barbs: List<Barb> = [],
  pub readonly falling: List<Shard> = [],
  links: List<Link> = [],
  numbers: List<i32>,
}

pub fn Plumage.new() -> Plumage { Plumage { numbers: List.filled(grid.cell_count, i32(-1)) } }

// Adds barbs for the crystals that have frozen since the last call.
pub fn Plumage.grow(edit self, crystals: [Crystal]) {
  for crystal in crystals[@barbs.size..] { @add(crystal) }
}

// Lets go of the barbs of the `fallen` crystals.
pub fn Plumage.shed(edit self, fallen: [Crystal], left: [Crystal]) {
  for crystal in fallen {
    index = crystal.cell.index()
    barb = @barbs[@numbers[index]]
    velocity = (vec2(random(index), random(-index)) - 0.5) * 0.2
    @falling.push(Shard { barb, velocity, floor: ground.level(barb.at.x) })
  }

  @prune(left)
}

// A shard dwindles as it falls.
pub fn Plumage.fall(edit self) {
  for edit shard in @falling {
    shard.velocity.y += 0.03 + shard.barb.tone * 0.012
    shard.barb.at += shard.velocity
    shard.barb.lean *= 0.988
  }

  @falling.retain(shard => shard.barb.at.y < shard.floor)
}

// Catches up after crystals have been taken away, which leaves the others in order.
fn Plumage.prune(edit self, crystals: [Crystal]) {
  while @links.last() is some(link) and crystals.get(@links.size - 1)?.cell != link.cell {
    @numbers[link.cell.index()] = -1
    _ = @links.pop()
  }

  @barbs.truncate(@links.size)
  @grow(crystals)
}

fn Plumage.add(edit self, crystal: Crystal) {
  parent = Size.of(@numbers[crystal.support.index()])
  seed = crystal.cell.index() * 3
  outward = crystal.cell.center() - crystal.support.center()
  var barb = Barb {
    at: crystal.cell.center() + (vec2(random(seed), random(seed + 1)) - 0.5) * 0.6,
    lean: (compass.upwind(crystal.wind) * 0.45 + outward).normalize_or_zero(),
    tone: random(seed + 2),
  }

  if parent is some(number) {
    barb.lean = @barbs[number].lean.mix(barb.lean, 0.28).normalize_or_zero()
    barb.tone = shading.saturate(@barbs[number].tone + (barb.tone - 0.5) * 0.16)
  }

  @numbers[crystal.cell.index()] = i32(@barbs.size)
  @barbs.push(barb)
  @links.push(Link { cell: crystal.cell, parent })
  @lengthen_quill(parent)
}

fn Plumage.lengthen_quill(edit self, parent: Size?) {
  var next = parent
  for reach in 1..=quill_reach {
    number = next else return
    if @barbs[number].reach >= F32(reach) { return }
    @barbs[number].reach = F32(reach)
    next = @links[number].parent
  }
}
