// The things that a person can put on the summit. Each is laid out from the two ends of a drag.
import shading { Rgb, Vec2, abs, clamp, rgb, vec2 }
import ./beam { Beam, Paint }
import ./grid { Cell }
import ./ground

pub type Kind = mast | fence | sign | wire | hut

pub const shortest_drag: F32 = 6

pub data Lamp { at: Vec2, color: Rgb, blinks: Bool }

// `markings` are painted over the beams, and catch no fog.
pub data Piece { beams: List<Beam>, markings: List<Beam> = [], lamp: Lamp? = none }

pub fn Piece.new(kind: Kind, from: Vec2, to: Vec2) -> Piece {
  match kind {
    :mast => mast(raised(to, 40))
    :fence => fence(raised(from, 22), raised(widened(from, to, 72), 22))
    :sign => sign(raised(from, 26), widened(from, to, 40) - from)
    :wire => Piece { beams: [strand(from, widened(from, to, 24))] }
    :hut => hut(ground.under(to.x))
  }
}

// A path of two points is a drag. Only a wire has more, or just the one where it's about to begin.
pub fn Piece.along(kind: Kind, path: [Vec2]) -> Piece {
  if path is [from, to] { return Piece(kind, from, to) }
  Piece { beams: List.filled_by(path.size - 1, k => strand(path[k], path[k + 1])) }
}

pub fn Piece.cells(self) -> List<Cell> { @beams.flat_map(part => part.cells()) }

pub fn Piece.drawn(self) -> List<Beam> { @beams + @markings }

pub fn Piece.is_within(self, reach: F32, at: Vec2) -> Bool {
  @beams.any(part => part.distance_to(at) < reach)
}

// The point, moved up if need be to clear the ground by this much.
fn raised(at: Vec2, height: F32) -> Vec2 { vec2(at.x, min(at.y, ground.level(at.x) - height)) }

// A click is too short to give a size, so it counts as a drag of the usual width.
fn widened(from: Vec2, to: Vec2, width: F32) -> Vec2 {
  if (to - from).length() < shortest_drag { from + vec2(width, 0) } else { to }
}

fn strand(from: Vec2, to: Vec2) -> Beam { Beam(from, to, 1.4, :steel) }

pub fn post(top: Vec2, thickness: F32, paint: Paint) -> Beam {
  Beam(top, ground.under(top.x) + vec2(0, 4), thickness, paint)
}

// A lattice tower in red and white bands, with two crossarms and a beacon.
fn mast(top: Vec2) -> Piece {
  foot = ground.under(top.x) + vec2(0, 8)
  neck = top.mix(foot, 0.24)
  bays = ((foot.y - neck.y) / 11).to_int_clamped(2, 60)
  var beams: List<Beam> = [Beam(top, neck, 1.8, :steel)]
  for bay in 0..bays {
    (upper, lower) = (F32(bay) / F32(bays), F32(bay + 1) / F32(bays))
    spread = vec2((foot.y - neck.y) * (if bay % 2 == 0 { 0.08 } else { -0.08 }), 0)
    (left, right) = (foot - spread, foot + spread)
    paint: Paint = if bay / 3 % 2 == 0 { :red } else { :steel }
    beams.push(Beam(neck.mix(left, upper), neck.mix(right, lower), 0.9, paint))
    for leg in [left, right] {
      beams.push(Beam(neck.mix(leg, upper), neck.mix(leg, lower), 1.7, paint))
    }
  }

  beams.extend(crossarm(neck, (foot.y - top.y) * 0.13))
  beams.extend(crossarm(top.mix(foot, 0.52), (foot.y - top.y) * 0.19))
  Piece { beams, lamp: Lamp { at: top, color: rgb(1, 0.09, 0.06), blinks: true } }
}

// A bar with an upright aerial at each end.
pub fn crossarm(middle: Vec2, reach: F32) -> List<Beam> {
  (west, east, up) = (middle - vec2(reach, 0), middle + vec2(reach, 0), vec2(0, -5))
  [
    Beam(west, east, 1.5, :steel),
    Beam(west + up, west - up, 1.8, :steel),
    Beam(east + up, east - up, 1.8, :steel),
  ]
}

// Posts whose tops run from one point to the other, with two wires along them.
fn fence(from: Vec2, to: Vec2) -> Piece {
  spans = (abs(to.x - from.x) / 28).round().to_int_clamped(1, 40)
  tops = List.filled_by(spans + 1, k => raised(from.mix(to, F32(k) / F32(spans)), 22))
  var beams = List<Beam>()
  for k in 0..spans {
    for drop in [vec2(0, 6), vec2(0, 15)] {
      beams.push(Beam(tops[k] + drop, tops[k + 1] + drop, 0.7, :steel))
    }
  }

  Piece { beams: beams + tops.map(top => post(top, 3.2, :wood)) }
}

// A board on a post, which points the way that it was dragged. A drag downward makes it broad.
fn sign(corner: Vec2, size: Vec2) -> Piece {
  depth = clamp(abs(size.y), 11, 90)
  way: F32 = if size.x < 0 { -1 } else { 1 }
  half = vec2(way * max(abs(size.x), depth) / 2, 0)
  middle = raised(corner + half + vec2(0, size.y / 2), depth / 2 + 12)

  // The point is a square that's turned on its corner.
  (tip, slant) = (middle + half, vec2(depth, depth) / 4)
  Piece {
    beams: [
      post(middle - vec2(0, depth / 2 + 4), 3.2, :wood),
      Beam(tip - slant, tip + slant, slant.length() * 2, :yellow),
      Beam(middle - half, tip, depth, :yellow),
    ],
    markings: sign_border(middle - half, tip, way, depth) + blaze(middle, depth),
  }
}

// A black line just inside the edge of a board, and around its point.
fn sign_border(tail: Vec2, tip: Vec2, way: F32, depth: F32) -> List<Beam> {
  (inset, thickness) = (0.9 + depth * 0.05, 0.7 + depth * 0.025)
  (ahead, down) = (vec2(way, 0), vec2(0, depth / 2 - inset))
  (back, shoulder) = (tail + ahead * inset, tip - ahead * (inset * 0.41))
  corners = [back - down, shoulder - down, shoulder + ahead * down.y, shoulder + down, back + down]
  List.filled_by(corners.size, k => {
    (from, to) = (corners[k], corners[(k + 1) % corners.size])

    // Each side runs on a little, to fill the corners.
    overrun = (to - from).normalize_or_zero() * (thickness * 0.3)
    Beam(from - overrun, to + overrun, thickness, :black)
  })
}

// The white, red and white stripes that mark a mountain trail.
fn blaze(middle: Vec2, depth: F32) -> List<Beam> {
  (from, to) = (middle - vec2(depth * 0.3, 0), middle + vec2(depth * 0.3, 0))
  [Beam(from, to, depth * 0.45, :white), Beam(from, to, depth * 0.17, :red)]
}

fn hut(floor: Vec2) -> Piece {
  var beams: List<Beam> = [Beam(floor + vec2(12, -30), floor + vec2(12, -46), 4, :steel)]

  // The planks go down to meet a slope, and get shorter toward the top to make the gable.
  drop = max(ground.level(floor.x - 21), ground.level(floor.x + 21)) - floor.y
  for plank in -(drop / 4).to_int_clamped(0, 99) - 2..=10 {
    half = vec2(min(21, 2 + F32(10 - plank) * 4.6), 0)
    middle = floor - vec2(0, F32(plank) * 4)
    beams.push(Beam(middle - half, middle + half, 4.2, :red))
  }

  window = floor - vec2(0, 16)
  for side in [vec2(-1, 1), vec2(1, 1)] {
    beams.push(Beam(floor + vec2(-1, -43) * side, floor + vec2(26, -20) * side, 3.4, :wood))
    for pane in [window + vec2(3, -3) * side, window + vec2(3, 3) * side] {
      beams.push(Beam(pane - vec2(2.4, 0), pane + vec2(2.4, 0), 4.8, :window))
    }
  }

  Piece { beams, lamp: Lamp { at: window, color: rgb(1, 0.5, 0.14), blinks: false } }
}
