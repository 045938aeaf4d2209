import ./grid { Column, Row }

// What's on the summit when the page opens, laid out without sketches.
pub fn weather_station() -> List<Piece> {
  [
    fence(ground.under(110) - vec2(0, 34), ground.under(200) - vec2(0, 34)),
    sign(vec2(290, 322), vec2(-40, 0)),
    mast(vec2(ground.middle, 176)),
    hut(ground.under(476)),
  ]
}

// A drag that goes once around this point, 30 cells from it, and closes its loop.
pub fn loop_around(middle: Vec2) -> List<Vec2> {
  List.filled_by(22, k => middle + shading.direction(F32(k) * 0.3) * 30)
}

test "everything but a wire stands on the ground" (kind: Kind, from: Cell, to: Cell) {
  piece = Piece(kind, from.center(), to.center())
  expect kind == :wire or piece.beams.any(part => part.to.y >= ground.level(part.to.x))
}

test "a click is enough to build any piece" {
  expect Piece(each(Kind.all), vec2(300, 300), vec2(300, 300)).cells().size > 20
}

test "a mast reaches the point where the drag ended, and has its beacon there" {
  piece = Piece(:mast, vec2(100, 400), vec2(300, 200))
  expect piece.cells().map(cell => cell.y).min() == 200
  expect piece.lamp?.at == vec2(300, 200)
}

test "a slanting wire has no gaps" {
  cells = Beam(vec2(10, 10), vec2(90, F32(each(10..90))), 0.7, :steel).cells()
  for x in 10..90 { expect cells.any(cell => cell.x == x) }
}

test "only the part of a piece that's in the scene has cells" {
  expect Piece(:wire, vec2(-50, 20.5), vec2(10, 20.5)).cells().size == 10
  expect Piece(:wire, vec2(-50, -50), vec2(-10, -10)).cells().is_empty()
}

test "a sign's markings lie on its board, and catch nothing" (from: Cell, to: Cell) {
  piece = Piece(:sign, from.center(), to.center())
  board = piece.beams.filter(part => part.paint == :yellow)
  for marking in piece.markings {
    (along, across) = (marking.quad().across, marking.quad().down)
    half = marking.half_size()
    for side in [vec2(1, 1), vec2(1, -1), vec2(-1, 1), vec2(-1, -1)] {
      corner = marking.quad().center
        + along.normalize_or_zero() * (half.x * side.x)
        + across.normalize_or_zero() * (half.y * side.y)
      expect board.any(part => part.distance_to(corner) < 0)
    }
  }

  expect piece.cells() == Piece { beams: piece.beams }.cells()
}

test "a beam's cells are all those of the scene that it covers" (from: Cell, to: Cell, nudge: u8) {
  set_time_limit(3m)
  end = to.center() + F32(nudge) / 256
  beam = Beam(from.center(), end, [F32(0.7), 1.4, 4.2, 90][nudge % 4], :steel)
  expect beam.cells() == grid.cells_around(
    Vec2.zero(),
    vec2(999, 999),
    cell => beam.distance_to(cell.center()) <= 0.25,
  )
}

test "a beam that's nearly level has all of its cells" {
  beam = Beam(vec2(30, 200.3), vec2(690, 200.3 + F32(each(0..60)) * 0.1), 1.4, :steel)
  expect beam.cells() == grid.cells_around(
    Vec2.zero(),
    vec2(999, 999),
    cell => beam.distance_to(cell.center()) <= 0.25,
  )
}
