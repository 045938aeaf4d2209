import shading { vec2 }
import ./grid
import ./pieces { Kind }
import ./puzzle { on_the_station }
import ./sketch { Sketch }

pub const page = "https://example.com/"

pub fn opening() -> Puzzle { on_the_station([(-60, 8), (45, 8)]) }

// The part of a puzzle's link that follows the #.
pub fn fragment_of(puzzle: Puzzle) -> Text { fragment_for(puzzle) }

test "a link opens as the puzzle that it was made from" (puzzle: Puzzle) {
  address = to(page, puzzle) else return
  fragment = address.strip_prefix("{page}#") else panic("it leads somewhere else")
  expect open(page, fragment) == if puzzle.close_winds() is none { :night(puzzle) } else { :damage }
}

test "a link that's cut short anywhere is damaged" {
  fragment = fragment_for(opening())
  expect open(page, fragment) == :night(opening())
  for size in 1..fragment.size { expect open(page, fragment.bytes[..size]) == :damage }
}

test "a link with any one character changed, dropped or added is damaged" {
  fragment = fragment_for(opening()).into_bytes()
  for at, was in fragment {
    (before, after) = (fragment[..at], fragment[at + 1..])
    expect open(page, concat([before, after])) == :damage
    for typed in u8(' ')..='~' {
      expect open(page, concat([before, [typed, was], after])) == :damage
      if typed != was {
        expect open(page, concat([before, [typed], after])) == :damage
      }
    }
  }
}

test "a link with two neighboring characters swapped is damaged" {
  fragment = fragment_for(opening()).into_bytes()
  for at in 1..fragment.size {
    var swapped = copy fragment
    swapped.swap(at - 1, at)
    if swapped != fragment { expect open(page, swapped) == :damage }
  }
}

test "a label in capitals is damaged, whatever follows it" {
  sealed = fragment_for(opening())[label.size..]
  expect open(page, each("NIGHT", "Night", "nighT") + each("", "fall", "={sealed}".bytes))
    == :damage
}

test "an address with no night in it isn't damaged" {
  expect open(
    page,
    each("", "top", "nigel", "NIGH", "tonight", "utm_source=a-newsletter-about-the-hills"),
  ) == :nothing
}

// A wire whose lengths are all as short as Grow keeps, but for a last one that's shorter still.
fn slow_wire(lengths: Int) -> Sketch {
  bends = List.filled_by(lengths + 1, k => vec2(F32(100 + k % 2 * 6), 100))
  Sketch(:wire, bends + [vec2(103, 100)])
}

fn summit_of(take sketches: List<Sketch>) -> Puzzle {
  Puzzle { ..on_the_station([(-90, 10), (-30, 10), (30, 10), (90, 10)]), sketches, seed: 1 << 62 }
}

test "twenty pieces fit, with wire that's twice the scene's width, even on a long address" {
  wires = each(1, 2, 10, 20)
  others = List.filled(20 - wires, Sketch(each(Kind.all), [vec2(100, 100), vec2(600, 300)]))
  puzzle = summit_of(List.filled(wires, slow_wire(2 * grid.width / 6 / wires)) + others)
  expect to(page.pad_end(700, 'x'), puzzle) is not none
}

test "a link may have 4,000 characters, and no more" {
  puzzle = summit_of([slow_wire(340)])
  fragment = fragment_for(puzzle)
  (fits, too_long) =
    (page.pad_end(3999 - fragment.size, 'x'), page.pad_end(4000 - fragment.size, 'x'))
  expect to(fits, puzzle)?.size == 4000 and open(fits, fragment) == :night(puzzle)
  expect to(too_long, puzzle) is none and open(too_long, fragment) == :damage
}

// These are written as a Puzzle is, and have none of its limits.
pub data ForgedSketch { kind: Kind = :mast, xs: List<F32> = [360, 360], ys: List<F32> = [176, 176] }
pub data ForgedWind { from: Int, seconds: Int = 8 }

pub data Forgery {
  sketches: List<ForgedSketch> = [ForgedSketch {}],
  winds: List<ForgedWind> = [ForgedWind { from: 300 }, ForgedWind { from: 45 }],
  seed: Int = 1,
}

Forgery is bytes.Bytes

fn sealed_fragment(data: [u8]) -> Text {
  body = codec.base64_url(data)
  "{label}{seal(body)}{body}"
}

pub fn forge(forgery: Forgery) -> Text { sealed_fragment(bytes.encode(forgery)) }

test "a hand-made link is damaged if its winds break a limit" {
  expect open(page, forge(Forgery {})) is :night(_)
  broken: List<List<(Int, Int)>> = [
    [],
    [(300, 8)],
    [(270, 8), (315, 8), (0, 8), (45, 8), (90, 8)],
    [(300, 0), (45, 8)],
    [(300, 11), (45, 8)],
    [(300, -1), (45, 8)],
    [(269, 8), (45, 8)],
    [(300, 8), (91, 8)],
    [(300, 8), (360, 8)],
    [(-60, 8), (45, 8)],
    [(300, 8), (339, 8)],
    [(341, 8), (90, 8), (20, 8)],
  ]
  for winds in broken {
    forged = Forgery { winds: winds.map(((from, seconds)) => ForgedWind { from, seconds }) }
    expect open(page, forge(forged)) == :damage
  }
}

test "a hand-made link is damaged if no drag could have drawn one of its pieces" {
  drawn = each(
    ForgedSketch { xs: [29.9, 360] },
    ForgedSketch { xs: [360, 690.1] },
    ForgedSketch { ys: [176, -1e30] },
    ForgedSketch { ys: [176, 540.1] },
    ForgedSketch { xs: [360, F32.nan()] },
    ForgedSketch { ys: [F32.infinity(), 176] },
    ForgedSketch { xs: [100, 200, 300], ys: [100, 200, 300] },
    ForgedSketch { kind: :wire, xs: [100, 200, 300] },
    ForgedSketch { kind: :wire, xs: [100], ys: [100] },
    ForgedSketch { kind: :wire, xs: [], ys: [] },
  )
  expect open(page, forge(Forgery { sketches: [drawn] })) == :damage
}

test "whatever byte is forged under a good seal, the link is refused or its night begins" (
  at: u8,
  byte: u8,
) {
  set_time_limit(3m)
  var data = bytes.encode(opening())
  data[Int(at) % data.size] = byte
  match open(page, sealed_fragment(data)) {
    :night(puzzle) => puzzle.night().tick()
    other => expect other == :damage
  }
}

// A change to the format, the pieces or the fog would change the nights that people have been sent.
test "a link that has been sent still grows the same ice" {
  sent = concat([
    "night=AKIbFYo0g2QJay7p7KICuBVcqxksAQgYLQikA1A7fz7a0MCX-vACAADcQgAASEPwAjzlz0NYZbpDwBiH8AIA",
    "AJFDAAB6Q_ACAAChQwAAoUPAE9rwAgAAtEMAALRD8AIAADBDAAAwQ8B7iPACAADuQwAA7kPwAhsDxkMbA8ZDAQ",
  ])
  :night(opened) = open(page, sent) else panic("it's refused")
  night = puzzle.morning_of(opened)
  expect night.layers.map(layer => (layer.wind, layer.to)) == [(300, 7025), (45, 15_178)]
  expect night.scene.storm.summit.crystals.sum(crystal => crystal.cell.index()) == 3_925_264_654
}

// Another that has been sent, with four winds of ten seconds on the opening summit.
pub const sent_with_four_winds: Text = "night=AKx-lueOg2QJay7p7KQCuBVcqxkOAQoZSgEKGB4KGFoK"
  + "pANQO38-2tDAl_rwAgAA3EIAAEhD8AI85c9DWGW6Q8AYh_ACAACRQwAAekPwAgAAoUMAAK"
  + "FDwBPa8AIAALRDAAC0Q_ACAAAwQwAAMEPAe4jwAgAA7kMAAO5D8AIbA8ZDGwPGQxjk"

test "a link with four winds that has been sent still grows as many crystals" {
  :night(opened) = open(page, sent_with_four_winds) else panic("it's refused")
  night = puzzle.morning_of(opened)
  expect night.scene.crystal_count() == 34_461
  expect night.layers.map(layer => layer.wind) == [270, 330, 30, 90]
}

// As many of the slowest pieces to lay out as a link has room for.
pub fn heaviest(kind: Kind) -> Puzzle {
  corners = [vec2(30, 30), vec2(690, 390)]
  var puzzle = opening()
  for count in 1..1000 {
    sketches: List<Sketch> = if kind == :wire {
      [Sketch(kind, List.filled_by(count + 1, k => vec2(30, 30) + vec2(660, 510) * F32(k % 2)))]
    } else {
      List.filled(count, Sketch(kind, if kind == :mast { corners.reversed() } else { corners }))
    }

    longer = Puzzle { ..puzzle, sketches }
    if to(page, longer) is none { break }
    puzzle = longer
  }

  puzzle
}

test "the heaviest links open, and their nights end" {
  set_time_limit(3m)
  :night(opened) = open(page, fragment_for(heaviest(each(Kind.all)))) else panic("it's refused")
  expect opened.sketches.sum(drawn => drawn.xs.size) > 250 and puzzle.morning_of(opened).is_over()
}
