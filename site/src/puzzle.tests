import ./compass
import ./night { is_in_the_middle }
import ./sketch

// Each wind is given as its tilt from overhead, and its seconds.
pub fn winds_of(given: [(Int, Int)]) -> Winds {
  given.map(((tilt, seconds)) => Wind { from: compass.from_tilt(tilt), seconds })
}

pub fn on_the_station(winds: [(Int, Int)], seed: Int = 1) -> Puzzle {
  Puzzle { sketches: sketch.weather_station(), winds: winds_of(winds), seed }
}

pub fn morning_of(puzzle: Puzzle) -> Night {
  var night = puzzle.night()
  while not night.is_over() { night.tick() }
  night
}

// Each count is of one wind's crystals. It's only rough, since that varies a little with the fog.
fn expect_in_the_middle(night: Night, counts: [Int]) {
  ice = night.scene.storm.summit.crystals.filter(crystal => is_in_the_middle(crystal.cell))
  for k, count in counts {
    expect (ice.count(crystal => crystal.wind == night.spells[k].wind) - count).abs()
      < 100 + count / 10
  }
}

test "the two starting winds leave about 2,700 and 2,600 crystals on the opening summit" {
  night = morning_of(on_the_station([(-60, 8), (45, 8)], seed: each(1..=3)))
  expect night.layers.map(layer => layer.wind) == [300, 45]
  expect_in_the_middle(night, [2700, 2600])
}

test "a second of wind leaves about 300 crystals, which is too few" {
  seed = each(1..=3)
  overhead = morning_of(on_the_station([(-60, 8), (0, 1), (45, 8)], seed: seed))
  expect overhead.layers.map(layer => layer.wind) == [300, 45]
  expect_in_the_middle(overhead, [2700, 300])

  east = morning_of(on_the_station([(-60, 8), (45, 1)], seed: seed))
  expect east.layers.map(layer => layer.wind) == [300]
  expect_in_the_middle(east, [2700, 300])
}

test "four winds of ten seconds are all asked about, and leave about 34,000 crystals" {
  night = morning_of(on_the_station([(-90, 10), (-30, 10), (30, 10), (90, 10)], seed: each(1..=3)))
  expect night.layers.size == 4 and 32_000 < night.scene.crystal_count() < 36_000
}

test "winds are too close at 39 degrees and not at 40, across overhead and in any order" {
  expect on_the_station([(-60, 8), (-21, 8)]).close_winds() == (0, 1)
  expect on_the_station([(-60, 8), (-20, 8)]).close_winds() is none
  expect on_the_station([(90, 8), (20, 8), (-90, 8), (-19, 8)]).close_winds() == (1, 3)
}
