import shading { vec2 }
import ./puzzle { on_the_station }
import ./sketch { Sketch }

fn findings_of(puzzle: Puzzle) -> Findings {
  var trial = Trial(puzzle, link.page)
  while trial.is_growing() {
    expect trial.outcome() is :growing(_) and trial.morning() is none
    trial.work()
  }

  :morning(found) = trial.outcome() else panic("it was refused")
  found
}

test "there's a link just when two winds are asked about" {
  with_a_short_wind = on_the_station([(-60, 8), (0, 1), (45, 8)])
  expect findings_of(with_a_short_wind) == Findings {
    is_asked: [true, false, true],
    link: link.to(link.page, with_a_short_wind),
    might_need_longer: true,
  }

  expect findings_of(on_the_station([(-60, 8), (45, 1)]))
    == Findings { is_asked: [true, false], link: none, might_need_longer: true }
  bare = findings_of(Puzzle { ..link.opening(), sketches: [] })
  expect bare.is_asked is [false, _] and bare.link is none
}

test "a longer wind is thought of only for one that isn't asked about and is under 10 seconds" {
  fence = Sketch(:fence, [vec2(200, 140), vec2(520, 140)])
  (first, second) = (each(9, 10), each(9, 10))
  winds = puzzle.winds_of([(-30, first), (30, second)])
  sheltered = Puzzle { sketches: sketch.weather_station() + [fence], winds, seed: 1 }
  expect findings_of(sheltered)
    == Findings { is_asked: [true, false], link: none, might_need_longer: second < 10 }
}

test "a summit that doesn't fit is refused before anything grows" {
  hut = Sketch(:hut, [vec2(300, 300), vec2(300, 300)])
  trial = Trial(Puzzle { ..link.opening(), sketches: List.filled(130, hut) }, link.page)
  expect trial.outcome() == :refused(:too_big) and not trial.is_growing()
}
