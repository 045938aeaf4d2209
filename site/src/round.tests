import ./night { Spell }
import ./pieces
import ./scene { Scene }

fn points(guess: Bearing, wind: Bearing) -> Int {
  Verdict { guess, layer: Layer { wind, from: 0, to: 0 } }.points()
}

test points {
  90, 90  => 100
  85, 90  => 100
  96, 90  => 96
  355, 10 => 60
  60, 90  => 0
  270, 90 => 0
}

test "each guess uncovers the nearest wind that's left, and never the unasked one" {
  spells = [
    Spell { wind: 280, ticks: 200 },
    Spell { wind: 0, ticks: 20 },
    Spell { wind: 70, ticks: 200 },
  ]
  var round = Round(Night(Scene(pieces.weather_station(), 1), spells))
  while not round.night.is_over() {
    round.guess(280)
    round.work()
  }

  expect round.verdicts.is_empty()
  for guess in [0, 70, 0] { round.guess(guess) }
  expect round.verdicts.map(verdict => (verdict.guess, verdict.layer.wind)) == [(0, 70), (70, 280)]
}
