import ./night { Night, Spell }
import ./scene { Scene }

// Other tests may look at the answers, though the page can't.
pub fn secret_round(game: Game) -> read Round { game.round }

// A game that begins with this night, and has reached its morning.
pub fn morning_of(number: Int, seed: Int) -> Game {
  var rng = random.new(seed)
  var game = Game { round: Round(riddles.new_night(number, edit rng)), number, rng }
  while game.phase() == :growing { game.work() }
  game
}

test "the ice is hidden until morning, and the score carries over to the next night" {
  var game = Game(1)
  while game.phase() == :growing {
    expect game.crystals_shown() == 0
    before = game.report().percent_grown
    game.work()
    expect before <= game.report().percent_grown <= before + 9
  }

  // Neither of these does anything until the round is solved.
  game.next_night()
  game.replay()
  all = game.round.night.scene.crystal_count()
  expect game.report().number == 1 and game.crystals_shown() == all

  winds = game.round.night.layers.map(layer => layer.wind)
  game.guess(winds[1])
  game.guess((winds[0] + 10) % 360)
  game.replay()
  for _ in 0..replay_ticks / 2 { game.tick() }
  expect game.crystals_shown() == all / 2

  game.next_night()
  expect game.report() == Report { number: 2, score: 180, possible_score: 200 }
}

test "a gust is told of only from morning on, and only if it left any ice" {
  gust: u16 = each(0, 20)
  spells = [Spell { wind: 0, ticks: gust }, Spell { wind: 280, ticks: 200 }]
  night = Night(Scene(pieces.weather_station(), 1), spells)
  var game = Game { round: Round(night), rng: random.new(1) }
  while game.phase() == :growing {
    expect not game.report().has_unasked_ice
    game.work()
  }

  expect game.report().unasked_winds == 1 and game.report().has_unasked_ice == (gust > 0)
}
