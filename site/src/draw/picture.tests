import ../game { morning_of, secret_round }
import ../night { is_in_plain_view }

const style: [u8] = embed "../../style.css"

test "each layer that a round can have has a color of its own, in the picture and in the key" {
  for k in 0..most_winds {
    expect layer_colors.count(color => color == layer_colors[k]) == 1
    expect style.contains(".verdicts li:nth-child({k + 1}) \{ color:")
  }
}

test "a round's picture has no fog, and no arrow or color for a wind until it's guessed" {
  var game = Game(each(1, 2))
  settings = Controls { mode: :guess, guess: 123 }
  while game.phase() == :growing {
    hidden = game_extras(game, settings)
    expect hidden == Extras { pieces: game.sculpture(), barbs: [] }
    game.work()
  }

  layers = copy secret_round(game).night.layers
  var dyes = List<Dye>(), arrows = List<Arrow>()
  for k, layer in layers.reversed() {
    expect game_extras(game, settings) == Extras {
      pieces: game.sculpture(),
      barbs: secret_round(game).night.scene.plumage.barbs,
      dyes,
      arrows: arrows + [Arrow(123, dial.amber)],
    }

    game.guess((layer.wind + 10) % 360)
    dyes.push(Dye { from: layer.from, to: layer.to, color: layer_colors[k] })
    arrows.push(Arrow(layer.wind, layer_colors[k] * 1.6))
  }

  solved = game_extras(game, settings)
  expect solved.dyes == dyes and solved.arrows == arrows and arrows.size == 2
}

// The winds that froze the barbs which are drawn white, with one entry for each barb.
fn white_winds(game: Game) -> List<Int> {
  extras = game_extras(game, Controls { mode: :guess })
  var winds = List<Int>()
  for k, crystal in secret_round(game).night.scene.storm.summit.crystals[..extras.barbs.size] {
    if not extras.dyes.any(dye => dye.from <= k < dye.to) { winds.push(crystal.wind) }
  }

  winds
}

test "a gust that's one crystal short of being asked about isn't white" {
  game = morning_of(3, 27)
  crystals = secret_round(game).night.scene.storm.summit.crystals
  in_the_middle = crystals.filter(crystal => is_in_plain_view(crystal.cell))
  expect [56, 296, 349].map(wind => in_the_middle.count(one => one.wind == wind))
    == [499, 1938, 1645]
  expect game.report().visible_winds == 2
  expect white_winds(game).count(wind => wind == 56) == 0
  expect white_winds(game).size == crystals.count(crystal => crystal.wind != 56)
}
