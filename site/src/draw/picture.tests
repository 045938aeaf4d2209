import ../game { secret_round }

const style: [u8] = embed "../../style.css"

test "each layer that a round can have has a color of its own, in the picture and in the key" {
  for k in 0..most_winds {
    expect layer_colors.count(color => color == layer_colors[k]) == 1
    expect style.contains(".verdicts li:nth-child({k + 1}) \{ color:")
  }
}

test "a round's picture has no fog, and no arrow or color for a wind until it's guessed" {
  var game = Game(each(1, 2))
  settings = Controls { mode: :guess, guess: 123 }
  while game.phase() == :growing {
    hidden = game_extras(game, settings)
    expect hidden == Extras { pieces: game.sculpture(), barbs: [] }
    game.work()
  }

  layers = copy secret_round(game).night.layers
  var dyes = List<Dye>(), arrows = List<Arrow>()
  for k, layer in layers.reversed() {
    expect game_extras(game, settings) == Extras {
      pieces: game.sculpture(),
      barbs: secret_round(game).night.scene.plumage.barbs,
      dyes,
      arrows: arrows + [Arrow(123, dial.amber)],
    }

    game.guess((layer.wind + 10) % 360)
    dyes.push(Dye { from: layer.from, to: layer.to, color: layer_colors[k] })
    arrows.push(Arrow(layer.wind, layer_colors[k] * 1.6))
  }

  solved = game_extras(game, settings)
  expect solved.dyes == dyes and solved.arrows == arrows and arrows.size == 2
}
