import ../compass { degrees_between }
import ../game { morning_of, secret_round }
import ../grid { Bearing }
import ../night { is_in_the_middle }
import ../puzzle

const style: [u8] = embed "../../style.css"

test "each layer that a round can have has a color of its own, in the picture and in the key" {
  for k in 0..most_winds {
    expect layer_colors.count(color => color == layer_colors[k]) == 1
    expect style.contains(".verdicts li:nth-child({k + 1}) \{ color:")
  }
}

test "a round's picture has no fog, and no arrow or color for a wind until it's guessed" {
  var game = Game(each(1, 2))
  settings = Controls { mode: :guess, guess: 23 }
  while game.phase() == :growing {
    hidden = game_foreground(game, settings)
    expect hidden == Foreground { pieces: game.sculpture(), barbs: [] }
    game.work()
  }

  layers = copy secret_round(game).night.layers
  var dyes = List<Dye>(), arrows = List<Arrow>()
  for k, layer in layers.reversed() {
    expect game_foreground(game, settings) == Foreground {
      pieces: game.sculpture(),
      barbs: secret_round(game).night.scene.plumage.barbs,
      dyes,
      arrows: arrows + [Arrow(23, dial.amber)],
    }

    game.guess((layer.wind + 10) % 360)
    dyes.push(Dye { span: Span { from: layer.from, to: layer.to }, color: layer_colors[k] })
    arrows.push(Arrow(layer.wind, layer_colors[k] * 1.6))
  }

  solved = game_foreground(game, settings)
  expect solved.dyes == dyes and solved.arrows == arrows and arrows.size == 2
}

const in_guess = Controls { mode: :guess }

fn seen(game: Game) -> Foreground { game_foreground(game, in_guess) }

// The wind that froze each of these barbs.
fn winds_of(game: Game, barbs: [Span]) -> List<Bearing> {
  crystals = secret_round(game).night.scene.storm.summit.crystals
  barbs.flat_map(span => crystals[span.from..span.to].map(crystal => crystal.wind))
}

fn white_winds(game: Game) -> List<Bearing> { winds_of(game, seen(game).white_spans()) }

fn gray_winds(game: Game) -> List<Bearing> { winds_of(game, seen(game).unasked_ice) }

test "a gust that's one crystal short of being asked about isn't white" {
  game = morning_of(3, 27)
  crystals = secret_round(game).night.scene.storm.summit.crystals
  in_the_middle = crystals.filter(crystal => is_in_the_middle(crystal.cell))
  expect [56, 296, 349].map(wind => in_the_middle.count(one => one.wind == wind))
    == [499, 1938, 1645]
  expect game.report().visible_winds == 2
  expect white_winds(game).count(wind => wind == 56) == 0
  expect white_winds(game).size == crystals.count(crystal => crystal.wind != 56)

  // The rest of its 1,700 crystals are on the ground.
  expect gray_winds(game) == List.filled(1700, Bearing(56)) and game.report().has_unasked_ice
}

test "a gust stays gray and has no arrow once the round is solved, and as it's replayed" {
  var game = morning_of(3, 27)
  game.guess(296)
  expect Set.of(white_winds(game)) == Set.of([Bearing(349)])
  game.guess(349)
  expect game.report().verdicts.map(verdict => verdict.points()) == [100, 100]
  expect white_winds(game).is_empty() and gray_winds(game) == List.filled(1700, Bearing(56))
  expect seen(game).dyes.size == 2 and seen(game).arrows.size == 2

  game.replay()
  crystals = copy secret_round(game).night.scene.storm.summit.crystals
  while game.barbs_shown().size < crystals.size {
    game.tick()
    grown = crystals[..game.barbs_shown().size].map(crystal => crystal.wind)
    expect white_winds(game).is_empty() and gray_winds(game) == grown.filter(wind => wind == 56)
  }
}

test "a night whose winds all left enough has no gray ice" {
  game = morning_of(5, 1)
  expect game.report().visible_winds == 4 and not game.report().has_unasked_ice
  expect gray_winds(game).is_empty() and white_winds(game).size == game.barbs_shown().size
}

test "a trial's layers have their colors and arrows in the order that they blew, and an unasked wind has neither" {
  night = puzzle.morning_of(puzzle.on_the_station([(45, 8), (0, 1), (-60, 8)]))
  foreground = morning_foreground(night)
  crystals = night.scene.storm.summit.crystals
  expect foreground.arrows == [Arrow(45, layer_colors[0] * 1.6), Arrow(300, layer_colors[1] * 1.6)]
  expect foreground.dyes.map(dye => (crystals[dye.span.from].wind, dye.color))
    == [(45, layer_colors[0]), (300, layer_colors[1])]
  expect foreground.unasked_ice.flat_map(span => crystals[span.from..span.to])
    == crystals.filter(crystal => crystal.wind == 0)
  expect foreground.barbs.size == crystals.size and foreground.white_spans().is_empty()
}

test "a trial's morning outlines the middle just when a wind isn't asked about" {
  seconds = each(1, 8)
  night = puzzle.morning_of(puzzle.on_the_station([(-60, 8), (45, seconds)]))
  expect morning_foreground(night).outlines_middle == (seconds == 1)
}

test "while winds are set, the pieces are bare and each wind has an arrow" {
  world = World(1)
  expect planner_foreground(world, Forecast {}) == Foreground {
    pieces: world.studio.scene.pieces,
    barbs: [],
    arrows: [Arrow(45, dial.pale), Arrow(300, dial.amber)],
  }
}

// A color's place on the color wheel, in degrees. It fails for one that's near to gray or white.
fn hue_of(color: Rgb) -> Bearing {
  chroma = vec2(color.r - (color.g + color.b) / 2, (color.g - color.b) * 0.866)
  expect chroma.length() > max(color.r, max(color.g, color.b)) / 2
  compass.bearing_of(chroma)
}

fn color_in_key(layer: Int) -> Rgb {
  rule = style.cut_bytes("li:nth-child({layer + 1}) \{ color: #").1 else panic("it has no rule")
  shading.srgb(u32(rule[..6].parse_digits(16) else panic("that's no color")))
}

test "the layers' hues are far apart, none is grayish, and the key's match the picture's" {
  for later, color in layer_colors {
    (in_ice, in_key) = (hue_of(exposed(color * 1.6)), hue_of(color_in_key(later)))
    expect degrees_between(in_ice, in_key) < 20
    for earlier in 0..later {
      expect degrees_between(in_ice, hue_of(exposed(layer_colors[earlier] * 1.6))) >= 60
      expect degrees_between(in_key, hue_of(color_in_key(earlier))) >= 60
    }
  }
}
