// Draws a frame, from far to near.
import browser
import gpu
import graphics { Frame, RenderPass, Texture }
import shading { Camera2d, Rgb, Vec2, black, exp, noise, rgb, transparent, vec2, white }
import ../beam { Beam }
import ../camera
import ../controls { Controls }
import ../forecast { Forecast }
import ../game { Game }
import ../night { Layer, Night }
import ../pieces { Piece }
import ../plumage { Barb }
import ../riddles { most_winds }
import ../spans { Span }
import ../studio { Studio }
import ../world { World }
import ./dial { Arrow }
import ./fog { Mote }
import ./ice { Dye }
import ./land
import ./light { Light }
import ./middle
import ./sky

// The colors of a round's layers, in the order that they're uncovered. style.css has them too.
// The yellow is last, since the amber arrow has gone by then.
const layer_colors: [Rgb; most_winds] = [
  rgb(0.04, 0.7, 1.2), rgb(1, 0.05, 0.25), rgb(0.05, 0.8, 0.08), rgb(1.3, 0.85, 0.02),
]

pub fn draw(world: World, controls: Controls, canvas: HTMLCanvasElement) {
  var frame = Frame.new(canvas)
  seen = camera.view_for(F32(frame.width) / F32(frame.height))
  day = shading.smoothstep(0, 1, world.day)
  light = Light { time: world.seconds(), day, seen, pixel: seen.size.y / F32(frame.height) }
  extras = match controls.mode {
    :grow => studio_extras(world.studio, controls)
    :guess => game_extras(world.game_shown(), controls)
    :set => setting_extras(world, controls.forecast)
  }

  lamps = gpu.Buffer.of(extras.pieces.filter_map(piece => piece.lamp))
  motes = gpu.Buffer.of(extras.motes)

  lamplight = land.render_lamplight(edit frame, lamps, light)
  wisps = fog.render_wisps(edit frame, motes, light)
  dyes = extras.white_spans().map(span => Dye { span, color: white }) + extras.dyes
  barbs = ice.render_barbs(edit frame, extras.barbs, extras.falling, dyes, light)
  picture = frame.render_to_texture(frame.width, frame.height, transparent, (edit pass) => {
    pass.camera = seen
    pass.fill(pixel => sky.color_at(pixel.position_2d(), light))
    fog.draw_mist(edit pass, wisps, light, lamplight)
    fog.draw_streaks(edit pass, motes, F32(controls.weather.coarseness) / 100, light)
    land.draw(
      edit pass,
      extras.pieces.flat_map(piece => piece.drawn()) + extras.draft,
      light,
      lamplight,
    )
    ice.draw_gusts(edit pass, extras.barbs, extras.gusts)
    ice.draw(edit pass, barbs, light, lamplight)
    for dye in dyes {
      ice.draw_glints(edit pass, dye.pick(extras.barbs), dye.color, light)
    }

    fog.draw_veil(edit pass, world.veil, light)
    land.draw_glare(edit pass, lamps, light)
    if extras.outlines_middle { middle.draw_outline(edit pass, light) }
    dial.draw(edit pass, extras.arrows, light)
  })

  show(frame, picture)
}

// The parts of the picture that differ between the modes.
data Extras {
  pieces: [Piece],
  barbs: [Barb],
  falling: List<Barb> = [],
  motes: List<Mote> = [],
  draft: List<Beam> = [],
  dyes: List<Dye> = [],
  gusts: List<Span> = [],
  arrows: List<Arrow> = [],
  outlines_middle: Bool = false,
}

// No barb is drawn white under another color, since that would show around its edges.
fn Extras.white_spans(self) -> List<Span> {
  spans.gaps(@gusts + @dyes.map(dye => dye.span), @barbs.size)
}

fn Extras.uncover(edit self, layer: Layer, color: Rgb) {
  @dyes.push(Dye { span: layer.span(), color })
  @arrows.push(Arrow(layer.wind, color * 1.6))
}

fn studio_extras(studio: Studio, controls: Controls) -> Extras {
  Extras {
    pieces: studio.scene.pieces,
    barbs: studio.scene.plumage.barbs,
    falling: studio.scene.plumage.falling.map(shard => shard.barb),
    motes: studio.scene.storm.aloft.map(droplet => Mote(droplet)),
    draft: studio.drafted()?.drawn() else [],
    arrows: if controls.hour == :night { [Arrow(controls.weather.wind, dial.amber)] } else { [] },
  }
}

fn setting_extras(world: World, forecast: Forecast) -> Extras {
  if world.planner.morning() is some(night) {
    morning_extras(night)
  } else {
    forecast_extras(world.studio, forecast)
  }
}

// A trial's layers are colored in the order that they blew.
fn morning_extras(night: Night) -> Extras {
  claim result.dyes.map(dye => dye.span) == night.layers.map(layer => layer.span())
  claim every barb in 0..result.barbs.size {
    spans.covers(result.gusts, barb) != any layer in night.layers { layer.from <= barb < layer.to }
  }

  // The middle is outlined just when some wind left too little there.
  claim if night.is_over() {
    result.outlines_middle == (night.layers.size < night.spells.size)
  }

  barbs = night.scene.plumage.barbs
  var extras = Extras {
    pieces: night.scene.pieces,
    barbs,
    gusts: spans.gaps(night.layers.map(layer => layer.span()), barbs.size),
    outlines_middle: night.faint_count() > 0,
  }

  for k, layer in night.layers { extras.uncover(layer, layer_colors[k]) }
  extras
}

// The chosen wind's arrow is drawn last, to lie over the others.
fn forecast_extras(studio: Studio, forecast: Forecast) -> Extras {
  var arrows = List<Arrow>()
  for k, wind in forecast.winds {
    if k != forecast.chosen { arrows.push(Arrow(wind.from, dial.pale)) }
  }

  arrows.push(Arrow(forecast.wind().from, dial.amber))
  Extras { pieces: studio.scene.pieces, barbs: [], arrows }
}

// The game shows no droplets, since they'd give the wind away.
fn game_extras(game: Game, controls: Controls) -> Extras {
  // A player can trust the white ice: it's all that's left to guess, and nothing else.
  claim every barb in 0..result.barbs.size {
    spans.covers(result.white_spans(), barb) == game.is_left_to_guess(barb)
  }

  // The gray ice is all that isn't asked about, and none of it is ever dyed.
  claim every barb in 0..result.barbs.size {
    spans.covers(result.gusts, barb) != game.is_asked_about(barb)
  }

  claim every dye in result.dyes {
    every barb in dye.span.from..dye.span.to { game.is_asked_about(barb) }
  }

  var extras = Extras {
    pieces: game.sculpture(),
    barbs: game.barbs_shown(),
    gusts: game.gusts_shown(),
  }

  for k, verdict in game.report().verdicts {
    invariant extras.dyes.size == k
    invariant every j in 0..k {
      extras.dyes[j].span == game.report().verdicts[j].layer.span()
    }

    extras.uncover(verdict.layer, layer_colors[k])
  }

  if game.phase() == :guessing { extras.arrows.push(Arrow(controls.guess, dial.amber)) }
  extras
}

fn show(take frame: Frame, picture: Texture) {
  frame.render_to_screen(black, (edit pass) => pass.fill(pixel => {
    vignette = 1.1 - (pixel.uv - 0.5).length_squared() * 0.7
    grain = 0.98 + 0.04 * noise(vec2(pixel.x, pixel.y) - 0.5)
    exposed(pixel.sample(picture, pixel.uv).rgb() * (vignette * grain))
  }))
}

// Lets bright colors fade gently to white, as they do on film.
fn exposed(color: Rgb) -> Rgb { color.map(amount => 1 - exp(amount * -1.5)) }
