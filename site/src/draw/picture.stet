// Draws a frame, from far to near.
import browser
import gpu
import graphics { Frame, RenderPass, Texture }
import shading { Camera2d, Rgb, Vec2, black, exp, noise, rgb, transparent, vec2, white }
import ../beam { Beam }
import ../camera
import ../controls { Controls }
import ../forecast { Forecast }
import ../game { Game }
import ../limits { most_winds }
import ../night { Layer, Night }
import ../pieces { Piece }
import ../plumage { Barb }
import ../spans { Span }
import ../studio { Studio }
import ../world { World }
import ./dial { Arrow }
import ./fog { Mote }
import ./ice { Dye }
import ./land
import ./light { Light }
import ./middle
import ./sky

// The colors of a round's layers, in the order that they're uncovered. style.css has them too.
// The yellow is last, since the amber arrow has gone by then.
const layer_colors: [Rgb; most_winds] = [
  rgb(0.04, 0.7, 1.2), rgb(1, 0.05, 0.25), rgb(0.05, 0.8, 0.08), rgb(1.3, 0.85, 0.02),
]

pub fn draw(world: World, controls: Controls, canvas: HTMLCanvasElement) {
  var frame = Frame.new(canvas)
  seen = camera.view_for(F32(frame.width) / F32(frame.height))
  day = shading.smoothstep(0, 1, world.day)
  light = Light { time: world.seconds(), day, seen, pixel: seen.size.y / F32(frame.height) }
  foreground = match controls.mode {
    :grow => studio_foreground(world.studio, controls)
    :guess => game_foreground(world.game_shown(), controls)
    :set => planner_foreground(world, controls.forecast)
  }

  lamps = gpu.Buffer.of(foreground.pieces.filter_map(piece => piece.lamp))
  motes = gpu.Buffer.of(foreground.motes)

  lamplight = land.render_lamplight(edit frame, lamps, light)
  wisps = fog.render_wisps(edit frame, motes, light)
  dyes = foreground.white_spans().map(span => Dye { span, color: white }) + foreground.dyes
  barbs = ice.render_barbs(edit frame, foreground.barbs, foreground.falling, dyes, light)
  picture = frame.render_to_texture(frame.width, frame.height, transparent, (edit pass) => {
    pass.camera = seen
    pass.fill(pixel => sky.color_at(pixel.position_2d(), light))
    fog.draw_mist(edit pass, wisps, light, lamplight)
    fog.draw_streaks(edit pass, motes, F32(controls.weather.coarseness) / 100, light)
    land.draw(
      edit pass,
      foreground.pieces.flat_map(piece => piece.drawn()) + foreground.draft,
      light,
      lamplight,
    )
    ice.draw_unasked(edit pass, foreground.barbs, foreground.unasked_ice)
    ice.draw(edit pass, barbs, light, lamplight)
    for dye in dyes {
      ice.draw_glints(edit pass, dye.pick(foreground.barbs), dye.color, light)
    }

    fog.draw_veil(edit pass, world.veil, light)
    land.draw_glare(edit pass, lamps, light)
    if foreground.outlines_middle { middle.draw_outline(edit pass, light) }
    dial.draw(edit pass, foreground.arrows, light)
  })

  show(frame, picture)
}

// All that a mode puts in front of the sky and the mountain: its pieces, ice, fog and arrows.
data Foreground {
  pieces: [Piece],
  barbs: [Barb],
  falling: List<Barb> = [],
  motes: List<Mote> = [],
  draft: List<Beam> = [],
  dyes: List<Dye> = [],
  unasked_ice: List<Span> = [],
  arrows: List<Arrow> = [],
  outlines_middle: Bool = false,
}

// No barb is drawn white under another color, since that would show around its edges.
fn Foreground.white_spans(self) -> List<Span> {
  spans.gaps(@unasked_ice + @dyes.map(dye => dye.span), @barbs.size)
}

fn Foreground.uncover(edit self, layer: Layer, color: Rgb) {
  @dyes.push(Dye { span: layer.span(), color })
  @arrows.push(Arrow(layer.wind, color * 1.6))
}

fn studio_foreground(studio: Studio, controls: Controls) -> Foreground {
  Foreground {
    pieces: studio.scene.pieces,
    barbs: studio.scene.plumage.barbs,
    falling: studio.scene.plumage.falling.map(shard => shard.barb),
    motes: studio.scene.storm.aloft.map(droplet => Mote(droplet)),
    draft: studio.drafted()?.drawn() else [],
    arrows: if controls.hour == :night { [Arrow(controls.weather.wind, dial.amber)] } else { [] },
  }
}

fn planner_foreground(world: World, forecast: Forecast) -> Foreground {
  if world.planner.morning() is some(night) {
    morning_foreground(night)
  } else {
    forecast_foreground(world.studio, forecast)
  }
}

// A trial's layers are colored in the order that they blew.
fn morning_foreground(night: Night) -> Foreground {
  claim result.dyes.map(dye => dye.span) == night.layers.map(layer => layer.span())
  claim every barb in 0..result.barbs.size {
    spans.covers(result.unasked_ice, barb)
      != any layer in night.layers { layer.from <= barb < layer.to }
  }

  // The middle is outlined just when some wind left too little there.
  claim if night.is_over() {
    result.outlines_middle == (night.layers.size < night.spells.size)
  }

  barbs = night.scene.plumage.barbs
  var foreground = Foreground {
    pieces: night.scene.pieces,
    barbs,
    unasked_ice: night.unasked_ice(barbs.size),
    outlines_middle: night.unasked_count() > 0,
  }

  for k, layer in night.layers { foreground.uncover(layer, layer_colors[k]) }
  foreground
}

// The chosen wind's arrow is drawn last, to lie over the others.
fn forecast_foreground(studio: Studio, forecast: Forecast) -> Foreground {
  var arrows = List<Arrow>()
  for k, wind in forecast.winds {
    if k != forecast.chosen { arrows.push(Arrow(wind.from, dial.pale)) }
  }

  arrows.push(Arrow(forecast.wind().from, dial.amber))
  Foreground { pieces: studio.scene.pieces, barbs: [], arrows }
}

// The game shows no droplets, since they'd give the wind away.
fn game_foreground(game: Game, controls: Controls) -> Foreground {
  // A player can trust the white ice: it's all that's left to guess, and nothing else.
  claim every barb in 0..result.barbs.size {
    spans.covers(result.white_spans(), barb) == game.is_left_to_guess(barb)
  }

  // The gray ice is all that isn't asked about, and none of it is ever dyed.
  claim every barb in 0..result.barbs.size {
    spans.covers(result.unasked_ice, barb) != game.is_asked_about(barb)
  }

  claim every dye in result.dyes {
    every barb in dye.span.from..dye.span.to { game.is_asked_about(barb) }
  }

  var foreground = Foreground {
    pieces: game.sculpture(),
    barbs: game.barbs_shown(),
    unasked_ice: game.unasked_ice_shown(),
  }

  for k, verdict in game.report().verdicts {
    invariant foreground.dyes.size == k
    invariant every j in 0..k {
      foreground.dyes[j].span == game.report().verdicts[j].layer.span()
    }

    foreground.uncover(verdict.layer, layer_colors[k])
  }

  if game.phase() == :guessing { foreground.arrows.push(Arrow(controls.guess, dial.amber)) }
  foreground
}

fn show(take frame: Frame, picture: Texture) {
  frame.render_to_screen(black, (edit pass) => pass.fill(pixel => {
    vignette = 1.1 - (pixel.uv - 0.5).length_squared() * 0.7
    grain = 0.98 + 0.04 * noise(vec2(pixel.x, pixel.y) - 0.5)
    exposed(pixel.sample(picture, pixel.uv).rgb() * (vignette * grain))
  }))
}

// Lets bright colors fade gently to white, as they do on film.
fn exposed(color: Rgb) -> Rgb { color.map(amount => 1 - exp(amount * -1.5)) }
