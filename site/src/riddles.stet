// Makes up the nights for the guessing game: something to grow ice on, and the winds to grow it.
import random { Rng }
import shading { Vec2, direction, vec2 }
import ./beam { Beam }
import ./compass
import ./ground
import ./limits { closest_winds, fewest_winds, horizon_tilt, most_winds }
import ./night { Night, Spell }
import ./pieces { Piece, crossarm, post }
import ./scene { Scene }

// `number` counts the nights from 1. Later ones have more winds.
pub fn new_night(number: Int, edit rng: Rng) -> Night {
  claim 2 <= result.spells.size <= 4 and result.layers.is_empty() and not result.is_over()
  claim every spell in result.spells { spell.wind <= 90 or spell.wind >= 270 }
  claim are_well_apart(result.spells)

  Night(Scene([sculpture(number, edit rng)], rng.below(1_000_000_000)), spells(number, edit rng))
}

spec fn are_well_apart(chosen: [Spell]) -> Bool {
  every later in 0..chosen.size {
    every earlier in 0..later {
      compass.degrees_between(chosen[earlier].wind, chosen[later].wind) >= 40
    }
  }
}

fn spells(number: Int, edit rng: Rng) -> List<Spell> {
  claim 2 <= result.size <= 4

  // The winds come from above the horizon, and no two are within 40 degrees.
  claim every spell in result { spell.wind <= 90 or spell.wind >= 270 }
  claim are_well_apart(result)

  count = (fewest_winds + number / 2).clamp(fewest_winds, most_winds)

  // The winds lie from west to east, and share out the room that they don't need to keep apart.
  room = 2 * horizon_tilt - (count - 1) * closest_winds
  shifts = List.filled_by(count, _ => rng.below(room + 1)).sorted()
  prove every shift in shifts { 0 <= shift <= room }
  var chosen = List.filled_by(count, k => Spell {
    wind: compass.from_tilt(-horizon_tilt + k * closest_winds + shifts[k]),
    ticks: u16(rng.between(1000, 1400) / count),
  })

  // From the third night on, one wind is only a gust, which may leave too little to ask about.
  if number >= 3 { chosen[rng.below(count)].ticks = u16(rng.between(30, 220)) }
  prove every k, spell in chosen {
    compass.tilt(spell.wind) == -horizon_tilt + k * closest_winds + shifts[k]
  }

  prove are_well_apart(chosen)
  rng.shuffle(edit chosen)
  chosen
}

fn sculpture(number: Int, edit rng: Rng) -> Piece {
  match number % 4 {
    1 => cross()
    2 => wheel(rng.between(5, 7))
    3 => larch(edit rng)
    else => Piece(:mast, Vec2.zero(), vec2(ground.middle, 190))
  }
}

fn cross() -> Piece {
  (joint, arm) = (vec2(ground.middle, 256), vec2(46, 0))
  Piece { beams: [post(joint - vec2(0, 48), 5, :wood), Beam(joint - arm, joint + arm, 5, :wood)] }
}

// A wind pump that has frozen fast.
fn wheel(blades: Int) -> Piece {
  hub = vec2(ground.middle, 250)
  var beams = crossarm(hub + vec2(0, 88), 22)
  beams.push(post(hub, 3, :steel))
  for blade in 0..blades {
    out = direction(F32(blade * 360 / blades - 90).to_radians())
    beams.push(Beam(hub, hub + out * 50, 1.5, :steel))
    beams.push(Beam(hub + out * 30, hub + out * 54, 6, :red))
  }

  Piece { beams }
}

// A dead tree, whose branches turn up at the ends.
fn larch(edit rng: Rng) -> Piece {
  top = vec2(ground.middle, 196)
  var beams: List<Beam> = [post(top, 2, :wood), post(top + vec2(0, 70), 4, :wood)]
  for k in 1..=7 {
    root = top + vec2(0, F32(k * 18 + rng.below(9)))
    reach = F32((14 + k * 5 + rng.below(14)) * (if k % 2 == 0 { 1 } else { -1 }))
    elbow = root + vec2(reach * 0.65, 5)
    beams.push(Beam(root, elbow, 2, :wood))
    beams.push(Beam(elbow, root + vec2(reach, -5), 1.4, :wood))
  }

  Piece { beams }
}
