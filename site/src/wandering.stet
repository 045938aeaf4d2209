// The wind when nobody is steering it. It blows in spells, from the west and the east in turn, and
// veers slowly through each, which curves the feathers.
import shading { mix, random }
import ./compass
import ./grid { Bearing }

const spell_ticks = 1100

// The wind one tick later. It never jumps, so it can take over from wherever a person left it.
pub fn next_wind(wind: Bearing, ticks: Int, seed: Int) -> Bearing {
  // It goes no lower than 15 degrees below the horizon, unless it was lower already.
  claim compass.tilt(result).abs() <= max(compass.tilt(wind).abs(), 105)

  spell = ticks / spell_ticks
  progress = F32(ticks % spell_ticks) / F32(spell_ticks)
  lowness = mix(random(seed + spell * 2), random(seed + spell * 2 + 1), progress)
  goal = mix(30, 105, lowness).to_int_clamped(30, 105) * (if spell % 2 == 0 { -1 } else { 1 })
  compass.from_tilt(wind + (goal - compass.tilt(wind)).clamp(-1, 1))
}
