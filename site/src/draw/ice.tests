import random
import ../compass
import ../grid { Bearing }
import ../riddles
import ../round { Round }

// The wind that a player would read from these barbs: the way that their tips point, as they're
// drawn in the middle of the scene.
fn reading(barbs: [Barb]) -> Bearing {
  var total = Vec2.zero()
  for barb in barbs {
    quad = barb_quad(barb)
    if 240 < quad.center.x < 480 and 120 < quad.center.y < 350 { total += quad.across }
  }

  compass.bearing_of(total)
}

test "a barb is drawn long and thin, from its root out to a whiter tip" {
  lean = compass.upwind(each(0, 75, 270))
  barb = Barb { at: vec2(100, 100), lean, tone: 0.5 }
  quad = barb_quad(barb)
  expect (quad.center + quad.across - (barb.at + lean * 4.9)).length() < 0.01
  expect quad.down.length() * 5 < quad.across.length()
  expect barb_at(barb, vec2(0.8, 0.5)).r > barb_at(barb, vec2(0.2, 0.5)).r
}

// Reads each layer in turn, and returns the worst error.
fn play_by_eye(number: Int, seed: Int) -> Int {
  var rng = random.new(seed), played = Round(riddles.new_night(number, edit rng))
  while not played.night.is_over() { played.work() }
  layers = copy played.night.layers
  for layer in layers {
    guess = reading(played.night.scene.plumage.barbs[layer.from..layer.to])
    played.guess(guess)
  }

  expect layers.size >= 2 and played.night.unasked_count() <= 1
  expect played.verdicts.map(verdict => verdict.layer) == layers
  played.verdicts.map(verdict => verdict.error()).max() else panic("there were no layers")
}

// Nights 1 to 8 have every sculpture and every number of winds that the later ones have.
test "on each kind of night, a layer's drawn barbs point within 15 degrees of its answer" {
  number = each(1..=8)
  expect play_by_eye(number, number) <= 15
}

// Winds are 40 degrees apart or more, so a reading that's less than 20 out can't mistake them.
test "on 32 more nights, a player who follows a layer's drawn barbs uncovers that layer" {
  seed = each(100..132)
  expect play_by_eye(seed % 8 + 1, seed) < 20
}
