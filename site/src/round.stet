// One round of the guessing game. The winds may be named in any order, since feathers on opposite
// sides of a mast don't show which came first.
import ./compass { degrees_between }
import ./grid { Bearing }
import ./night { Layer, Night }

// A guess, and the layer that it uncovered. The answer is the layer's wind.
pub data Verdict { guess: Bearing, layer: Layer }

pub const full_marks = 100

pub fn Verdict.error(self) -> Int { degrees_between(@guess, @layer.wind) }

// A guess within 5 degrees gets full marks, and one that's 30 out gets none.
pub fn Verdict.points(self) -> Int {
  spec out = degrees_between(@guess, @layer.wind)
  claim 0 <= result <= 100 and (result == 100) == (out <= 5) and (result == 0) == (out >= 30)

  (120 - @error() * 4).clamp(0, full_marks)
}

pub type Round {
  pub readonly night: Night,
  unguessed: List<Layer>,
  pub readonly verdicts: List<Verdict> = [],
}
  // It asks only about winds that left a visible layer, and answers with the wind that froze it.
  claim every layer in @unguessed { layer.is_fair(@night.scene.storm.summit.crystals) }
  claim every verdict in @verdicts { verdict.layer.is_fair(@night.scene.storm.summit.crystals) }
  // It asks as many questions as there are layers.
  claim @unguessed.size + @verdicts.size == @night.layers.size
  // Each layer is either still hidden, or has been uncovered by just one guess.
  claim every layer: Layer {
    @unguessed.count_of(layer) + @verdicts.count(verdict => verdict.layer == layer)
      == @night.layers.count_of(layer)
  }
  claim @night.is_over() or @verdicts.is_empty()

// No ice is uncovered twice, and a round isn't over until every layer has been uncovered.
pub proof fn uncovers_each_layer_once(round: Round) {
  claim every later in 0..round.verdicts.size {
    every earlier in 0..later {
      (one, other) = (round.verdicts[earlier].layer, round.verdicts[later].layer)
      one.to <= other.from or other.to <= one.from
    }
  }

  claim if round.night.is_over() and not round.can_guess() {
    every layer in round.night.layers {
      any verdict in round.verdicts { verdict.layer == layer }
    }
  }

  // The layers are all different, so two verdicts on one would be more than the round's count
  // allows.
  (layers, verdicts) = (round.night.layers, round.verdicts)
  prove every verdict in verdicts { layers.has(verdict.layer) }
  prove every layer: Layer { layers.count_of(layer) <= 1 }
}

pub fn Round.new(take night: Night) -> Round { Round { unguessed: night.layers, night } }

// Lets the night go on for a frame, if it isn't over.
pub fn Round.work(edit self) {
  claim @night.spells == old @night.spells and (old @night.layers).is_prefix_of(@night.layers)
  claim if old @night.is_over() {
    identical(self, old self)
  } else {
    @night.ticks_left() < old @night.ticks_left()
  }

  if @night.is_over() { return }
  @night.work()
  @unguessed = @night.layers
}

pub fn Round.can_guess(self) -> Bool {
  claim result == (@night.is_over() and @verdicts.size < @night.layers.size)

  @night.is_over() and not @unguessed.is_empty()
}

// Uncovers the hidden wind that's nearest to the guess.
pub fn Round.guess(edit self, guess: Bearing) {
  claim identical(@night, old @night)
  claim if not old @can_guess() { identical(self, old self) }
  claim if old @can_guess() {
    @unguessed.size == old @unguessed.size - 1
      and @verdicts.last() is some(verdict)
      and @verdicts == old @verdicts + [verdict]
      and verdict.guess == guess
      and (old @unguessed).has(verdict.layer)
      and every other in old @unguessed { verdict.error() <= degrees_between(guess, other.wind) }
  }

  if not @can_guess() { return }
  @unguessed.sort_by(layer => degrees_between(guess, layer.wind))
  @verdicts.push(Verdict { guess, layer: @unguessed.remove(0) })
}
