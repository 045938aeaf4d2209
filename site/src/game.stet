// The second mode: one guessing round after another, with a running score.
import random { Rng }
import ./grid { Bearing }
import ./limits { most_winds }
import ./night { Night, Spell }
import ./pieces { Piece }
import ./plumage { Barb }
import ./riddles
import ./round { Round, Verdict }
import ./spans { Span }

pub type Phase = growing | guessing | solved

// All that the player is told. It has no wind that hasn't been guessed. A wind is unasked if it
// left too little in the middle of the scene, however long it blew.
pub data Report {
  number: Int = 1,
  phase: Phase = :growing,
  percent_grown: Int = 0,
  visible_winds: Int = 0,
  unasked_winds: Int = 0,
  has_unasked_ice: Bool = false,
  verdicts: List<Verdict> = [],
  score: Int = 0,
  possible_score: Int = 0,
}

const replay_ticks = 480

// The round is private, since it has the answers. The page gets only the report, the sculpture, the
// barbs and which of those aren't asked about. `replayed` counts the ticks since the player asked
// to see the night again.
pub type Game {
  round: Round,
  number: Int = 1,
  earlier_verdicts: List<Verdict> = [],
  replayed: Int = replay_ticks,
  rng: Rng,
}
  claim 2 <= @round.night.spells.size <= most_winds
  // A replay hides some of the ice, so there's none until the round is solved.
  claim 0 <= @replayed <= replay_ticks
  claim @replayed == replay_ticks or (@round.night.is_over() and not @round.can_guess())
  // A night keeps its winds and its layers until the next one.
  claim every method except [next_night] {
    @round.night.spells == old @round.night.spells
      and (old @round.night.layers).is_prefix_of(@round.night.layers)
  }
  // One aim of the arrow never costs the player two questions.
  claim every k in 1..@round.verdicts.size {
    @round.verdicts[k].guess != @round.verdicts[k - 1].guess
  }
  // Only a guess uncovers a wind.
  claim every method except [guess, next_night] { @round.verdicts == old @round.verdicts }

pub fn Game.new(seed: Int) -> Game {
  claim result.round.verdicts.is_empty()

  var rng = random.new(seed)
  Game { round: Round(riddles.new_night(1, edit rng)), rng }
}

// A game that begins with a night that someone else has set.
pub fn Game.of(take night: Night) -> Game {
  proved require 2 <= night.spells.size <= most_winds and not night.is_over()
  claim identical(result.round.night, night) and result.phase() == :growing
  claim result.round.verdicts.is_empty() and result.earlier_verdicts.is_empty()

  Game { round: Round(night), rng: random.new(0) }
}

pub spec fn Game.has_night(self, night: Night) -> Bool { identical(@round.night, night) }

// The game has had one night, with these winds.
pub spec fn Game.is_only(self, spells: [Spell]) -> Bool {
  @round.night.spells == spells and @earlier_verdicts.is_empty()
}

pub fn Game.question_count(self) -> Size { @round.night.layers.size }

pub fn Game.phase(self) -> Phase {
  claim (result == :growing) == (@round.night.ticks_left() > 0)
  claim if result != :growing {
    (result == :solved) == (@round.verdicts.size == @round.night.layers.size)
  }

  if not @round.night.is_over() {
    :growing
  } else if @round.can_guess() {
    :guessing
  } else {
    :solved
  }
}

// Moves a secret night on by one frame's worth of work.
pub fn Game.work(edit self) {
  // Each frame brings the morning nearer.
  claim if old @phase() == :growing {
    @round.night.ticks_left() < old @round.night.ticks_left()
  } else {
    identical(self, old self)
  }

  @round.work()
}

pub fn Game.tick(edit self) { @replayed = min(@replayed + 1, replay_ticks) }

pub fn repeats_last_guess(wind: Bearing, verdicts: [Verdict]) -> Bool {
  verdicts.last()?.guess == wind
}

// The same guess again comes from a double click, so it's ignored.
pub fn Game.guess(edit self, wind: Bearing) {
  claim if old @phase() == :guessing and (old @round.verdicts).last()?.guess != wind {
    @round.verdicts.last() is some(verdict)
      and verdict.guess == wind
      and @round.verdicts == old @round.verdicts + [verdict]
  } else {
    identical(self, old self)
  }

  if not repeats_last_guess(wind, @round.verdicts) { @round.guess(wind) }
}

pub fn Game.replay(edit self) {
  if @phase() == :solved { @replayed = 0 }
}

pub fn Game.next_night(edit self) {
  claim if old @phase() == :solved {
    @phase() == :growing and @earlier_verdicts == old @earlier_verdicts + old @round.verdicts
  } else {
    identical(self, old self)
  }

  if @phase() != :solved { return }
  @earlier_verdicts.extend(@round.verdicts)
  @number += 1
  @replayed = replay_ticks
  @round = Round(riddles.new_night(@number, edit @rng))
}

pub fn Game.sculpture(self) -> [Piece] { @round.night.scene.pieces }

pub fn Game.barbs_shown(self) -> [Barb] {
  // No ice shows before morning, and all of it does while there's a wind to guess.
  claim if not @round.night.is_over() { result.is_empty() }
  claim if @round.can_guess() { identical(result, @round.night.scene.plumage.barbs[..]) }

  @round.night.scene.plumage.barbs[..@crystals_shown()]
}

// The barbs on show that were left by winds which aren't asked about.
pub fn Game.unasked_ice_shown(self) -> List<Span> {
  claim every span in result { span.from < span.to <= @barbs_shown().size }
  claim every barb in 0..@barbs_shown().size { spans.covers(result, barb) != @is_asked_about(barb) }

  @round.night.unasked_ice(@crystals_shown())
}

// Whether the barb with this number belongs to a wind that the round asks about.
pub spec fn Game.is_asked_about(self, barb: Int) -> Bool {
  any layer in @round.night.layers { layer.from <= barb < layer.to }
}

// Whether the barb with this number belongs to a wind that the player still has to guess.
pub spec fn Game.is_left_to_guess(self, barb: Int) -> Bool {
  // No barb is in two layers, so none that has been uncovered is still to guess.
  claim result
    == (@is_asked_about(barb)
      and every verdict in @round.verdicts { not (verdict.layer.from <= barb < verdict.layer.to) })

  prove every verdict in @round.verdicts { @round.night.layers.has(verdict.layer) }

  any layer in @round.night.layers {
    layer.from <= barb < layer.to and every verdict in @round.verdicts { verdict.layer != layer }
  }
}

// How many of the crystals the player may see, counting from the first that froze.
fn Game.crystals_shown(self) -> Size {
  if @phase() == :growing {
    0
  } else {
    @round.night.scene.crystal_count() * @replayed / replay_ticks
  }
}

pub fn Game.report(self) -> Report {
  claim result.verdicts == @round.verdicts and result.visible_winds == @round.night.layers.size

  // It tells of unasked ice just when some is on show, and so never before morning.
  claim result.has_unasked_ice == any barb in 0..@barbs_shown().size { not @is_asked_about(barb) }

  // There's a color for every answer.
  claim result.verdicts.size <= result.visible_winds <= most_winds

  all = @earlier_verdicts + @round.verdicts
  Report {
    number: @number,
    phase: @phase(),
    percent_grown: @round.night.percent_done(),
    visible_winds: @round.night.layers.size,
    unasked_winds: @round.night.unasked_count(),
    has_unasked_ice: not @unasked_ice_shown().is_empty(),
    verdicts: @round.verdicts,
    score: all.sum(verdict => verdict.points()),
    possible_score: all.size * round.full_marks,
  }
}

// Two games give the same report however their hidden winds, their ice and their fog differ.
// - The report does tell how many layers there are, and how far the night has got. From morning on,
//   it also tells whether any unasked ice is on show.
pub proof fn report_keeps_the_secret(one: Game, other: Game) {
  require one.number == other.number and one.earlier_verdicts == other.earlier_verdicts
  require one.round.verdicts == other.round.verdicts
  require one.round.night.layers.size == other.round.night.layers.size
  require one.round.night.is_in_step_with(other.round.night)
  require one.phase() == :growing
    or one.unasked_ice_shown().is_empty() == other.unasked_ice_shown().is_empty()

  claim one.report() == other.report()
}
