// The second mode: one guessing round after another, with a running score.
import random { Rng }
import ./grid { Bearing }
import ./riddles
import ./round { Round, Verdict }

pub type Phase = growing | guessing | solved

// All that the player is told. It has no wind that hasn't been guessed.
pub data Report {
  number: Int = 1,
  phase: Phase = :growing,
  percent_grown: Int = 0,
  visible_winds: Int = 0,
  faint_winds: Int = 0,
  verdicts: List<Verdict> = [],
  score: Int = 0,
  possible_score: Int = 0,
}

// A frame moves about this many droplets of a secret night, so that the page stays lively.
const droplets_per_frame = 24_000
const replay_ticks = 480

// `replayed` counts the ticks since the player asked to see the night again.
pub type Game {
  pub readonly round: Round,
  number: Int = 1,
  earlier_verdicts: List<Verdict> = [],
  replayed: Int = replay_ticks,
  rng: Rng,
}
  claim 2 <= @round.night.spells.size <= riddles.most_winds

pub fn Game.new(seed: Int) -> Game {
  var rng = random.new(seed)
  Game { round: Round(riddles.new_night(1, edit rng)), rng }
}

pub fn Game.phase(self) -> Phase {
  if not @round.night.is_over() {
    :growing
  } else if @round.can_guess() {
    :guessing
  } else {
    :solved
  }
}

// Moves a secret night on by one frame's worth of work.
pub fn Game.work(edit self) {
  // Each frame brings the morning nearer.
  claim if old @phase() == :growing {
    @round.night.ticks_left() < old @round.night.ticks_left()
  } else {
    identical(self, old self)
  }

  var done = 0
  while done < droplets_per_frame and @phase() == :growing {
    @round.tick()

    // The air takes about as long to move as 500 droplets.
    done += @round.night.scene.storm.aloft.size + 500
  }
}

pub fn Game.tick(edit self) { @replayed = min(@replayed + 1, replay_ticks) }

pub fn Game.guess(edit self, wind: Bearing) { @round.guess(wind) }

pub fn Game.replay(edit self) {
  if @phase() == :solved { @replayed = 0 }
}

pub fn Game.next_night(edit self) {
  if @phase() != :solved { return }
  @earlier_verdicts.extend(@round.verdicts)
  @number += 1
  @replayed = replay_ticks
  @round = Round(riddles.new_night(@number, edit @rng))
}

// How many of the crystals the player may see, counting from the first that froze.
pub fn Game.crystals_shown(self) -> Size {
  if @phase() == :growing {
    0
  } else {
    @round.night.scene.crystal_count() * @replayed / replay_ticks
  }
}

pub fn Game.report(self) -> Report {
  // There's a color for every answer.
  claim result.verdicts.size <= result.visible_winds <= riddles.most_winds

  all = @earlier_verdicts + @round.verdicts
  Report {
    number: @number,
    phase: @phase(),
    percent_grown: @round.night.percent_done(),
    visible_winds: @round.night.layers.size,
    faint_winds: @round.night.faint_count(),
    verdicts: @round.verdicts,
    score: all.sum(verdict => verdict.points()),
    possible_score: all.size * round.full_marks,
  }
}
