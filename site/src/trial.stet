// A night that its setter tries out, which has to go well before there's a link to it.
import ./grid { Bearing }
import ./limits { fewest_questions, longest_wind }
import ./link
import ./night { Night }
import ./puzzle { Puzzle, Wind }

// A wind's number counts from 1.
pub data NamedWind { number: Int, from: Bearing }

pub type Refusal = too_close(NamedWind, NamedWind) | too_big

// What a trial's morning shows. `is_asked` has an answer for each wind, and `might_need_longer`
// tells whether one that isn't asked about could have blown for longer.
pub data Findings { is_asked: List<Bool>, link: Text?, might_need_longer: Bool }

// What the setter is told.
pub type Outcome = untried | refused(Refusal) | growing(percent: Int) | morning(Findings)

pub fn Outcome.link(self) -> Text? {
  if self is :morning(found) { found.link } else { none }
}

data Run { night: Night, link: Text }

type Stage = refused(Refusal) | begun(Run)

pub type Trial { pub readonly puzzle: Puzzle, stage: Stage }

// `page` is the page's address, with no query or fragment.
pub fn Trial.new(take puzzle: Puzzle, page: Str) -> Trial {
  // It's refused just when two winds are too close or there's no room in a link. Otherwise its
  // night and its link are made from one puzzle.
  claim identical(result.puzzle, puzzle)
  claim (result.stage is :refused(_))
    == (puzzle.close_winds() is not none or link.to(page, puzzle) is none)
  claim if result.stage is :begun(run) {
    identical(run.night, puzzle.night()) and link.to(page, puzzle) == run.link
  }

  stage: Stage = if puzzle.close_winds() is some((earlier, later)) {
    :refused(:too_close(name_wind(puzzle, earlier), name_wind(puzzle, later)))
  } else if link.to(page, puzzle) is some(address) {
    :begun(Run { night: puzzle.night(), link: address })
  } else {
    :refused(:too_big)
  }

  Trial { puzzle, stage }
}

fn name_wind(puzzle: Puzzle, place: Size) -> NamedWind {
  NamedWind { number: place + 1, from: puzzle.winds[place].from }
}

pub fn Trial.work(edit self) {
  if edit @stage is :begun(run) { run.night.work() }
}

pub fn Trial.is_growing(self) -> Bool { @stage is :begun(run) and not run.night.is_over() }

// The night, once it's over.
pub fn Trial.morning(self) -> read Night? {
  if @stage is :begun(run) and run.night.is_over() { run.night } else { none }
}

pub fn Trial.outcome(self) -> Outcome {
  // The link is given out just when the night is over, and has two layers or more.
  claim match @stage {
    :begun(run) if run.night.is_over() and run.night.layers.size >= 2 =>
      result is :morning(found) and found.link == run.link
    else => if result is :morning(found) { found.link is none }
  }

  // A longer wind is thought of just when one that left no layer is under 10 seconds.
  claim if result is :morning(found) and @stage is :begun(run) {
    found.might_need_longer == any wind in @puzzle.winds {
      wind.seconds < 10 and every layer in run.night.layers { layer.wind != wind.from }
    }
  }

  match @stage {
    :refused(why) => :refused(why)
    :begun(run) if not run.night.is_over() => :growing(run.night.percent_done())
    :begun(run) => :morning(Findings {
      is_asked: @puzzle.winds.map(wind => has_layer(run.night, wind)),
      link: if run.night.layers.size >= fewest_questions { run.link } else { none },
      might_need_longer: @puzzle.winds.any(
        wind => wind.seconds < longest_wind and not has_layer(run.night, wind)
      ),
    })
  }
}

fn has_layer(night: Night, wind: Wind) -> Bool {
  night.layers.any(layer => layer.wind == wind.from)
}
