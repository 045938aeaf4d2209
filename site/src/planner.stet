// The third mode, in which a person sets the winds of a night, and tries it out. The winds are a
// Forecast, which is among the controls, since the panel changes them too.
import ./night { Night }
import ./puzzle { Puzzle, Wind }
import ./sketch { Sketch }
import ./trial { Outcome, Trial }

pub type Planner { pub readonly trial: Trial? = none }

pub fn Planner.new() -> Planner { Planner {} }

// A second press doesn't start a trial over while it grows.
pub fn Planner.try_night(edit self, take puzzle: Puzzle, page: Str) {
  @withdraw_stale_trial(puzzle.winds, puzzle.sketches)
  if not @is_growing() { @trial = Trial(puzzle, page) }
}

pub fn Planner.withdraw_stale_trial(edit self, winds: [Wind], sketches: [Sketch]) {
  if @trial is some(tried) and (tried.puzzle.winds != winds or tried.puzzle.sketches != sketches) {
    @trial = none
  }
}

pub fn Planner.work(edit self) {
  if edit @trial is some(tried) { tried.work() }
}

pub fn Planner.is_growing(self) -> Bool { @trial is some(tried) and tried.is_growing() }

// The trial's night, once it's over.
pub fn Planner.morning(self) -> read Night? { @trial?.morning() }

pub fn Planner.outcome(self) -> Outcome { @trial?.outcome() else :untried }
