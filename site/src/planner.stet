// The third mode, in which a person sets the winds of a night, and tries it out. The winds are a
// Forecast, which is among the controls, since the panel changes them too.
import ./camera
import ./compass
import ./controls { Gesture }
import ./forecast { Forecast }
import ./night { Night }
import ./puzzle { Puzzle, Wind }
import ./sketch { Sketch }
import ./trial { Outcome, Trial }

// `is_on_arrow` tells whether this mode's latest press went down on a wind's arrow.
pub type Planner { pub readonly trial: Trial? = none, pub readonly is_on_arrow: Bool = false }

pub fn Planner.new() -> Planner { Planner {} }

pub fn Planner.follow(edit self, gesture: Gesture, edit forecast: Forecast) {
  // A press on a wind's arrow chooses that wind, and no press moves one.
  claim if gesture is :press(at) {
    pressed = (old forecast).arrow_at(at)
    @is_on_arrow == (pressed is not none)
      and forecast == Forecast { ..old forecast, chosen: pressed else old forecast.chosen }
  } else {
    @is_on_arrow == old @is_on_arrow
  }

  // Until the pointer strays, the rest of a press on an arrow moves no wind either. Any other drag
  // aims the chosen wind.
  claim if gesture is :drag(stroke) and (stroke.has_strayed or not @is_on_arrow) {
    forecast.wind().from == compass.limited(camera.bearing_at(stroke.to), 90)
  } else {
    gesture is :press(_) or forecast == old forecast
  }

  match gesture {
    :press(at) => {
      pressed = forecast.arrow_at(at)
      @is_on_arrow = pressed is not none
      if pressed is some(k) { forecast.chosen = k }
    }
    :drag(stroke) => {
      if stroke.has_strayed or not @is_on_arrow { forecast.aim(camera.bearing_at(stroke.to)) }
    }
    :finish(_) | :cancel => {}
  }
}

// A second press doesn't start a trial over while it grows.
pub fn Planner.try_night(edit self, take puzzle: Puzzle, page: Str) {
  @withdraw_stale_trial(puzzle.winds, puzzle.sketches)
  if not @is_growing() { @trial = Trial(puzzle, page) }
}

pub fn Planner.withdraw_stale_trial(edit self, winds: [Wind], sketches: [Sketch]) {
  if @trial is some(tried) and (tried.puzzle.winds != winds or tried.puzzle.sketches != sketches) {
    @trial = none
  }
}

pub fn Planner.work(edit self) {
  if edit @trial is some(tried) { tried.work() }
}

pub fn Planner.is_growing(self) -> Bool { @trial is some(tried) and tried.is_growing() }

// The trial's night, once it's over.
pub fn Planner.morning(self) -> read Night? { @trial?.morning() }

pub fn Planner.outcome(self) -> Outcome { @trial?.outcome() else :untried }
