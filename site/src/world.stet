// All that the page shows and can change. None of it is kept on the GPU, so it outlasts one.
import shading { saturate }
import ./camera
import ./controls { Controls, Gesture, Order }
import ./game { Game }
import ./limits { fewest_questions }
import ./link
import ./planner { Planner }
import ./puzzle { Puzzle }
import ./scene { Scene, ticks_per_second }
import ./studio { Studio }

// A night that came by a link. It's a game of its own, so that its points are too.
data Visit { puzzle: Puzzle, game: Game }

// `game` has the usual nights, and waits while there's a visit.
// `day` goes from 0 at night to 1 in sunshine, and `veil` to 1 while cloud hides a secret night.
// The mode that isn't showing stands still.
pub type World {
  pub readonly studio: Studio,
  game: Game,
  visit: Visit? = none,
  pub readonly planner: Planner = Planner(),
  pub readonly is_link_damaged: Bool = false,
  pub readonly day: F32 = 0,
  pub readonly veil: F32 = 0,
  ticks: Int = 0,
}
  // A friend's night has just its link's winds, and no points but its own.
  claim if @visit is some(visit) {
    visit.puzzle.close_winds() is none and visit.game.is_only(visit.puzzle.spells())
  }
  // Its morning never shows with fewer than two winds to guess.
  claim if @visit is some(visit) and visit.game.phase() != :growing {
    visit.game.question_count() >= 2
  }
  // Playing it changes nothing in the usual game.
  claim every pub method {
    if old @visit is not none { identical(@game, old @game) }
  }
  // Nothing but the pointer takes hold of a wind's arrow, or lets go of it.
  claim every pub method except [follow] { @planner.is_on_arrow == old @planner.is_on_arrow }

pub fn World.new(seed: Int) -> World { World { studio: Studio(seed), game: Game(seed) } }

pub fn World.seconds(self) -> F32 { F32(@ticks) / F32(ticks_per_second) }

pub fn World.is_friends_night(self) -> Bool { @visit is not none }

pub fn World.game_shown(self) -> read Game { @game_in_play() }

fn World.game_in_play(self) -> edit Game {
  if edit @visit is some(visit) { visit.game } else { @game }
}

// A secret night runs as fast as the frames come, and not by the clock.
pub fn World.run_frame(edit self, ticks: Int, edit controls: Controls) {
  // With Automatic off, time alone never switches it on, moves the wind or begins a thaw.
  claim if not old controls.is_automatic {
    same = Controls { ..old controls, mode: controls.mode }
    controls == same
      or (old controls.hour == :thaw and controls == Controls { ..same, hour: :night })
  }

  // It changes the mode only by refusing a link.
  claim controls.mode == old controls.mode
    or (old @visit is not none and @visit is none and @is_link_damaged and controls.mode == :grow)

  claim if old controls.mode == :set { @has_only_set(old self, controls, old controls) }
  claim @is_trial_current(controls)

  @withdraw_stale_trial(controls)
  match controls.mode {
    :grow => {}
    :guess => @work_on_game(edit controls)
    :set => @planner.work()
  }

  for _ in 0..ticks { @tick(edit controls) }
}

// Nothing of Grow or of either game has changed, and no control but the mode and the winds to set.
spec fn World.has_only_set(self, before: World, controls: Controls, earlier: Controls) -> Bool {
  identical(@studio, before.studio)
    and identical(@game, before.game)
    and identical(@visit, before.visit)
    and controls == Controls { ..earlier, mode: controls.mode, forecast: controls.forecast }
}

// Any trial, and so any link on show, is of the winds and the pieces as they are now.
spec fn World.is_trial_current(self, controls: Controls) -> Bool {
  if @planner.trial is some(tried) {
    tried.puzzle.winds == controls.forecast.winds and tried.puzzle.sketches == @studio.sketches
  }
}

fn World.withdraw_stale_trial(edit self, controls: Controls) {
  @planner.withdraw_stale_trial(controls.forecast.winds, @studio.sketches)
}

// Only the morning can show that a hand-made link has too little to ask about.
fn World.work_on_game(edit self, edit controls: Controls) {
  @game_in_play().work()
  if @visit is some(visit) and visit.game.phase() != :growing {
    if visit.game.question_count() >= fewest_questions { return }
    @visit = none
    @report_damage(edit controls)
  }
}

fn World.tick(edit self, edit controls: Controls) {
  @ticks += 1
  match controls.mode {
    :grow => @studio.tick(edit controls)
    :guess => @game_in_play().tick()
    :set => {}
  }

  is_secret = match controls.mode {
    :grow => false
    :guess => @game_shown().phase() == :growing
    :set => @planner.is_growing()
  }

  is_night = match controls.mode {
    :grow => controls.hour == :night
    :guess => is_secret
    :set => @planner.morning() is none
  }

  @day = saturate(@day + (if is_night { -0.01 } else { 0.005 }))
  @veil = saturate(@veil + (if is_secret { 0.04 } else { -0.01 }))
}

pub fn World.follow(edit self, gesture: Gesture, edit controls: Controls) {
  // The mode that's showing gets the gesture, and its own claims say what it does with it.
  claim match old controls.mode {
    :grow => Studio.follow.calls.size == 1
    :guess => World.follow_in_guess.calls.size == 1 and Scene.puff never called
    :set => Planner.follow.calls.size == 1 and @has_only_set(old self, controls, old controls)
  }

  // In no mode does it change either game, switch Automatic on or begin a thaw. If it builds
  // something, Automatic is off afterward.
  claim identical(@game, old @game) and identical(@visit, old @visit)
  claim if controls.is_automatic { old controls.is_automatic and Scene.build never called }
  claim if controls.hour == :thaw { old controls.hour == :thaw }

  // It withdraws a trial if, and only if, it changes a wind or a piece.
  claim @is_trial_current(controls)
  claim if (old self).is_trial_current(old controls)
      and controls.forecast.winds == old controls.forecast.winds
      and @studio.sketches == old @studio.sketches {
    identical(@planner.trial, old @planner.trial)
  }

  match controls.mode {
    :grow => @studio.follow(gesture, edit controls)
    :guess => @follow_in_guess(gesture, edit controls)
    :set => @planner.follow(gesture, edit controls.forecast)
  }

  @withdraw_stale_trial(controls)
}

fn World.follow_in_guess(edit self, gesture: Gesture, edit controls: Controls) {
  // Pressing and dragging move only the arrow that guesses. A second finger can choose Guess in the
  // middle of a drag, so Grow still hears how that ends.
  claim if gesture is :press(_) | :drag(_) {
    identical(self, old self) and controls == Controls { ..old controls, guess: controls.guess }
  } else {
    Studio.follow.calls.size == 1
  }

  match gesture {
    :press(_) => {}
    :drag(stroke) => controls.aim(camera.bearing_at(stroke.to))
    :finish(_) | :cancel => @studio.follow(gesture, edit controls)
  }
}

pub fn World.obey(edit self, order: Order, edit controls: Controls) {
  // A guess is made only when the player asks, and is the wind that their arrow shows. It's never
  // below the horizon.
  claim Game.guess.calls.size == if order is :guess { 1 } else { 0 }
  claim before Game.guess(_, wind) { wind == old controls.guess and (wind <= 90 or wind >= 270) }

  // Only starting over switches Automatic on, and no order begins a thaw.
  claim if controls.is_automatic { old controls.is_automatic or order is :start_over }
  claim if controls.hour == :thaw { old controls.hour == :thaw }

  // No order builds or puffs, and only a new summit changes the count of droplets.
  claim Scene.build never called and Scene.puff never called
  claim if order is not :start_over | :build_on_summit {
    @studio.scene.storm.released == old @studio.scene.storm.released
  }

  // Setting and trying a night change nothing in Grow or the game.
  claim if order is :try_night(_) | :back { @has_only_set(old self, controls, old controls) }
  claim if order is :set_night {
    identical(@studio.scene, old @studio.scene)
      and identical(@game, old @game)
      and identical(@visit, old @visit)
      and controls == Controls { ..old controls, mode: :set }
  }

  claim @is_trial_current(controls)

  match order {
    :start_over => {
      @studio = Studio(@ticks)
      controls = Controls { forecast: controls.forecast }
    }
    :guess => @game_in_play().guess(controls.guess)
    :replay => @game_in_play().replay()
    :next_night => if @visit is none { @game.next_night() }
    :set_night => {
      // A second finger can press the button in the middle of a drag.
      @studio.cancel()
      controls.mode = :set
    }
    :try_night(page) => @try_night(page, controls)
    :back => controls.mode = :grow
    :build_on_summit => @build_on_summit(edit controls)
    :open_link(page, fragment) => @open_link(page, fragment, edit controls)
  }

  @withdraw_stale_trial(controls)
}

fn World.try_night(edit self, page: Str, controls: Controls) {
  puzzle = Puzzle { sketches: @studio.sketches, winds: controls.forecast.winds, seed: @ticks }
  @planner.try_night(puzzle, page)
}

fn World.build_on_summit(edit self, edit controls: Controls) {
  visit = @visit else return
  if visit.game.phase() != :solved { return }
  @studio = Studio.bare(visit.puzzle.sketches, @ticks)
  controls.choose_hour(:night)
  controls.mode = :grow
}

fn World.open_link(edit self, page: Str, fragment: Str, edit controls: Controls) {
  // What's played is the night that the link holds, and a damaged link plays none.
  claim match link.open(page, fragment) {
    :night(puzzle) => @visit is some(visit) and visit.game.has_night(puzzle.night())
    else => @visit is none
  }

  claim @is_link_damaged == (link.open(page, fragment) is :damage)

  // The usual game waits as it was.
  claim identical(@game, old @game)

  (@visit, @is_link_damaged) = (none, false)
  match link.open(page, fragment) {
    :nothing => {}
    :damage => @report_damage(edit controls)
    :night(puzzle) => {
      @visit = Visit { game: Game.of(puzzle.night()), puzzle }
      controls.mode = :guess
    }
  }
}

fn World.report_damage(edit self, edit controls: Controls) {
  (@is_link_damaged, controls.mode) = (true, :grow)
}
