// All that the page shows and can change. None of it is kept on the GPU, so it outlasts one.
import shading { saturate }
import ./camera
import ./controls { Controls, Order }
import ./game { Game }
import ./scene { Scene }
import ./studio { Studio }

pub const ticks_per_second = 60

// `day` goes from 0 at night to 1 in sunshine, and `veil` to 1 while cloud hides a secret night.
// The mode that isn't showing stands still.
pub type World {
  pub readonly studio: Studio,
  pub readonly game: Game,
  pub readonly day: F32 = 0,
  pub readonly veil: F32 = 0,
  ticks: Int = 0,
}

pub fn World.new(seed: Int) -> World { World { studio: Studio(seed), game: Game(seed) } }

pub fn World.seconds(self) -> F32 { F32(@ticks) / F32(ticks_per_second) }

// A secret night runs as fast as the frames come, and not by the clock.
pub fn World.run_frame(edit self, ticks: Int, edit controls: Controls) {
  // With Automatic off, time alone never switches it on, moves the wind or begins a thaw.
  claim if not old controls.is_automatic {
    controls == old controls
      or (old controls.hour == :thaw and controls == Controls { ..old controls, hour: :night })
  }

  if controls.mode == :guess { @game.work() }
  for _ in 0..ticks { @tick(edit controls) }
}

fn World.tick(edit self, edit controls: Controls) {
  @ticks += 1
  if controls.mode == :grow { @studio.tick(edit controls) } else { @game.tick() }

  is_secret = controls.mode == :guess and @game.phase() == :growing
  is_night = if controls.mode == :grow { controls.hour == :night } else { is_secret }
  @day = saturate(@day + (if is_night { -0.01 } else { 0.005 }))
  @veil = saturate(@veil + (if is_secret { 0.04 } else { -0.01 }))
}

pub fn World.obey(edit self, order: Order, edit controls: Controls) {
  // A guess is made only when the player asks, and is the wind that their arrow shows. It's never
  // below the horizon.
  claim Game.guess.calls.size == if order is :guess { 1 } else { 0 }
  claim before Game.guess(_, wind) { wind == old controls.guess and (wind <= 90 or wind >= 270) }

  // Whichever order builds something, Automatic is off afterward. Only starting over switches it
  // on, and no order begins a thaw.
  claim if Scene.build.calls.size > 0 { not controls.is_automatic }
  claim if controls.is_automatic { old controls.is_automatic or order is :start_over }
  claim if controls.hour == :thaw { old controls.hour == :thaw }

  match order {
    :drag(stroke) if controls.mode == :guess => controls.aim(camera.bearing_at(stroke.to))
    :drag(stroke) => @studio.drag(stroke, edit controls)
    :finish(stroke) => @studio.finish(stroke, edit controls)
    :cancel => @studio.cancel()
    :start_over => {
      @studio = Studio(@ticks)
      controls = Controls {}
    }
    :guess => @game.guess(controls.guess)
    :replay => @game.replay()
    :next_night => @game.next_night()
  }
}
