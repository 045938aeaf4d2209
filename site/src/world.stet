// All that the page shows and can change. None of it is kept on the GPU, so it outlasts one.
import ./controls { Controls, Order }
import ./studio { Studio }

pub const ticks_per_second = 60

pub type World { pub readonly studio: Studio, ticks: Int = 0 }

pub fn World.new(seed: Int) -> World { World { studio: Studio(seed) } }

pub fn World.seconds(self) -> F32 { F32(@ticks) / F32(ticks_per_second) }

pub fn World.tick(edit self, controls: Controls) {
  @ticks += 1
  @studio.tick(controls)
}

pub fn World.obey(edit self, order: Order, edit controls: Controls) {
  match order {
    :drag(stroke) => @studio.drag(stroke, edit controls)
    :finish(stroke) => @studio.finish(stroke)
    :cancel => @studio.cancel()
    :start_over => {
      @studio = Studio(@ticks)
      controls = Controls {}
    }
  }
}
