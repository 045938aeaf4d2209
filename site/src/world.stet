// All that the page shows and can change. None of it is kept on the GPU, so it outlasts one.
import shading
import ./controls { Controls, Order }
import ./studio { Studio }

pub const ticks_per_second = 60

// `day` goes from 0 at night to 1 in sunshine.
pub type World { pub readonly studio: Studio, pub readonly day: F32 = 0, ticks: Int = 0 }

pub fn World.new(seed: Int) -> World { World { studio: Studio(seed) } }

pub fn World.seconds(self) -> F32 { F32(@ticks) / F32(ticks_per_second) }

// What has become of the droplets so far.
pub data Tally { released: Int = 0, aloft: Int = 0, frozen: Int = 0, departed: Int = 0 }

pub fn World.tally(self) -> Tally {
  storm = @studio.scene.storm
  Tally {
    released: storm.released,
    aloft: storm.aloft.size,
    frozen: storm.frozen,
    departed: storm.departed,
  }
}

pub fn World.tick(edit self, edit controls: Controls) {
  @ticks += 1
  @studio.tick(edit controls)
  @day = shading.saturate(@day + (if controls.hour == :night { -0.008 } else { 0.005 }))
}

pub fn World.obey(edit self, order: Order, edit controls: Controls) {
  match order {
    :drag(stroke) => @studio.drag(stroke, edit controls)
    :finish(stroke) => @studio.finish(stroke)
    :cancel => @studio.cancel()
    :start_over => {
      @studio = Studio(@ticks)
      controls = Controls {}
    }
  }
}
