// All that the page shows and can change. None of it is kept on the GPU, so it outlasts one.
import ./pieces
import ./scene { Scene }
import ./weather { Weather }

pub const ticks_per_second = 60

pub type World {
  pub readonly scene: Scene,
  pub readonly weather: Weather = Weather {},
  ticks: Int = 0,
}

pub fn World.new(seed: Int) -> World { World { scene: Scene(pieces.weather_station(), seed) } }

pub fn World.seconds(self) -> F32 { F32(@ticks) / F32(ticks_per_second) }

pub fn World.tick(edit self) {
  @ticks += 1
  @scene.tick(@weather)
}
