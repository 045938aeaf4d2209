// All that the page shows and can change. None of it is kept on the GPU, so it outlasts one.
import ./camera
import ./compass
import ./controls { Controls, Order }
import ./pieces
import ./scene { Scene }

pub const ticks_per_second = 60

pub type World { pub readonly scene: Scene, ticks: Int = 0 }

pub fn World.new(seed: Int) -> World { World { scene: Scene(pieces.weather_station(), seed) } }

pub fn World.seconds(self) -> F32 { F32(@ticks) / F32(ticks_per_second) }

pub fn World.tick(edit self, controls: Controls) {
  @ticks += 1
  @scene.tick(controls.weather)
}

pub fn World.obey(self, order: Order, edit controls: Controls) {
  if order is :drag(stroke) {
    controls.weather.wind = compass.bearing_of(stroke.to - camera.pivot)
  }
}
