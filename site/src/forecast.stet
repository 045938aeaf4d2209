// The winds that a person is setting for a friend.
import shading { Vec2 }
import ./camera
import ./compass { degrees_between }
import ./grid { Bearing }
import ./limits { fewest_winds, horizon_tilt, most_winds }
import ./puzzle { Seconds, Wind, Winds }
import ./ring

const usual_seconds = 8

// A drag or a slider changes the wind that's `chosen`.
pub data Forecast {
  winds: Winds = [
    Wind { from: 300, seconds: usual_seconds },
    Wind { from: 45, seconds: usual_seconds },
  ],
  chosen: Size = 0,
} where chosen < winds.size

pub fn Forecast.wind(self) -> Wind { @winds[@chosen] }

pub fn Forecast.aim(edit self, from: Bearing) {
  claim @winds
    == (old @winds).with_item_at(@chosen, Wind { ..old @wind(), from: compass.limited(from, 90) })

  @winds[@chosen].from = compass.limited(from, horizon_tilt)
}

pub fn Forecast.set_length(edit self, seconds: Seconds) { @winds[@chosen].seconds = seconds }

// The place in the list of the wind whose arrow is here. Where two overlap it's the nearer, and
// then the chosen one, which is drawn on top.
pub fn Forecast.arrow_at(self, at: Vec2) -> Size? {
  claim if result is some(k) { k < @winds.size }

  bearing = camera.bearing_at(at)
  var nearest = @chosen
  for k, wind in @winds {
    if degrees_between(wind.from, bearing) < degrees_between(@winds[nearest].from, bearing) {
      nearest = k
    }
  }

  if ring.is_on_arrow(at, @winds[nearest].from) { nearest } else { none }
}

pub fn Forecast.can_add(self) -> Bool { @winds.size < most_winds }

pub fn Forecast.can_remove(self) -> Bool { @winds.size > fewest_winds }

// The new wind blows last, from where there's most room.
pub fn Forecast.add(edit self) {
  claim @winds.size == min(old @winds.size + 1, 4) and (old @winds).is_prefix_of(@winds)

  if not @can_add() { return }
  var from: Bearing = 0
  for tilt in -horizon_tilt..=horizon_tilt by 15 {
    invariant from <= 90 or from >= 270

    if @room_at(compass.from_tilt(tilt)) > @room_at(from) { from = compass.from_tilt(tilt) }
  }

  self = Forecast { chosen: @winds.size, winds: @winds + [Wind { from, seconds: usual_seconds }] }
}

fn Forecast.room_at(self, from: Bearing) -> Int {
  @winds.map(wind => degrees_between(wind.from, from)).min() else panic("there's no wind")
}

pub fn Forecast.remove(edit self) {
  claim @winds == if old @winds.size > 2 { (old @winds).without(old @chosen) } else { old @winds }

  if not @can_remove() { return }
  winds = @winds[..@chosen] + @winds[@chosen + 1..]
  self = Forecast { chosen: min(@chosen, winds.size - 1), winds }
}
