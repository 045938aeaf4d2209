// The controls for growing rime by hand.
import ../compass
import ../grid { Bearing }
import ../weather { Percent }
import ./session

table wetness_name(wetness: Percent) -> Str {
  0       => "dry"
  1..=30  => "thin mist"
  31..=70 => "fog"
  else    => "thick cloud"
}

table droplet_name(coarseness: Percent) -> Str {
  0..=30  => "fine"
  31..=70 => "medium"
  else    => "heavy"
}

pub view GrowPanel() {
  live weather = session.settings.weather

  <div class="sliders">
    <WindSlider
      label="Wind"
      wind={@weather.wind}
      on.swing={session.adjust(it => it.weather.wind = value)}
    />
    <label>
      <span>"Wetness " <small>{wetness_name(@weather.wetness)}</small></span>
      <input
        type="range"
        aria-label="Wetness"
        min="0"
        max="100"
        value={@weather.wetness}
        on.input={session.adjust(it => it.weather.wetness = value)}
      />
    </label>
    <label>
      <span>"Droplets " <small>{droplet_name(@weather.coarseness)}</small></span>
      <input
        type="range"
        aria-label="Droplets"
        min="0"
        max="100"
        value={@weather.coarseness}
        on.input={session.adjust(it => it.weather.coarseness = value)}
      />
    </label>
  </div>
}

// West is at the left, overhead is in the middle, and east is at the right.
pub view WindSlider(label: Str, wind: Bearing, on.swing: Bearing) {
  <label>
    <span>"{label} " <small>{compass.describe(wind)}</small></span>
    <input
      type="range"
      aria-label={label}
      aria-valuetext={compass.describe(wind)}
      min="-179"
      max="180"
      value={compass.tilt(wind)}
      on.input={on.swing(compass.from_tilt(value))}
    />
  </label>
}
