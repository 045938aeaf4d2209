// A slider that swings a wind.
import ../compass
import ../grid { Bearing }

// West is at the left, overhead is in the middle, and east is at the right.
pub view WindSlider(label: Str, wind: Bearing, widest_tilt: Int, on.swing: Bearing) {
  <label>
    <span>"{label} " <small>{compass.describe(wind)}</small></span>
    <input
      type="range"
      aria-label={label}
      aria-valuetext={compass.describe(wind)}
      min={-widest_tilt}
      max={widest_tilt}
      value={compass.tilt(wind)}
      on.input={on.swing(compass.from_tilt(value))}
    />
  </label>
}
