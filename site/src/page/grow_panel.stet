// The controls for growing rime by hand.
import icons { Icon }
import widgets/dialog
import ../controls { Hour, Tool, widest_wind }
import ../weather { Percent }
import ./session
import ./wind_slider { WindSlider }

data ToolButton { key label: Text, tool: Tool, icon: icons.Drawing }

const tool_buttons: List<ToolButton> = [
  ToolButton { label: "Steer", tool: :wind, icon: icons.wind },
  ToolButton { label: "Puff", tool: :puff, icon: icons.cloud_fog },
  ToolButton { label: "Mast", tool: :build(:mast), icon: icons.radio_tower },
  ToolButton { label: "Fence", tool: :build(:fence), icon: icons.fence },
  ToolButton { label: "Sign", tool: :build(:sign), icon: icons.milestone },
  ToolButton { label: "Hut", tool: :build(:hut), icon: icons.house },
  ToolButton { label: "Wire", tool: :build(:wire), icon: icons.spline },
  ToolButton { label: "Chip", tool: :chip, icon: icons.pickaxe },
  ToolButton { label: "Remove", tool: :remove, icon: icons.eraser },
]

table hint(tool: Tool) -> Str {
  :wind          => "Drag around the mast to swing the wind. The feathers grow into it."
  :puff          => "Press to puff fog anywhere the wind can reach. Dry air shows it best."
  :build(:mast)  => "Press where the top of the mast should be."
  :build(:fence) => "Drag along the line of the fence. Each post shelters the next."
  :build(:sign)  => "Drag out a sign. Make it broad, and fine droplets slip around it."
  :build(:hut)   => "Press to put up a hut."
  :build(:wire)  => "Draw any shape in wire. No more fog can get into a closed loop."
  :chip          => "Strike a feather at its root, and all of it falls."
  :remove        => "Touch something to take it away."
}

table wetness_name(wetness: Percent) -> Str {
  0       => "dry"
  1..=30  => "thin mist"
  31..=70 => "fog"
  else    => "thick cloud"
}

table droplet_name(coarseness: Percent) -> Str {
  0..=30  => "fine"
  31..=70 => "medium"
  else    => "heavy"
}

pub view GrowPanel() {
  <p class="hint">{hint(session.settings.tool)}</p>
  <Tools/>
  <WeatherSliders/>
  <div class="spread">
    <div role="group" aria-label="Hour">
      for hour in Hour.all {
        <button
          class="ghost small"
          aria-pressed={session.settings.hour == hour}
          on.click={session.adjust(it => it.choose_hour(hour))}
        >
          {hour.label}
        </button>
      }
    </div>
    <DropletCount/>
    <label>
      <input
        type="checkbox"
        role="switch"
        checked={session.settings.is_automatic}
        on.change={session.adjust(it => it.is_automatic = checked)}
      />
      "Automatic"
    </label>
    <button class="small" on.click={session.send(:set_night)}>"Set a night"</button>
  </div>
}

view DropletCount() {
  live tally = session.tally

  <small class="tally wide-only">
    "{@tally.released.with_commas()} droplets: {@tally.aloft.with_commas()} aloft, "
    "{@tally.frozen.with_commas()} frozen, {@tally.departed.with_commas()} blown past"
  </small>
}

action ask_to_start_over() {
  skip if running

  detail = "All that you've built and grown will be lost."
  if await dialog.confirm("Start over?", detail: detail, accept: "Clear it", is_destructive: true) {
    session.send(:start_over)
  }
}

view Tools() {
  <div class="tools" role="group" aria-label="Tools">
    for button in tool_buttons {
      <button
        class="ghost small"
        aria-label={button.label}
        aria-pressed={session.settings.tool == button.tool}
        on.click={session.adjust(it => it.tool = button.tool)}
      >
        <Icon name={button.icon}/>
        <span class.wide-only={session.settings.tool != button.tool}>{button.label}</span>
      </button>
    }
    <button class="ghost small" aria-label="Start over" on.click={ask_to_start_over()}>
      <Icon name={icons.rotate_ccw}/><span class="wide-only">"Start over"</span>
    </button>
  </div>
}

view WeatherSliders() {
  live weather = session.settings.weather

  <div class="sliders">
    <WindSlider
      label="Wind"
      wind={@weather.wind}
      widest_tilt={widest_wind}
      on.swing={session.adjust(it => it.steer(value))}
    />
    <label>
      <span>"Wetness " <small>{wetness_name(@weather.wetness)}</small></span>
      <input
        type="range"
        aria-label="Wetness"
        min="0"
        max="100"
        value={@weather.wetness}
        on.input={session.adjust(it => it.weather.wetness = value)}
      />
    </label>
    <label>
      <span>"Droplets " <small>{droplet_name(@weather.coarseness)}</small></span>
      <input
        type="range"
        aria-label="Droplets"
        min="0"
        max="100"
        value={@weather.coarseness}
        on.input={session.adjust(it => it.weather.coarseness = value)}
      />
    </label>
  </div>
}
