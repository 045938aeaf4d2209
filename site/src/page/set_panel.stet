// The controls for setting a night for a friend.
import icons { Icon }
import widgets/tabs
import ../compass
import ../controls { widest_guess }
import ../puzzle { longest_wind }
import ./session
import ./wind_slider { WindSlider }

pub view SetPanel() {
  live forecast = session.settings.forecast

  <p class="hint">"Choose a wind, and drag its arrow. They blow in turn, in thick fog."</p>
  <tabs.Tabs
    id="winds"
    class="winds"
    aria-label="Winds, in the order that they blow"
    items={List.filled_by(@forecast.winds.size, k => k)}
    selected={@forecast.chosen}
    on.select={session.adjust(it => it.forecast.chosen = value)}
  >
    view label(k) { <WindLabel place={k}/> }
  </tabs.Tabs>
  <tabs.Panel id="winds" class="wind"><WindFields/></tabs.Panel>
  <div class="spread">
    <button on.click={session.send(:back)}>"Back"</button>
  </div>
}

view WindLabel(place: Int) {
  wind = session.settings.forecast.winds.get(place) else return

  <span>"{place + 1}. {compass.describe(wind.from)}, {wind.seconds} s"</span>
}

view WindFields() {
  live forecast = session.settings.forecast

  <WindSlider
    label="Direction"
    wind={@forecast.wind().from}
    widest_tilt={widest_guess}
    on.swing={session.adjust(it => it.forecast.aim(value))}
  />
  <label>
    <span>"Length " <small>{@forecast.wind().seconds.with_noun("second", "seconds")}</small></span>
    <input
      type="range"
      aria-label="Length"
      aria-valuetext={@forecast.wind().seconds.with_noun("second", "seconds")}
      min="1"
      max={longest_wind}
      value={@forecast.wind().seconds}
      on.input={session.adjust(it => it.forecast.set_length(value))}
    />
  </label>

  // A button that was really disabled would lose the focus.
  <button
    class="ghost small"
    aria-label="Remove this wind"
    aria-disabled={not @forecast.can_remove()}
    on.click={session.adjust(it => it.forecast.remove())}
  >
    <Icon name={icons.minus}/><span class="wide-only">"Remove this wind"</span>
  </button>
  <button
    class="ghost small"
    aria-label="Add a wind"
    aria-disabled={not @forecast.can_add()}
    on.click={session.adjust(it => it.forecast.add())}
  >
    <Icon name={icons.plus}/><span class="wide-only">"Add a wind"</span>
  </button>
}
