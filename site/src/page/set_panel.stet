// The controls for setting a night for a friend.
import browser
import icons { Icon }
import widgets/tabs
import ../compass
import ../limits { closest_winds, horizon_tilt, longest_wind, shortest_wind }
import ../trial { NamedWind, Outcome }
import ./copier { Copier }
import ./session
import ./wind_slider { WindSlider }

pub view SetPanel() {
  live forecast = session.settings.forecast

  <p class="hint">"Choose a wind, and drag its arrow. They blow in turn, in thick fog."</p>
  <tabs.Tabs
    id="winds"
    class="winds"
    aria-label="Winds, in the order that they blow"
    items={List.filled_by(@forecast.winds.size, k => k)}
    selected={@forecast.chosen}
    on.select={session.adjust(it => it.forecast.chosen = value)}
  >
    view label(k) { <WindLabel place={k}/> }
  </tabs.Tabs>
  <tabs.Panel id="winds" class="wind"><WindFields/></tabs.Panel>
  <TrialControls/>
}

data Copying { link: Text, did_work: Bool }

view TrialControls() {
  var copying: Copying? = none
  live link = session.outcome.link()

  action copy_link(address: Text) {
    skip if running

    @copying = Copying { did_work: await Copier.put(address) is :copied, link: address }
  }

  <p role="status">
    {news(session.outcome)}
    if @copying is some(last) and last.link == @link {
      " "
      <b>
        if last.did_work { "Copied." } else { "Couldn't copy it. Select the link and copy that." }
      </b>
    }
  </p>
  <div class="spread">
    <button on.click={session.send(:back)}>"Back"</button>
    if session.outcome is :growing(percent) {
      <progress aria-label="The night so far" max="100" value={percent}></progress>
    }
    if @link is some(address) {
      <input
        readonly
        aria-label="Link"
        value={address}
        on.mount={element.on_click(_ => element.select())}
      />
    }
    // One button does both jobs, so that it keeps the focus.
    <button
      class="primary"
      aria-disabled={session.outcome is :growing(_)}
      on.click={
        if @link is some(address) {
          copy_link(address)
        } else {
          session.send(:try_night(session.page_address()))
        }
      }
    >
      if @link is none { "Try it" } else { "Copy link" }
    </button>
  </div>
}

fn news(outcome: Outcome) -> Text {
  match outcome {
    :untried => "Try the night to get a link for a friend."
    :refused(:too_close(one, other)) => "Winds {name_of(one)} and {name_of(other)} are less than {closest_winds}° apart. Move one of them."
    :refused(:too_big) => "This summit won't fit in a link. Go back and remove some pieces or wire."
    :growing(_) => "Your night is growing inside the cloud…"
    :morning(found) if found.link is not none =>
      "Your friend will be asked for {found.is_asked.count(asked => asked)} winds."
    :morning(found) if found.might_need_longer => "No link: fewer than two winds left enough ice. Try longer winds, or build more in the middle."
    :morning(_) => "No link: fewer than two winds left enough ice in the middle. Build more there."
  }
}

fn name_of(wind: NamedWind) -> Text { "{wind.number} ({compass.describe(wind.from)})" }

view WindLabel(place: Int) {
  wind = session.settings.forecast.winds.get(place) else return

  <span>"{place + 1}. {compass.describe(wind.from)}, {wind.seconds} s"</span>
  if session.outcome is :morning(found) and found.is_asked.get(place) is some(asked) {
    if asked {
      <small class="mark layer-{found.is_asked[..place].count(earlier => earlier) + 1}">
        "asked about"
      </small>
    } else {
      <small class="mark unasked">"too little in the middle"</small>
    }
  }
}

view WindFields() {
  live forecast = session.settings.forecast

  <WindSlider
    label="Direction"
    wind={@forecast.wind().from}
    widest_tilt={horizon_tilt}
    on.swing={session.adjust(it => it.forecast.aim(value))}
  />
  <label>
    <span>"Length " <small>{@forecast.wind().seconds.with_noun("second", "seconds")}</small></span>
    <input
      type="range"
      aria-label="Length"
      aria-valuetext={@forecast.wind().seconds.with_noun("second", "seconds")}
      min={shortest_wind}
      max={longest_wind}
      value={@forecast.wind().seconds}
      on.input={session.adjust(it => it.forecast.set_length(value))}
    />
  </label>

  // A button that was really disabled would lose the focus.
  <button
    class="ghost small"
    aria-label="Remove this wind"
    aria-disabled={not @forecast.can_remove()}
    on.click={session.adjust(it => it.forecast.remove())}
  >
    <Icon name={icons.minus}/><span class="wide-only">"Remove this wind"</span>
  </button>
  <button
    class="ghost small"
    aria-label="Add a wind"
    aria-disabled={not @forecast.can_add()}
    on.click={session.adjust(it => it.forecast.add())}
  >
    <Icon name={icons.plus}/><span class="wide-only">"Add a wind"</span>
  </button>
}
