// The question, the answers and the score of the guessing game.
import router
import widgets/dialog
import ../compass
import ../game { Report, repeats_last_guess }
import ../limits { horizon_tilt }
import ./session
import ./wind_slider { WindSlider }

pub view GuessPanel() {
  live report = session.report
  live needs_aiming = repeats_last_guess(session.settings.guess, @report.verdicts)

  <p class="hint">"Feathers lean into their wind, and leave bare patches straight behind them."</p>
  <div class="spread">
    <strong>
      if session.is_friends_night { "A friend's night" } else { "Night {@report.number}" }
    </strong>
    if @report.possible_score > 0 {
      <small>"{@report.score} of {@report.possible_score} points"</small>
    }
  </div>
  <p role="status">
    {prompt(@report, session.is_friends_night)}
    if @report.phase == :guessing and @report.has_unasked_ice {
      " " <span class="gray-ice-note">{gray_ice_note(session.is_friends_night)}</span>
    }
  </p>
  <ol class="verdicts" aria-live="polite">
    for k, verdict in @report.verdicts key k {
      <li>
        <b>{compass.describe_source(verdict.layer.wind)}</b>
        <small>"{verdict.error()}° out, {verdict.points()} points"</small>
      </li>
    }
  </ol>
  match @report.phase {
    :growing => <progress
      aria-label="The night so far"
      max="100"
      value={@report.percent_grown}
    ></progress>
    :guessing => {
      <form class="spread" on.submit={session.send(:guess)}>
        <WindSlider
          label="Your guess"
          wind={session.settings.guess}
          widest_tilt={horizon_tilt}
          on.swing={session.adjust(it => it.aim(value))}
        />
        // A button that was really disabled would lose the focus.
        <button class="primary" aria-disabled={@needs_aiming}>
          if @needs_aiming { "Move the arrow" } else { "It blew from here" }
        </button>
      </form>
    }
    :solved => {
      <div class="spread onward">
        if session.is_friends_night {
          <button class="primary" on.click={leave_link()}>"Play the usual nights"</button>
          <button on.click={ask_to_build_on_summit()}>"Build on this summit"</button>
        } else {
          <button class="primary" on.click={session.send(:next_night)}>"Next night"</button>
        }
        // This takes the place and the focus of the button that guessed, since a second press on it
        // loses nothing.
        <button autofocus on.click={session.send(:replay)}>"Watch it grow"</button>
      </div>
    }
  }
}

// The game follows the address, so a friend's night ends when that no longer has it.
fn leave_link() { router.push("/") }

action ask_to_build_on_summit() {
  skip if running

  detail = "These pieces will take the place of all that you've built and grown."
  if await dialog.confirm(
    "Build on this summit?",
    detail: detail,
    accept: "Replace mine",
    is_destructive: true,
  ) {
    session.send(:build_on_summit)
    leave_link()
  }
}

// In a friend's night, a wind that isn't asked about may have blown for as long as any other.
table gray_ice_note(is_friends_night: Bool) -> Str {
  true  => "The gray ice isn't asked about."
  false => "The gray ice is from a gust, and isn't asked about."
}

fn prompt(report: Report, is_friends_night: Bool) -> Text {
  hidden = report.visible_winds - report.verdicts.size
  match report.phase {
    :growing => "Cloud has hidden the summit, and something is growing inside it…"
    :guessing if report.verdicts.is_empty() => "{hidden.with_noun("wind", "winds")} left feathers to read. Drag the arrow to where one came from."
    :guessing =>
      "{hidden.with_noun("wind is", "winds are")} left to find, in the ice that's still white."
    :solved if report.unasked_winds == 0 => "That's every wind of the night."
    :solved if is_friends_night => "That's every wind that's asked about."
    :solved => "That's all, but for a gust that left too little to read."
  }
}
