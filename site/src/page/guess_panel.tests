import shading { vec2 }
import test_tabs { BoundingBox, BrowserTab, becomes_true, css, open_tab, role, wait }
import ../link
import ../pieces { Kind }
import ../puzzle { Puzzle, on_the_station, winds_of }
import ../sketch { Sketch }
import ./helpers {
  address_of, guess, is_chosen, news_in, open_morning, open_window, pixel_of, play_until, press,
  solve, wait_for_morning,
}

with test_tabs

// All that's on the screen is compared, so that a wind can't show in some new corner of it.
test "the page says nothing of a wind until it's guessed" {
  set_time_limit(3m)
  top = """
    at /
    (A mast on a mountain top, growing white feathers of ice into a freezing fog.)
    Rime on the Summit [Grow] [Guess, on]
    This page needs WebGPU.
    Feathers lean into their wind, and leave bare patches straight behind them.
    Night 1
    """
  slider = `Your guess overhead <Your guess: "0">`
  tab = open_tab("/")
  tab.click("Guess")
  wait(1s)
  expect tab.screen() == "{top}\nCloud has hidden the summit, and something is growing inside it…"

  expect becomes_true(20s, () => tab.is_visible("It blew from here"))
  expect tab.screen() == """
    {top}
    2 winds left feathers to read. Drag the arrow to where one came from.
    {slider} [It blew from here]
    """

  press(tab, "It blew from here")
  expect tab.screen() == """
    {top}0 of 100 points
    1 wind is left to find, in the ice that's still white.
    From the west, 58° above the horizon32° out, 0 points
    {slider} [Move the arrow]
    """
}

test "a double click makes one guess" {
  set_time_limit(3m)
  tab = open_morning()
  tab.double_click("It blew from here")
  wait(100ms)
  expect tab.count(css(".verdicts li")) == 1
  expect tab.attribute("Move the arrow", "aria-disabled") == "true"

  guess(tab, 1)
  expect tab.count(css(".verdicts li")) == 2
}

test "pressing Enter twice on the last guess doesn't skip its answer" {
  set_time_limit(3m)
  tab = open_morning()
  for tilt in ["-30", "-70"] {
    tab.type("Your guess", tilt)
    tab.press_in("It blew from here", "enter")
    wait(100ms)
  }

  tab.press("enter")
  wait(100ms)
  expect tab.count(css(".verdicts li")) == 2
}

// The first two nights have no gust, and the third has one.
test "the panel tells of gray ice only while there's some, and a wind to guess" {
  set_time_limit(5m)
  note = "The gray ice is from a gust, and isn't asked about."
  tab = open_morning()
  always(
    () => not tab.screen().contains("gust") and not tab.screen().contains("gray"),
    () => {
      play_until(tab, 2)
      solve(tab)
      tab.click("Next night")
    },
  )

  while not tab.is_visible("Your guess") {
    expect not tab.screen().contains("gust")
    wait(20ms)
  }

  expect tab.texts(role(:status))
    == ["2 winds left feathers to read. Drag the arrow to where one came from. {note}"]
  guess(tab, 1)
  expect tab.texts(role(:status))
    == ["1 wind is left to find, in the ice that's still white. {note}"]
  guess(tab, 2)
  expect tab.texts(role(:status)) == ["That's all, but for a gust that left too little to read."]
}

fn bottom_of(box: BoundingBox) -> F64 { box.y + box.height }

// The fourth night has a gust and three answers, and the fifth has four answers.
test "the answers have room, and the panel doesn't cover the ice that's asked about" {
  set_time_limit(12m)
  tab = open_morning()
  for (night, answers) in [(4, 3), (5, 4)] {
    play_until(tab, night)
    for tilt in 1..answers { guess(tab, tilt) }
    expect tab.count(css(".gray-ice-note")) == 4 - answers
    for (width, height) in [
      (1280, 720), (1280, 580), (800, 370), (800, 310), (640, 360), (568, 320), (390, 760),
      (320, 568),
    ] {
      tab.resize(width, height)
      expect pixel_of(vec2(360, 350), width, height).1 <= tab.bounding_box(css(".desk")).y
    }

    tab.resize(800, 370)
    guess(tab, answers)
    boxes = tab.bounding_boxes(css(".verdicts li"))
    expect boxes.size == answers
    expect boxes.all(box => bottom_of(box) + 6.0 < tab.bounding_box("Next night").y)
    press(tab, "Next night")
  }
}

const damaged = "This link is damaged"

fn solved_link(puzzle: Puzzle) -> BrowserTab {
  tab = open_tab(address_of(puzzle))
  wait_for_morning(tab)
  for tilt in [45, -50] { guess(tab, tilt) }
  tab
}

test "a friend's night is scored alone, starts afresh on a reload, and leads to the usual nights" {
  set_time_limit(3m)
  tab = solved_link(link.opening())
  expect tab.texts(css(".desk strong")) == ["A friend's night"]
  expect tab.texts(css(".verdicts b"))
    == ["From the east, 45° above the horizon", "From the west, 30° above the horizon"]
  expect tab.texts(css(".verdicts small")) == ["0° out, 100 points", "10° out, 80 points"]
  expect tab.is_visible("180 of 200 points") and not tab.is_visible("Next night")

  tab.reload()
  wait_for_morning(tab)
  expect tab.is_visible("A friend's night") and not tab.screen().contains("points")
  for tilt in [45, -50] { guess(tab, tilt) }
  press(tab, "Play the usual nights")
  expect tab.is_visible("Night 1") and not tab.screen().contains("points") and tab.address() == "/"

  tab.back()
  wait(100ms)
  expect tab.is_visible("A friend's night") and tab.has_text(role(:status), "Cloud has hidden")
}

test "a link that has been sent still asks for its four winds" {
  set_time_limit(3m)
  tab = open_window(1280, 720)
  tab.visit("/#{link.sent_with_four_winds}")
  wait_for_morning(tab)
  expect news_in(tab).starts_with("4 winds left feathers to read.")
  for tilt in [-90, -30, 30, 90] { guess(tab, tilt) }
  expect tab.is_visible("400 of 400 points")
}

// All that's on the screen is compared, so that a wind can't show in some new corner of it.
test "a friend is told of a short wind's ice, and never of its direction" {
  set_time_limit(3m)
  address = address_of(on_the_station([(-60, 8), (0, 1), (45, 8)]))
  top = """
    at {address}
    (A mast on a mountain top, growing white feathers of ice into a freezing fog.)
    Rime on the Summit [Grow] [Guess, on]
    This page needs WebGPU.
    Feathers lean into their wind, and leave bare patches straight behind them.
    A friend's night
    """
  tab = open_tab(address)
  wait(1s)
  expect tab.screen() == "{top}\nCloud has hidden the summit, and something is growing inside it…"

  wait_for_morning(tab)
  expect tab.screen() == """
    {top}
    2 winds left feathers to read. Drag the arrow to where one came from. The gray ice isn't asked about.
    Your guess overhead <Your guess: "0"> [It blew from here]
    """

  for tilt in [0, -1] { guess(tab, tilt) }
  expect tab.screen() == """
    {top}0 of 200 points
    That's every wind that's asked about.
    From the east, 45° above the horizon45° out, 0 points
    From the west, 30° above the horizon59° out, 0 points
    [Play the usual nights] [Build on this summit] [Watch it grow]
    """
}

test "whichever winds go unasked, and why, a friend never reads of a gust" {
  set_time_limit(5m)
  far_sign = Sketch(:sign, [vec2(160, 180), vec2(220, 270)])
  (winds, unasked) = each(
    (winds_of([(-60, 8), (45, 8)]), 0),
    (winds_of([(0, 1), (-60, 8), (45, 8), (90, 1)]), 2),
    (winds_of([(0, 10), (60, 10), (-90, 10)]), 1),
  )
  tab = open_tab(address_of(Puzzle {
    sketches: sketch.weather_station() + [far_sign],
    winds,
    seed: 1,
  }))

  always(
    () => not tab.screen().contains("gust"),
    () => {
      wait_for_morning(tab)
      for tilt in unasked..winds.size {
        expect tab.has_text(role(:status), "The gray ice isn't asked about.") == (unasked > 0)
        guess(tab, tilt)
      }
    },
  )

  ending = if unasked > 0 { "that's asked about" } else { "of the night" }
  expect tab.texts(role(:status)) == ["That's every wind {ending}."]
}

test "a damaged link says so, and the page opens as usual" {
  set_time_limit(5m)
  good = address_of(link.opening())
  tab = open_tab(
    each(
      good[..good.size - 1],
      good[..good.size / 2],
      "{good[..40]}%{good[41..]}",
      "{good[..40]}é{good[41..]}",
      good.replace("night", "might"),
      good + "A".repeat(100_000),
    )
  )
  wait(200ms)
  expect tab.is_visible(damaged) and tab.is_checked("Automatic")
  tab.click("Guess")
  wait_for_morning(tab)
  expect tab.is_visible("Night 1")
  tab.click("OK")
  wait(1s)
  expect not tab.is_visible(damaged)
}

test "a link whose label is mistyped says that it's damaged, and the page opens in Grow" {
  set_time_limit(3m)
  good = address_of(link.opening())
  expect good.starts_with("/#night=A")
  tab = open_tab(
    each(good.replace("=A", "A="), good.replace("=", "%3D"), good.upper_ascii(), "/#nightfall")
  )
  wait(200ms)
  expect tab.is_visible(damaged) and tab.is_checked("Automatic")
}

test "an address with no night in it gives no message" {
  tab = open_tab(each("/", "/#", "/#top", "/?from=mail"))
  wait(200ms)
  expect not tab.is_visible(damaged) and tab.is_checked("Automatic")
}

test "a hand-made link with one wind to ask about is refused in the morning" {
  set_time_limit(3m)
  tab = open_tab(address_of(on_the_station([(-60, 8), (45, 1)])))
  always(
    () => not tab.is_visible("Your guess"),
    () => { expect becomes_true(60s, () => tab.is_visible(damaged)) },
  )
  expect tab.is_checked("Automatic")
}

test "a link that's pasted over the address plays, even with a query that a mailer added" {
  set_time_limit(3m)
  tab = open_tab("/?from=mail#night=")
  wait(200ms)
  expect tab.is_visible(damaged)
  tab.visit("/?from=mail#{link.fragment_of(link.opening())}")
  wait(1s)
  expect tab.is_visible("A friend's night") and not tab.is_visible(damaged)
}

test "Build on this summit changes nothing until the person agrees" {
  set_time_limit(3m)
  tab = solved_link(link.opening())
  solved = tab.screen()
  tab.click("Build on this summit")
  press(tab, "Cancel")
  expect tab.screen() == solved
  tab.click("Grow")
  expect tab.is_checked("Automatic")
  tab.type("Wetness", "0")
  tab.click("Sunrise")
  tab.click("Automatic")

  tab.click("Guess")
  tab.click("Build on this summit")
  press(tab, "Replace mine")
  expect is_chosen(tab, "Night") and not tab.is_checked("Automatic")
  expect tab.texts(css(".tally")) == ["0 droplets: 0 aloft, 0 frozen, 0 blown past"]
  expect tab.address() == "/"
  tab.click("Guess")
  expect tab.is_visible("Night 1")
}

test "the heaviest links reach their morning, or are refused in it" {
  set_time_limit(5m)
  tab = open_tab(address_of(link.heaviest(each(Kind.wire, Kind.sign))))
  wait(100ms)
  expect tab.is_visible("A friend's night")
  expect becomes_true(60s, () => tab.is_visible("Your guess") or tab.is_visible(damaged))
}
