// Tests of the page as a whole. Each panel has its own, and draw/on_screen.tests has the picture's.
import test_tabs { BoundingBox, BrowserTab, becomes_true, css, open_tab, role, wait }
import ./camera
import ./compass
import ./page/helpers {
  guess, is_chosen, link_in, news_in, open_window, pixel_of, press, ring_radius, stroke, try_it,
  wait_for_morning, winds,
}

with test_tabs

test "a browser with no GPU is told so" {
  expect open_tab("/").is_visible("This page needs WebGPU.")
}

test "README.md's example works as it's shown" {
  set_time_limit(3m)
  tab = open_tab("/")
  press(tab, "Set a night")
  expect winds(tab) == ["1. west, 30° up, 8 s", "2. east, 45° up, 8 s"]
  try_it(tab)
  expect news_in(tab) == "Your friend will be asked for 2 winds."
  press(tab, "Copy link")
  expect tab.copied() == tab.value("Link")

  friend = open_tab(link_in(tab))
  tab.close()
  wait_for_morning(friend)
  for (tilt, words) in [(-60, "west, 30° up"), (45, "east, 45° up")] {
    friend.type("Your guess", "{tilt}")
    expect friend.is_visible(words)
    press(friend, "It blew from here")
  }

  expect friend.is_visible("200 of 200 points")
}

test "Start over resets the controls, but keeps the game, and the link unless a piece goes" {
  set_time_limit(5m)
  has_hut = each(false, true)
  tab = open_window(1280, 720)
  press(tab, "Guess")
  wait_for_morning(tab)
  guess(tab, -30)
  (answers, score) = (css(".verdicts li"), css(".spread > small"))
  (answered, scored) = (tab.texts(answers), tab.texts(score))
  expect answered.size == 1 and scored[0].ends_with(" of 100 points")

  press(tab, "Grow")
  for slider in ["Wetness", "Droplets"] { tab.type(slider, "0") }
  press(tab, "Hut")
  if has_hut { stroke(tab, :mouse, [(300.0, 300.0)]) }
  press(tab, "Set a night")
  try_it(tab)
  sent = link_in(tab)
  for button in ["Back", "Start over", "Clear it"] { press(tab, button) }
  expect tab.value("Wetness") == "50" and tab.value("Droplets") == "60"
  expect is_chosen(tab, "Steer") and tab.is_checked("Automatic")

  press(tab, "Set a night")
  expect if has_hut { not tab.is_visible("Link") } else { link_in(tab) == sent }
  press(tab, "Guess")
  expect tab.texts(answers) == answered and tab.texts(score) == scored
  expect tab.attribute("Your guess", "aria-valuetext") == "overhead"
}

fn percent_grown(tab: BrowserTab) -> Int {
  tab.attribute(role(:progressbar), "value")?.to_int() else panic("there's no progress")
}

// Going and coming back take a few frames, in which the night does move on.
fn expect_night_to_wait(tab: BrowserTab, way_out: Str, way_back: Str) {
  left_at = percent_grown(tab)
  press(tab, way_out)
  wait(20s)
  press(tab, way_back)
  expect 0 < left_at <= percent_grown(tab) <= left_at + 10
}

test "a trial isn't started over by a second Try it, and waits while it's left" {
  set_time_limit(3m)
  tab = open_window(1280, 720)
  for button in ["Set a night", "Try it"] { press(tab, button) }
  wait(500ms)
  before = percent_grown(tab)
  tab.press_in("Try it", "enter")
  wait(100ms)
  expect 0 < before <= percent_grown(tab)

  expect_night_to_wait(tab, "Back", "Set a night")
  expect becomes_true(60s, () => tab.is_visible("Link"))
}

test "a usual night waits under its cloud while it's left" {
  set_time_limit(3m)
  tab = open_window(1280, 720)
  press(tab, "Guess")
  wait(500ms)
  expect_night_to_wait(tab, "Grow", "Guess")
  wait_for_morning(tab)
}

// The box that an arrow on the ring lies in.
fn arrow_box(tilt: Int, width: Int, height: Int) -> BoundingBox {
  radius = ring_radius(width, height)
  middle = camera.pivot + compass.upwind(compass.from_tilt(tilt)) * radius
  (from, to) = (pixel_of(middle - 15, width, height), pixel_of(middle + 15, width, height))
  BoundingBox { x: from.0, y: from.1, width: to.0 - from.0, height: to.1 - from.1 }
}

test "the hint is clear of every arrow, in every mode" {
  set_time_limit(5m)
  tab = open_tab("/")
  for button in ["Steer", "Puff", "Sign", "Wire", "Set a night", "Guess"] {
    tab.click(button)
    wait(50ms)
    for (width, height) in [(800, 370), (1280, 720), (390, 760), (1000, 620), (568, 320)] {
      tab.resize(width, height)
      hint = tab.bounding_box(css(".hint"))
      expect hint.width > 100.0 and not hint.overlaps(tab.bounding_box(css(".desk")))
      for tilt in -120..=120 { expect not hint.overlaps(arrow_box(tilt, width, height)) }
    }
  }
}
