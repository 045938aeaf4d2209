import test_tabs { BrowserTab, becomes_true, css, open_tab, role, wait }
import ../app { pixel_of }
import ../camera
import ../compass

with test_tabs

fn press(tab: BrowserTab, button: Str) {
  tab.click(button)
  wait(100ms)
}

fn open_setting() -> BrowserTab {
  tab = open_tab("/")
  press(tab, "Set a night")
  tab
}

fn winds(tab: BrowserTab) -> List<Text> { tab.texts(css(".winds span")) }

fn choose(tab: BrowserTab, number: Int) { tab.click(css(".winds [role=tab]:nth-child({number})")) }

// Each wind is given as its tilt from overhead, and its seconds.
fn set_winds(tab: BrowserTab, wanted: [(Int, Int)]) {
  while winds(tab).size < wanted.size { tab.click("Add a wind") }
  for k, (tilt, seconds) in wanted {
    choose(tab, k + 1)
    tab.type("Direction", "{tilt}")
    tab.type("Length", "{seconds}")
  }
}

test "it starts with two winds, and there can't be one or five" {
  tab = open_setting()
  expect winds(tab) == ["1. west, 30° up, 8 s", "2. east, 45° up, 8 s"]
  expect tab.attribute("Remove this wind", "aria-disabled") == "true"
  tab.press_in("Remove this wind", "enter")
  expect winds(tab).size == 2

  for _ in 0..3 { tab.press_in("Add a wind", "enter") }
  expect winds(tab)[2..] == ["3. overhead, 8 s", "4. east, level, 8 s"]
  expect tab.attribute("Add a wind", "aria-disabled") == "true"
  choose(tab, 1)
  tab.click("Remove this wind")
  expect winds(tab) == ["1. east, 45° up, 8 s", "2. overhead, 8 s", "3. east, level, 8 s"]
}

test "the keyboard chooses a wind and sets it, within its limits" {
  tab = open_setting()
  tab.press_in(css(".winds [aria-selected=true]"), "right")
  for (key, wind) in [("home", "2. west, level, 1 s"), ("end", "2. east, level, 10 s")] {
    tab.press_in("Direction", key)
    tab.press_in("Length", key)
    expect winds(tab) == ["1. west, 30° up, 8 s", wind]
  }
}

test "a drag to 40 degrees below the east horizon gives east, level" {
  tab = open_setting()
  tab.resize(1280, 720)

  // The drag begins on the second wind's arrow.
  for toward in [45, 130] {
    (x, y) = pixel_of(camera.pivot + compass.upwind(toward) * 130, 1280, 720)
    tab.point_at(css("canvas"), x, y)
    if toward == 45 { tab.pointer_down() }
  }

  tab.pointer_up()
  wait(100ms)
  expect winds(tab) == ["1. west, 30° up, 8 s", "2. east, level, 8 s"]
}

test "the winds outlast Back and Start over, but not a reload" {
  set_time_limit(3m)
  tab = open_setting()
  set_winds(tab, [(-10, 3), (80, 4)])
  for button in ["Back", "Start over", "Clear it", "Set a night"] { press(tab, button) }
  expect winds(tab) == ["1. west, 80° up, 3 s", "2. east, 10° up, 4 s"]
  tab.reload()
  press(tab, "Set a night")
  expect winds(tab) == ["1. west, 30° up, 8 s", "2. east, 45° up, 8 s"]
}

fn news_in(tab: BrowserTab) -> Text { tab.texts(role(:status))[0] }

fn marks(tab: BrowserTab) -> List<Text> { tab.texts(css(".mark")) }

fn try_it(tab: BrowserTab) {
  press(tab, "Try it")
  expect tab.is_visible(role(:progressbar)) and marks(tab).is_empty()
  expect becomes_true(60s, () => not tab.is_visible(role(:progressbar)))
}

test "winds that are 39 degrees apart are refused by name, and at 40 the trial runs" {
  set_time_limit(3m)
  tab = open_setting()
  set_winds(tab, [(-60, 8), (-21, 8)])
  press(tab, "Try it")
  expect news_in(tab)
    == "Winds 1 (west, 30° up) and 2 (west, 69° up) are less than 40° apart. Move one of them."
  expect not tab.is_visible(role(:progressbar))

  tab.type("Direction", "-20")
  try_it(tab)
  expect marks(tab) == ["asked about", "asked about"]
}

test "a faint wind is marked, and takes no color" {
  set_time_limit(3m)
  tab = open_setting()
  set_winds(tab, [(-60, 8), (0, 1), (45, 8)])
  try_it(tab)
  expect marks(tab) == ["asked about", "too faint to ask about", "asked about"]
  expect tab.is_visible(css(":nth-child(1) > .layer-1"))
    and tab.is_visible(css(":nth-child(3) > .layer-2"))
  expect news_in(tab) == "Your friend will be asked for 2 winds."
}
