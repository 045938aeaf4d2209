import shading { vec2 }
import test_tabs { BrowserTab, becomes_true, css, open_tab, wait }
import ../camera
import ../compass
import ./helpers {
  added_pieces, droplets, is_chosen, link_in, open_window, pixel_of, point, press, stroke, tally,
  try_it, wait_for_morning, winds,
}

with test_tabs

test "the sliders say what they're set to" {
  tab = open_tab("/")
  tab.type("Wind", "-60")
  tab.type("Wetness", "0")
  tab.type("Droplets", "90")
  wait(100ms)
  expect tab.texts(css(".sliders small")) == ["west, 30° up", "dry", "heavy"]
}

test "each name for the wetness and the droplets begins and ends where it should" {
  tab = open_tab("/")
  for (setting, wetness, size) in [
    (0, "dry", "fine"), (1, "thin mist", "fine"), (30, "thin mist", "fine"), (31, "fog", "medium"),
    (70, "fog", "medium"), (71, "thick cloud", "heavy"), (100, "thick cloud", "heavy"),
  ] {
    for slider in ["Wetness", "Droplets"] { tab.type(slider, "{setting}") }
    expect tab.texts(css(".sliders small"))[1..] == [wetness, size]
  }
}

test "the count of droplets adds up" {
  tab = open_tab("/")
  wait(200ms)
  numbers = tally(tab)
  expect numbers.size == 4 and numbers.all(number => number > 100)
  expect numbers[0] == numbers[1..].sum()
}

// A scene that's started over has had fewer droplets than one that has run for a second.
test "Start over loses nothing until the person agrees" {
  tab = open_tab("/")
  wait(1s)
  before = droplets(tab)
  press(tab, "Start over")
  press(tab, "Cancel")
  expect droplets(tab) > before

  tab.click("Start over")
  press(tab, "Clear it")
  expect droplets(tab) < before
}

test "the wind wanders only until it's steered" {
  tab = open_tab("/")
  tab.type("Wind", "20")
  wait(500ms)
  expect tab.value("Wind") == "20"
  tab.click("Automatic")
  wait(500ms)
  expect tab.value("Wind").starts_with("-")
}

fn build_by_keys(tab: BrowserTab, tool: Str) {
  tab.click(tool)
  tab.press_in(css("canvas"), "space")
  wait(100ms)
}

test "building switches Automatic off, and it can be switched on again" {
  tab = open_tab("/")
  tab.click("Fence")
  tab.focus(css("canvas"))
  tab.key_down("space")
  wait(100ms)
  tab.press("escape")
  tab.key_up("space")
  wait(100ms)
  expect tab.is_checked("Automatic")

  build_by_keys(tab, "Wire")
  wind = tab.value("Wind")
  wait(1s)
  expect not tab.is_checked("Automatic") and tab.value("Wind") == wind

  tab.click("Sunrise")
  build_by_keys(tab, "Hut")
  expect is_chosen(tab, "Sunrise")

  tab.click("Automatic")
  wait(1s)
  expect tab.value("Wind") != wind
  build_by_keys(tab, "Hut")
  expect is_chosen(tab, "Night") and not tab.is_checked("Automatic")
}

test "a drag stops the wind 30 degrees down, where its arrow is clear of the panel" {
  set_time_limit(5m)
  tab = open_tab("/")
  for (width, height) in [(1280, 720), (800, 370), (390, 760)] {
    tab.resize(width, height)
    for (toward, wind) in [
      (110, "east, 20° down"), (200, "west, 30° down"), (180, "east, 30° down"),
    ] {
      stroke(tab, :mouse, [pixel_of(camera.pivot + compass.upwind(toward) * 90, width, height)])
      wait(50ms)
      expect tab.texts(css(".sliders small"))[0] == wind
    }

    // The ring's radius is at most 138 cells, and its arrow lies within 20 of it.
    lowest = camera.pivot + compass.upwind(120) * 138 + vec2(0, 20)
    expect pixel_of(lowest, width, height).1 < tab.bounding_box(css(".desk")).y
  }
}

// At this size the count of droplets shows, and a pixel is a cell.
fn puff_in_dry_air() -> BrowserTab {
  tab = open_window(800, 370)
  tab.type("Wetness", "0")
  press(tab, "Puff")
  tab
}

// This pixel shows the cell (450, 160).
const open_sky = (490.0, 55.0)

fn puff(tab: BrowserTab) {
  stroke(tab, :mouse, [open_sky])
  wait(200ms)
}

test "a press gives one puff, however long it's held and wherever it's dragged" {
  set_time_limit(3m)
  tab = puff_in_dry_air()
  before = droplets(tab)
  point(tab, open_sky)
  tab.pointer_down()
  wait(2s)
  for x in [540.0, 490.0, 590.0] { point(tab, (x, 55.0)) }
  tab.pointer_up()
  wait(200ms)
  expect droplets(tab) == before + 100

  // The crosshair goes from (360, 290) to (448, 162).
  tab.focus(css("canvas"))
  for _ in 0..11 { tab.press("right") }
  for _ in 0..16 { tab.press("up") }
  tab.key_down("space")
  wait(2s)
  for _ in 0..13 { tab.press("right") }
  tab.key_up("space")
  wait(200ms)
  expect droplets(tab) == before + 200
}

test "Space gives no second puff while the pointer is down" {
  set_time_limit(3m)
  tab = puff_in_dry_air()
  before = droplets(tab)
  tab.focus(css("canvas"))
  for _ in 0..16 { tab.press("left") }
  point(tab, open_sky)
  tab.pointer_down()
  tab.press("space")
  tab.pointer_up()
  wait(200ms)
  expect droplets(tab) == before + 100

  tab.press("space")
  wait(200ms)
  expect droplets(tab) == before + 200
}

test "a press in the rock or outside the scene makes no droplets, and the sun stays up" {
  set_time_limit(3m)
  tab = puff_in_dry_air()
  tab.click("Sunrise")
  before = droplets(tab)

  // A tall window shows deep rock above the panel, and a wide one sees past the scene's sides.
  for (place, width, height) in [(vec2(360, 420), 390, 760), (vec2(-40, 200), 800, 370)] {
    tab.resize(width, height)
    stroke(tab, :mouse, [pixel_of(place, width, height)])
    wait(200ms)
  }

  expect droplets(tab) == before and is_chosen(tab, "Sunrise")
  puff(tab)
  expect droplets(tab) == before + 100 and is_chosen(tab, "Night")
}

test "a puff switches Automatic off and ends a thaw, and leaves the sliders alone" {
  set_time_limit(3m)
  tab = puff_in_dry_air()
  expect tab.is_checked("Automatic")
  sliders = tab.texts(css(".sliders small"))
  puff(tab)
  wait(3s)
  expect not tab.is_checked("Automatic") and tab.texts(css(".sliders small")) == sliders

  tab.click("Thaw")
  wait(200ms)
  expect is_chosen(tab, "Thaw")
  puff(tab)
  expect is_chosen(tab, "Night") and not tab.is_checked("Automatic")
}

test "puffs keep a trial's link, and there are none while setting a night or guessing" {
  set_time_limit(5m)
  tab = puff_in_dry_air()
  tab.set_frame_rate(60)
  for button in ["Set a night", "Try it"] { press(tab, button) }
  expect becomes_true(60s, () => tab.is_visible("Link"))
  (morning, link) = (tab.screen(), tab.value("Link"))
  press(tab, "Back")
  before = droplets(tab)
  for _ in 0..3 { puff(tab) }
  press(tab, "Set a night")
  expect tab.screen() == morning and tab.value("Link") == link

  stroke(tab, :mouse, [(340.0, 45.0), (200.0, 165.0)])
  wait(200ms)
  expect winds(tab)[0] == "1. west, level, 8 s"

  press(tab, "Guess")
  wait_for_morning(tab, within: 20s)
  stroke(tab, :mouse, [(340.0, 45.0), (600.0, 165.0)])
  wait(200ms)
  expect tab.value("Your guess") == "90"

  press(tab, "Grow")
  expect is_chosen(tab, "Puff") and droplets(tab) == before + 300
}

test "the tools all fit, with Puff after Steer and the chosen one named" {
  set_time_limit(5m)
  tab = puff_in_dry_air()
  expect tab.has_text(css(".hint"), "Press to puff fog")
  expect tab.attribute(css(".tools button:nth-child(2)"), "aria-label") == "Puff"
  for (width, height) in [(1280, 720), (800, 370), (390, 760)] {
    tab.resize(width, height)
    for button in tool_buttons {
      tab.click(button.label)
      expect tab.texts(css(".tools [aria-pressed=true] span")) == [button.label]
      expect not tab.overflows_horizontally(css(".desk, .tools, .tools button"))
      (desk, boxes) = (tab.bounding_box(css(".desk")), tab.bounding_boxes(css(".tools button")))
      expect boxes.size == 10
      for k, box in boxes {
        expect desk.x < box.x and box.x + box.width < desk.x + desk.width and box.width > 24.0
        expect not boxes[..k].any(other => other.overlaps(box))
      }
    }
  }
}

test "a narrow window shows the name of the chosen tool, and of no other" {
  set_time_limit(3m)
  tab = open_tab("/")
  tab.resize(390, 760)
  for tool in ["Puff", "Mast", "Fence", "Sign", "Hut", "Wire", "Chip", "Remove", "Steer"] {
    tab.click(tool)
    expect tab.texts(css(".tools span")) == [tool]
    expect not tab.overflows_horizontally(css(".tools, .tools button"))
  }
}

test "a hut that would be below the window isn't built, and one that shows is" {
  set_time_limit(5m)
  tab = open_window(1280, 630)
  press(tab, "Hut")
  stroke(tab, :mouse, [(1220.0, 300.0)])
  wait(100ms)
  expect tab.is_checked("Automatic")
  stroke(tab, :mouse, [(1100.0, 300.0)])
  wait(100ms)
  expect not tab.is_checked("Automatic") and added_pieces(tab) == [:hut]
}

test "a wire in the rock isn't built and keeps the link, and one that stands out of it is" {
  set_time_limit(5m)
  tab = open_window(390, 760)
  press(tab, "Set a night")
  try_it(tab)
  sent = link_in(tab)
  for button in ["Back", "Wire"] { press(tab, button) }
  stroke(tab, :finger, [(195.0, 580.0)])
  wait(100ms)
  expect tab.is_checked("Automatic")
  press(tab, "Set a night")
  expect link_in(tab) == sent

  press(tab, "Back")
  stroke(tab, :finger, [(195.0, 580.0), (300.0, 400.0)])
  expect added_pieces(tab) == [:wire]
}
