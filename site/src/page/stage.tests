import test_tabs { BrowserTab, css, open_tab, wait }
import ./helpers { open_morning, open_window, press, stroke, tally, winds }

with test_tabs

test "the keyboard's crosshair stops at the same limits" {
  set_time_limit(3m)
  tab = open_morning()

  // The crosshair begins straight below the ring's center.
  tab.press_in(css("canvas"), "space")
  wait(100ms)
  expect tab.is_visible("east, level")
  tab.click("Grow")
  tab.press_in(css("canvas"), "left")
  tab.press("space")
  wait(100ms)
  expect tab.is_visible("west, 30° down")
}

test "an arrow key moves the crosshair by 8 pixels, or with Shift by one" {
  set_time_limit(3m)
  tab = open_window(1280, 720)
  press(tab, "Set a night")
  tab.focus(css("canvas"))
  for (key, times, wind) in [
    ("up", 12, "overhead"), ("shift+right", 1, "east, 89° up"), ("right", 1, "east, 81° up"),
  ] {
    for _ in 0..times { tab.press(key) }
    tab.press("space")
    wait(100ms)
    expect winds(tab)[0] == "1. {wind}, 8 s"
  }
}

// The count of droplets soon after a tool is used, which shows any change to what's in their way.
// Starting over gives each tab the same fog.
fn tally_after(tool: Str, use: fn(BrowserTab)) -> List<Int> {
  tab = open_tab("/")
  tab.set_frame_rate(10)
  tab.click("Start over")
  tab.click("Clear it")
  tab.click(tool)
  wait(100ms)
  use(tab)

  // The air takes a few seconds to bend around something new.
  wait(4s)
  counts = tally(tab)
  tab.close()
  counts
}

test "each tool does the same by the keyboard as by the mouse" {
  set_time_limit(12m)
  tool = each("Steer", "Puff", "Mast", "Fence", "Sign", "Hut", "Wire", "Chip", "Remove")

  // Both drag from the mast's icy top, up and into the wind. The window's middle is (640, 400).
  path = [(640.0, 216.0)] + List.filled_by(9, k => (F64(640 - k * 8), 208.0))
  by_mouse = tally_after(tool, tab => stroke(tab, :mouse, path))

  by_keys = tally_after(tool, tab => {
    tab.focus(css("canvas"))
    for _ in 0..23 { tab.press("up") }
    tab.key_down("space")
    tab.press("up")
    for _ in 0..8 { tab.press("left") }
    tab.key_up("space")
  })

  expect by_keys == by_mouse and by_keys != tally_after(tool, _ => {})
}

test "Escape, or leaving the picture, cancels a drag by the keyboard" {
  set_time_limit(5m)
  key = each("escape", "tab")
  canceled = tally_after("Mast", tab => {
    tab.focus(css("canvas"))
    for _ in 0..30 { tab.press("left") }
    tab.key_down("space")
    tab.press(key)
    tab.focus(css("canvas"))
    tab.key_up("space")
  })

  expect canceled == tally_after("Mast", _ => {})
}
