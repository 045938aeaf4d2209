import shading { vec2 }
import test_tabs { BrowserTab, becomes_true, css, open_tab, wait }
import ../app { drag, pixel_of, point }
import ./double_click { added_pieces, open_window, stroke }
import ./set_panel { link_in, press, try_it }

with test_tabs

// At this size a pixel is a cell, as `point` and `drag` need.
fn open_with_puff() -> BrowserTab {
  tab = open_tab("/")
  tab.resize(660, 420)
  tab.set_frame_rate(10)
  tab.type("Wetness", "0")
  tab.click("Puff")
  wait(200ms)
  tab
}

fn puff(tab: BrowserTab, x: Int, y: Int) {
  drag(tab, (x, y), (x, y))
  wait(200ms)
}

// Only a wide window shows the count.
fn droplets(tab: BrowserTab) -> Int {
  tab.resize(800, 370)
  line = tab.texts(css(".tally"))[0]
  tab.resize(660, 420)
  line.replace(",", "").cut(' ').0.to_int() else panic("there's no count")
}

fn is_chosen(tab: BrowserTab, button: Str) -> Bool {
  tab.attribute(button, "aria-pressed") == "true"
}

test "a press gives one puff, however long it's held and wherever it's dragged" {
  set_time_limit(3m)
  tab = open_with_puff()
  before = droplets(tab)
  point(tab, 450, 160)
  tab.pointer_down()
  wait(2s)
  for x in [500, 450, 550] { point(tab, x, 160) }
  tab.pointer_up()
  wait(200ms)
  expect droplets(tab) == before + 100

  // The crosshair goes from (360, 290) to (448, 162).
  tab.focus(css("canvas"))
  for _ in 0..11 { tab.press("right") }
  for _ in 0..16 { tab.press("up") }
  tab.key_down("space")
  wait(2s)
  for _ in 0..13 { tab.press("right") }
  tab.key_up("space")
  wait(200ms)
  expect droplets(tab) == before + 200
}

test "Space gives no second puff while the pointer is down" {
  set_time_limit(3m)
  tab = open_with_puff()
  before = droplets(tab)
  tab.focus(css("canvas"))
  for _ in 0..16 { tab.press("left") }
  point(tab, 450, 160)
  tab.pointer_down()
  tab.press("space")
  tab.pointer_up()
  wait(200ms)
  expect droplets(tab) == before + 100

  tab.press("space")
  wait(200ms)
  expect droplets(tab) == before + 200
}

test "a press in the rock or outside the scene makes no droplets, and the sun stays up" {
  set_time_limit(3m)
  tab = open_with_puff()
  tab.click("Sunrise")
  before = droplets(tab)

  // A tall window shows deep rock above the panel, and a wide one sees past the scene's sides.
  for (place, width, height) in [(vec2(360, 420), 390, 760), (vec2(-40, 200), 800, 370)] {
    tab.resize(width, height)
    (x, y) = pixel_of(place, width, height)
    tab.point_at(css("canvas"), x, y)
    tab.pointer_down()
    tab.pointer_up()
    wait(200ms)
  }

  expect droplets(tab) == before and is_chosen(tab, "Sunrise")
  puff(tab, 450, 160)
  expect droplets(tab) == before + 100 and is_chosen(tab, "Night")
}

test "a puff switches Automatic off and ends a thaw, and leaves the sliders alone" {
  set_time_limit(3m)
  tab = open_with_puff()
  expect tab.is_checked("Automatic")
  sliders = tab.texts(css(".sliders small"))
  puff(tab, 450, 160)
  wait(3s)
  expect not tab.is_checked("Automatic") and tab.texts(css(".sliders small")) == sliders

  tab.click("Thaw")
  wait(200ms)
  expect is_chosen(tab, "Thaw")
  puff(tab, 450, 160)
  expect is_chosen(tab, "Night") and not tab.is_checked("Automatic")
}

fn choose(tab: BrowserTab, button: Str) {
  tab.click(button)
  wait(200ms)
}

test "puffs keep a trial's link, and there are none while setting a night or guessing" {
  set_time_limit(5m)
  tab = open_with_puff()
  tab.set_frame_rate(60)
  for button in ["Set a night", "Try it"] { choose(tab, button) }
  expect becomes_true(60s, () => tab.is_visible("Link"))
  (morning, link) = (tab.screen(), tab.value("Link"))
  choose(tab, "Back")
  before = droplets(tab)
  for _ in 0..3 { puff(tab, 450, 160) }
  choose(tab, "Set a night")
  expect tab.screen() == morning and tab.value("Link") == link

  drag(tab, (300, 150), (160, 270))
  wait(200ms)
  expect tab.texts(css(".winds span"))[0] == "1. west, level, 8 s"

  choose(tab, "Guess")
  expect becomes_true(20s, () => tab.is_visible("Your guess"))
  drag(tab, (300, 150), (560, 270))
  wait(200ms)
  expect tab.value("Your guess") == "90"

  choose(tab, "Grow")
  expect is_chosen(tab, "Puff") and droplets(tab) == before + 300
}

test "the tools all fit, with Puff after Steer and the chosen one named" {
  set_time_limit(5m)
  tab = open_with_puff()
  expect tab.has_text(css(".hint"), "Press to puff fog")
  expect tab.attribute(css(".tools button:nth-child(2)"), "aria-label") == "Puff"
  for (width, height) in [(1280, 720), (800, 370), (390, 760)] {
    tab.resize(width, height)
    for button in tool_buttons {
      tab.click(button.label)
      expect tab.texts(css(".tools [aria-pressed=true] span")) == [button.label]
      expect not tab.overflows_horizontally(css(".desk, .tools, .tools button"))
      (desk, boxes) = (tab.bounding_box(css(".desk")), tab.bounding_boxes(css(".tools button")))
      expect boxes.size == 10
      for k, box in boxes {
        expect desk.x < box.x and box.x + box.width < desk.x + desk.width and box.width > 24.0
        expect not boxes[..k].any(other => other.overlaps(box))
      }
    }
  }
}

test "a hut that would be below the window isn't built, and one that shows is" {
  set_time_limit(5m)
  tab = open_window(1280, 630)
  press(tab, "Hut")
  stroke(tab, :mouse, [(1220.0, 300.0)])
  wait(100ms)
  expect tab.is_checked("Automatic")
  stroke(tab, :mouse, [(1100.0, 300.0)])
  wait(100ms)
  expect not tab.is_checked("Automatic") and added_pieces(tab) == [:hut]
}

test "a wire in the rock isn't built and keeps the link, and one that stands out of it is" {
  set_time_limit(5m)
  tab = open_window(390, 760)
  press(tab, "Set a night")
  try_it(tab)
  sent = link_in(tab)
  for button in ["Back", "Wire"] { press(tab, button) }
  stroke(tab, :finger, [(195.0, 580.0)])
  wait(100ms)
  expect tab.is_checked("Automatic")
  press(tab, "Set a night")
  expect link_in(tab) == sent

  press(tab, "Back")
  stroke(tab, :finger, [(195.0, 580.0), (300.0, 400.0)])
  expect added_pieces(tab) == [:wire]
}
