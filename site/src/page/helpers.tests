// What the page's tests share: how to open the page, work its controls and read it back.
import shading { Vec2, vec2 }
import test_tabs { BrowserTab, becomes_true, css, open_blank_tab, open_tab, role, wait }
import ../camera
import ../link
import ../pieces { Kind }
import ../puzzle { Puzzle }

// A test's GPU is slow, so it draws nothing until it's told to.
pub fn open_window(
  width: Int,
  height: Int,
  frame_rate: Int = 20,
  has_gpu: Bool = false,
) -> BrowserTab {
  tab = open_blank_tab()
  if has_gpu { tab.add_gpu() }
  tab.resize(width, height)
  tab.set_frame_rate(frame_rate)
  tab.visit("/")
  if has_gpu { tab.set_gpu_drawing(false) }
  wait(200ms)
  tab
}

// Clicks a button, and waits for the frame that carries out its order.
pub fn press(tab: BrowserTab, button: Str) {
  tab.click(button)
  wait(100ms)
}

pub fn is_chosen(tab: BrowserTab, button: Str) -> Bool {
  tab.attribute(button, "aria-pressed") == "true"
}

pub fn news_in(tab: BrowserTab) -> Text { tab.texts(role(:status))[0] }

// The pixel of a window that shows this place in the scene.
pub fn pixel_of(place: Vec2, width: Int, height: Int) -> (F64, F64) {
  window = vec2(F32(width), F32(height))
  seen = camera.view_for(window.x / window.y)
  pixel = (place - seen.top_left) / seen.size * window
  (F64(pixel.x.round()), F64(pixel.y.round()))
}

// The tests' own model of the ring's radius, in cells.
pub fn ring_radius(width: Int, height: Int) -> F32 {
  min(camera.view_for(F32(width) / F32(height)).size.x / 2 - 15, 138)
}

pub type Hand = mouse | finger

// Presses at the path's first pixel, which may be on anything, moves through the rest and lets go.
pub fn stroke(tab: BrowserTab, hand: Hand, path: [(F64, F64)]) {
  top = if tab.is_visible(css("dialog")) { css("dialog") } else { css("html") }
  corner = tab.bounding_box(top)
  for k, at in path {
    (x, y) = (at.0 - corner.x, at.1 - corner.y)
    match hand {
      :mouse => {
        tab.point_at(top, x, y)
        if k == 0 { tab.pointer_down() }
      }
      :finger if k == 0 => tab.finger_down(top, x, y)
      :finger => tab.finger_move(top, x, y)
    }
  }

  if hand == :mouse { tab.pointer_up() } else { tab.finger_up() }
}

// Moves the mouse to a pixel, for a test that has more to do in the middle of a drag.
pub fn point(tab: BrowserTab, at: (F64, F64)) { tab.point_at(css("canvas"), at.0, at.1) }

// Grow's four counts of droplets, which only a wide window shows.
pub fn tally(tab: BrowserTab) -> List<Int> {
  tab.texts(css(".tally"))[0].replace(",", "").words().list().filter_map(word => word.to_int())
}

// How many droplets have come in.
pub fn droplets(tab: BrowserTab) -> Int { tally(tab)[0] }

pub fn wait_for_morning(tab: BrowserTab, within: Duration = 60s) {
  expect becomes_true(within, () => tab.is_visible("Your guess"))
}

// The morning of the first usual night, which has two winds.
pub fn open_morning() -> BrowserTab {
  tab = open_tab("/")
  tab.click("Guess")
  wait_for_morning(tab, within: 20s)
  tab
}

// A tilt is in degrees from overhead, and is negative toward the west.
pub fn guess(tab: BrowserTab, tilt: Int) {
  tab.type("Your guess", "{tilt}")
  press(tab, "It blew from here")
}

pub fn solve(tab: BrowserTab) {
  while not tab.is_visible("Next night") { guess(tab, tab.count(css(".verdicts li")) + 1) }
}

// Plays the usual nights until it's the morning of this one.
pub fn play_until(tab: BrowserTab, night: Int) {
  loop {
    wait_for_morning(tab)
    if tab.is_visible("Night {night}") { return }
    solve(tab)
    press(tab, "Next night")
  }
}

pub fn winds(tab: BrowserTab) -> List<Text> { tab.texts(css(".winds span")) }

pub fn marks(tab: BrowserTab) -> List<Text> { tab.texts(css(".mark")) }

pub fn choose_wind(tab: BrowserTab, number: Int) {
  tab.click(css(".winds [role=tab]:nth-child({number})"))
}

// Each wind is given as its tilt, and its seconds.
pub fn set_winds(tab: BrowserTab, wanted: [(Int, Int)]) {
  while winds(tab).size < wanted.size { tab.click("Add a wind") }
  for k, (tilt, seconds) in wanted {
    choose_wind(tab, k + 1)
    tab.type("Direction", "{tilt}")
    tab.type("Length", "{seconds}")
  }
}

// Begins a trial, and waits for its morning.
pub fn try_it(tab: BrowserTab) {
  press(tab, "Try it")
  expect tab.is_visible(role(:progressbar)) and marks(tab).is_empty()
  expect becomes_true(60s, () => not tab.is_visible(role(:progressbar)))
}

// The link that the page shows, as a path to visit.
pub fn link_in(tab: BrowserTab) -> Text {
  address = tab.value("Link")
  expect address.starts_with("http") and address.size <= 4000
  "/#{address.cut('#').1 else panic("it has no fragment")}"
}

pub fn address_of(puzzle: Puzzle) -> Text { "/#{link.fragment_of(puzzle)}" }

// What's been added to the opening summit. A trial's link is the only place where the page lists
// it.
pub fn added_pieces(tab: BrowserTab) -> List<Kind> {
  press(tab, "Set a night")
  try_it(tab)
  :night(sent) = link.open(link.page, link_in(tab)[2..]) else panic("the link is damaged")
  press(tab, "Back")
  kinds = sent.sketches.map(one => one.kind)
  expect kinds.starts_with([:fence, :sign, :mast, :hut])
  kinds[4..]
}
