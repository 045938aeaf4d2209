import random
import shading { Vec2, vec2 }
import test_tabs { BrowserTab, becomes_true, css, open_tab, role, wait }
import ../camera
import ../compass
import ./helpers {
  Hand, choose_wind, guess, link_in, marks, news_in, open_window, pixel_of, point, press,
  ring_radius, set_winds, stroke, try_it, wait_for_morning, winds,
}

with test_tabs

const too_little = "too little in the middle"

fn open_setting() -> BrowserTab {
  tab = open_tab("/")
  press(tab, "Set a night")
  tab
}

test "it starts with two winds, and there can't be one or five" {
  tab = open_setting()
  expect winds(tab) == ["1. west, 30° up, 8 s", "2. east, 45° up, 8 s"]
  expect tab.attribute("Remove this wind", "aria-disabled") == "true"
  tab.press_in("Remove this wind", "enter")
  expect winds(tab).size == 2

  for _ in 0..3 { tab.press_in("Add a wind", "enter") }
  expect winds(tab)[2..] == ["3. overhead, 8 s", "4. east, level, 8 s"]
  expect tab.attribute("Add a wind", "aria-disabled") == "true"
  choose_wind(tab, 1)
  tab.click("Remove this wind")
  expect winds(tab) == ["1. east, 45° up, 8 s", "2. overhead, 8 s", "3. east, level, 8 s"]
}

test "the keyboard chooses a wind and sets it, within its limits" {
  tab = open_setting()
  tab.press_in(css(".winds [aria-selected=true]"), "right")
  for (key, wind) in [("home", "2. west, level, 1 s"), ("end", "2. east, level, 10 s")] {
    tab.press_in("Direction", key)
    tab.press_in("Length", key)
    expect winds(tab) == ["1. west, 30° up, 8 s", wind]
  }
}

test "a drag to 40 degrees below the east horizon gives east, level" {
  tab = open_setting()
  tab.resize(1280, 720)

  // The drag begins on the second wind's arrow.
  path = [45, 130].map(toward => pixel_of(camera.pivot + compass.upwind(toward) * 130, 1280, 720))
  stroke(tab, :mouse, path)
  wait(100ms)
  expect winds(tab) == ["1. west, 30° up, 8 s", "2. east, level, 8 s"]
}

fn chosen_wind(tab: BrowserTab) -> List<Text> { tab.texts(css(".winds [aria-selected=true] span")) }

test "choosing a wind by its arrow keeps the morning and the link, and dragging it doesn't" {
  set_time_limit(5m)
  hand = each(Hand.all)
  tab = open_window(1280, 720)
  press(tab, "Set a night")
  try_it(tab)
  sent = link_in(tab)
  east_arrow = (836.0, 139.0)
  stroke(tab, hand, [(400.0, 172.0)])
  wait(100ms)
  expect chosen_wind(tab) == ["1. west, 30° up, 8 s"]

  stroke(tab, hand, [east_arrow, (837.0, 139.0)])
  for _ in 0..2 { stroke(tab, hand, [east_arrow]) }
  wait(100ms)
  expect chosen_wind(tab) == ["2. east, 45° up, 8 s"]
  expect marks(tab) == ["asked about", "asked about"] and link_in(tab) == sent

  stroke(tab, hand, [east_arrow, (908.0, 321.0)])
  wait(100ms)
  expect winds(tab) == ["1. west, 30° up, 8 s", "2. east, level, 8 s"]
  expect marks(tab).is_empty() and not tab.is_visible("Link")
}

test "a wind that isn't asked about is chosen by a press where its arrow was" {
  set_time_limit(3m)
  tab = open_window(1280, 720)
  press(tab, "Set a night")
  set_winds(tab, [(-60, 8), (0, 1), (45, 8)])
  try_it(tab)
  (marked, sent) = (marks(tab), link_in(tab))
  expect marked == ["asked about", too_little, "asked about"]

  stroke(tab, :mouse, [(645.0, 55.0)])
  wait(100ms)
  expect chosen_wind(tab) == ["2. overhead, 1 s"] and marks(tab) == marked and link_in(tab) == sent

  stroke(tab, :mouse, [(700.0, 200.0)])
  wait(100ms)
  expect chosen_wind(tab) == ["2. east, 64° up, 1 s"] and not tab.is_visible("Link")
}

// A pixel of a wind's arrow. `along` goes from 0 at its point to 1 at its tail, and `across` from
// -1 to 1 between its edges.
fn on_arrow(tilt: Int, along: F64, across: F64, width: Int, height: Int) -> (F64, F64) {
  radius = ring_radius(width, height)
  upwind = compass.upwind(compass.from_tilt(tilt))
  (out, aside) = (radius - 9 + F32(along) * 19, F32(along * across) * 7.5)
  pixel_of(camera.pivot + upwind * out + upwind.perpendicular() * aside, width, height)
}

// The tilt of the wind that comes from a pixel's direction.
fn tilt_toward(at: (F64, F64), width: Int, height: Int) -> Text {
  place = camera.place_at(vec2(F32(at.0), F32(at.1)), vec2(F32(width), F32(height)))
  "{compass.tilt(camera.bearing_at(place))}"
}

test "a press anywhere on any arrow only chooses it, until it has been over 10 pixels away" {
  set_time_limit(12m)
  (width, height, hand) =
    each((1280, 720, Hand.mouse), (800, 370, Hand.mouse), (390, 760, Hand.finger))
  tab = open_window(width, height)
  press(tab, "Set a night")
  tilts = [-75, -30, 20, 65]
  set_winds(tab, tilts.map(tilt => (tilt, 8)))
  before = winds(tab)
  slips = [(0.0, 0.0), (1.0, 0.0), (0.0, -10.0), (-6.0, 8.0), (7.0, 7.0), (-3.0, -2.0)]
  var rng = random.new(width)
  for _ in 0..12 {
    k = rng.below(4)
    (x, y) = on_arrow(tilts[k], rng.float(), rng.float() * 2.0 - 1.0, width, height)
    near = List.filled_by(3, _ => slips[rng.below(6)]).map(slip => (x + slip.0, y + slip.1))
    stroke(tab, hand, [(x, y)] + near)
    wait(100ms)
    expect winds(tab) == before and chosen_wind(tab) == [before[k]]

    // Once it's a drag, it stays one.
    stroke(tab, hand, [(x, y), (x + 10.0, y + 1.0)] + near)
    wait(100ms)
    expect tab.value("Direction") == tilt_toward(near[2], width, height)
    tab.type("Direction", "{tilts[k]}")
  }
}

test "a press off the arrows aims at once, and follows the smallest move" {
  set_time_limit(3m)
  tab = open_window(800, 370)
  press(tab, "Set a night")
  stroke(tab, :mouse, [(400.0, 27.0)])
  wait(100ms)
  expect winds(tab) == ["1. overhead, 8 s", "2. east, 45° up, 8 s"]
  stroke(tab, :mouse, [(538.0, 165.0), (538.0, 160.0)])
  wait(100ms)
  expect winds(tab) == ["1. east, 2° up, 8 s", "2. east, 45° up, 8 s"]
}

test "Space on an arrow chooses it, and moves it only on the second step" {
  set_time_limit(3m)
  tab = open_window(800, 370)
  press(tab, "Set a night")

  // The crosshair goes from (400, 185) to (496, 65).
  tab.focus(css("canvas"))
  for _ in 0..12 { tab.press("right") }
  for _ in 0..15 { tab.press("up") }
  tab.key_down("space")
  for wind in ["2. east, 45° up, 8 s", "2. east, 42° up, 8 s"] {
    tab.press("right")
    wait(100ms)
    expect chosen_wind(tab) == [wind]
  }
}

test "the winds outlast Back and Start over, but not a reload" {
  set_time_limit(3m)
  tab = open_setting()
  set_winds(tab, [(-10, 3), (80, 4)])
  for button in ["Back", "Start over", "Clear it", "Set a night"] { press(tab, button) }
  expect winds(tab) == ["1. west, 80° up, 3 s", "2. east, 10° up, 4 s"]
  tab.reload()
  press(tab, "Set a night")
  expect winds(tab) == ["1. west, 30° up, 8 s", "2. east, 45° up, 8 s"]
}

test "winds that are 39 degrees apart are refused by name, and at 40 the trial runs" {
  set_time_limit(3m)
  tab = open_setting()
  set_winds(tab, [(-60, 8), (-21, 8)])
  press(tab, "Try it")
  expect news_in(tab)
    == "Winds 1 (west, 30° up) and 2 (west, 69° up) are less than 40° apart. Move one of them."
  expect not tab.is_visible(role(:progressbar))

  tab.type("Direction", "-20")
  try_it(tab)
  expect marks(tab) == ["asked about", "asked about"]
}

test "a summit that won't fit is refused, but winds that are too close are named first" {
  set_time_limit(5m)
  tab = open_window(1280, 720)
  press(tab, "Hut")
  point(tab, (300.0, 300.0))
  for _ in 0..130 {
    tab.pointer_down()
    tab.pointer_up()
  }

  for button in ["Set a night", "Try it"] { press(tab, button) }
  expect news_in(tab) == "This summit won't fit in a link. Go back and remove some pieces or wire."
  expect not tab.is_visible(role(:progressbar))

  set_winds(tab, [(-60, 8), (-30, 8)])
  press(tab, "Try it")
  expect news_in(tab)
    == "Winds 1 (west, 30° up) and 2 (west, 60° up) are less than 40° apart. Move one of them."
}

test "a short wind is marked, and takes no color" {
  set_time_limit(3m)
  tab = open_setting()
  set_winds(tab, [(-60, 8), (0, 1), (45, 8)])
  try_it(tab)
  expect marks(tab) == ["asked about", too_little, "asked about"]
  expect tab.is_visible(css(":nth-child(1) > .layer-1"))
    and tab.is_visible(css(":nth-child(3) > .layer-2"))
  expect news_in(tab) == "Your friend will be asked for 2 winds."
}

test "a link that's copied plays in another browser and window, with the same answers" {
  set_time_limit(5m)
  tab = open_setting()
  tab.resize(1280, 720)
  try_it(tab)
  expect marks(tab) == ["asked about", "asked about"]
  press(tab, "Copy link")
  expect tab.copied() == tab.value("Link") and news_in(tab).ends_with(" Copied.")
  expect tab.stored_keys(:local).is_empty() and tab.stored_keys(:session).is_empty()
  for word in ["west", "east"] { expect not link_in(tab).contains(word) }

  friend = open_tab(link_in(tab), browser: "phone")
  tab.close()
  friend.resize(390, 760)
  wait_for_morning(friend)
  for tilt in [45, -50] { guess(friend, tilt) }
  expect friend.texts(css(".verdicts b"))
    == ["From the east, 45° above the horizon", "From the west, 30° above the horizon"]
  expect friend.is_visible("A friend's night") and friend.is_visible("180 of 200 points")
}

data LockedCopier {}

LockedCopier is Copier {
  fn put(self, _: Str) -> Copier.put { :refused }
}

test "Copy link says when it didn't work, and says nothing of a later link"
    with Copier = LockedCopier {} {
  set_time_limit(3m)
  tab = open_setting()
  try_it(tab)
  press(tab, "Copy link")
  expect news_in(tab).ends_with("Couldn't copy it. Select the link and copy that.")
  tab.type("Length", "7")
  wait(100ms)
  try_it(tab)
  expect news_in(tab) == "Your friend will be asked for 2 winds."
}

test "with a short wind, or no pieces, there's no link and the page says why" {
  set_time_limit(5m)
  why =
    "No link: fewer than two winds left enough ice. Try longer winds, or build more in the middle."
  tab = open_setting()
  set_winds(tab, [(-60, 8), (45, 1)])
  try_it(tab)
  expect marks(tab) == ["asked about", too_little]
  expect news_in(tab) == why and not tab.is_visible("Link") and not tab.is_visible("Copy link")

  // The crosshair sweeps along the ground, through every piece.
  tab.type("Length", "8")
  for button in ["Back", "Remove"] { press(tab, button) }
  tab.focus(css("canvas"))
  for _ in 0..19 { tab.press("down") }
  for _ in 0..45 { tab.press("left") }
  tab.key_down("space")
  for _ in 0..75 { tab.press("right") }
  tab.key_up("space")
  press(tab, "Set a night")
  try_it(tab)
  expect marks(tab)[0] == too_little and news_in(tab) == why and not tab.is_visible("Link")
}

// The window is 1280 by 720, and the ends of the drag are cells.
fn build(tab: BrowserTab, tool: Str, from: Vec2, to: Vec2) {
  press(tab, tool)
  stroke(tab, :mouse, [pixel_of(from, 1280, 720), pixel_of(to, 1280, 720)])
}

test "a wall of ice outside the middle isn't called faint, or a gust" {
  set_time_limit(5m)
  tab = open_window(1280, 720)
  build(tab, "Sign", vec2(160, 180), vec2(220, 270))
  press(tab, "Set a night")
  set_winds(tab, [(-90, 10), (0, 10), (60, 10)])
  try_it(tab)
  expect marks(tab) == [too_little, "asked about", "asked about"]

  tab.visit(link_in(tab))
  wait_for_morning(tab)
  expect news_in(tab)
    == "2 winds left feathers to read. Drag the arrow to where one came from. The gray ice isn't asked about."
  for tilt in [0, 60] { guess(tab, tilt) }
  expect news_in(tab) == "That's every wind that's asked about."
}

test "longer winds are advised at 1 second each, and not at 10" {
  set_time_limit(5m)
  tab = open_window(1280, 720)
  press(tab, "Set a night")
  set_winds(tab, [(-60, 1), (45, 1)])
  try_it(tab)
  expect news_in(tab).contains("Try longer winds") and not tab.is_visible("Link")

  press(tab, "Back")
  build(tab, "Fence", vec2(200, 140), vec2(520, 140))
  press(tab, "Set a night")
  set_winds(tab, [(-30, 10), (30, 10)])
  try_it(tab)
  expect not tab.screen().contains("longer") and not tab.is_visible("Link")
  expect marks(tab) == ["asked about", too_little]
}

test "when every wind is as long as can be, the advice is to build in the middle" {
  set_time_limit(3m)
  tab = open_window(1280, 720)
  press(tab, "Fence")
  stroke(tab, :mouse, [(330.0, 69.0), (950.0, 69.0)])
  press(tab, "Set a night")
  set_winds(tab, [(-30, 10), (30, 10)])
  try_it(tab)
  expect news_in(tab)
    == "No link: fewer than two winds left enough ice in the middle. Build more there."
}

const four_winds: List<(Int, Int)> = [(-90, 10), (-30, 10), (30, 10), (90, 10)]

test "changing a length withdraws the link, and the one that was sent still plays" {
  set_time_limit(5m)
  tab = open_setting()
  set_winds(tab, four_winds)
  try_it(tab)
  expect marks(tab) == List.filled(4, "asked about")
  sent = link_in(tab)
  for button in ["Back", "Set a night"] { press(tab, button) }
  expect link_in(tab) == sent

  tab.type("Length", "1")
  wait(100ms)
  expect marks(tab).is_empty() and not tab.is_visible("Link") and tab.is_visible("Try it")
  tab.visit(sent)
  wait_for_morning(tab)
  expect news_in(tab).starts_with("4 winds left feathers")
}

// The panel is below the ice that's asked about, and has all of its controls inside it.
fn expect_panel_to_fit(tab: BrowserTab) {
  for (width, height) in [(1280, 720), (800, 370), (390, 760)] {
    tab.resize(width, height)
    desk = tab.bounding_box(css(".desk"))
    expect pixel_of(vec2(360, 350), width, height).1 <= desk.y
    expect not tab.overflows_horizontally(css(".desk, .desk button, .desk label"))
    expect marks(tab).is_empty() or tab.bounding_boxes(css(".mark")).all(line => line.height < 16.0)
    boxes = tab.bounding_boxes(css(".desk button, .desk input, .desk [role=status]"))
    for k, box in boxes {
      expect desk.x < box.x and box.x + box.width < desk.x + desk.width and box.width > 20.0
      expect not boxes[..k].any(other => other.overlaps(box))
    }
  }
}

test "with four winds, every panel fits and is clear of the ice that's asked about"
    with Copier = LockedCopier {} {
  set_time_limit(12m)
  tab = open_tab("/")
  expect_panel_to_fit(tab)
  press(tab, "Set a night")
  set_winds(tab, [(-79, 10), (-41, 10), (41, 10), (79, 10)])
  press(tab, "Try it")
  expect_panel_to_fit(tab)

  set_winds(tab, [(-79, 1), (-30, 1), (30, 1), (79, 1)])
  try_it(tab)
  expect marks(tab) == List<Text>.filled(4, too_little)
  expect_panel_to_fit(tab)

  set_winds(tab, four_winds)
  press(tab, "Try it")
  expect_panel_to_fit(tab)
  expect becomes_true(60s, () => tab.is_visible("Copy link"))
  press(tab, "Copy link")
  expect_panel_to_fit(tab)

  tab.visit(link_in(tab))
  wait_for_morning(tab)
  for tilt in 1..=4 {
    guess(tab, tilt)
    expect_panel_to_fit(tab)
  }

  expect tab.is_visible("Build on this summit")
}

test "the keyboard keeps its place from Grow to the link" {
  set_time_limit(3m)
  tab = open_tab("/")
  tab.press_in("Set a night", "enter")
  wait(100ms)
  tab.press("tab")
  expect tab.is_focused(css(".winds [aria-selected=true]"))
  tab.press_in("Try it", "enter")
  expect becomes_true(60s, () => tab.is_visible("Link"))
  expect tab.is_focused("Copy link")
}

test "no run of clicks and keys breaks the page" {
  set_time_limit(5m)
  tab = open_setting()
  tab.run_random_steps(60)
}
