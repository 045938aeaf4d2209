// These tests have a GPU draw the page, and read its pixels back.
import test_tabs { BrowserTab, TestColor, css, role, wait }
import ../compass
import ../ground
import ../page/helpers {
  guess, is_chosen, link_in, open_window, play_until, point, press, set_winds, solve, stroke,
  try_it, wait_for_morning,
}

with test_tabs

// At this size a pixel is a cell, and the window's corner is at (30, 80) in the scene.
fn open_picture() -> BrowserTab { open_window(660, 420, frame_rate: 10, has_gpu: true) }

fn at(x: Int, y: Int) -> (F64, F64) { (F64(x - 30), F64(y - 80)) }

// Only the last few frames are drawn, since a test's GPU is slow.
fn pass_time(tab: BrowserTab, time: Duration) {
  tab.set_gpu_drawing(false)
  wait(time)
  tab.set_gpu_drawing(true)
  wait(200ms)
}

// x and y are a place in the scene.
fn color(tab: BrowserTab, x: Int, y: Int) -> TestColor {
  pixel = at(x, y)
  tab.color_at(css("canvas"), pixel.0, pixel.1)
}

fn is_icy(seen: TestColor) -> Bool { seen.g > 150 and seen.b > 150 }

fn is_amber(seen: TestColor) -> Bool { seen.r > 235 and seen.g > 190 and seen.b < 150 }

fn is_yellow(seen: TestColor) -> Bool { Int(seen.r) > Int(seen.b) + 80 }

fn is_cyan(seen: TestColor) -> Bool { Int(seen.g) > Int(seen.r) + 40 and seen.g > 130 }

fn is_pink(seen: TestColor) -> Bool { Int(seen.r) > Int(seen.g) + 65 and seen.b > seen.g }

fn spread_of(seen: TestColor) -> Int {
  max(seen.r, max(seen.g, seen.b)) - min(seen.r, min(seen.g, seen.b))
}

fn is_gray(seen: TestColor) -> Bool { spread_of(seen) < 12 and 90 < seen.g < 170 }

fn is_white(seen: TestColor) -> Bool { spread_of(seen) < 40 and seen.g > 185 }

test "the sky, the mountain and the weather station are drawn" {
  set_time_limit(12m)
  tab = open_picture()
  pass_time(tab, 0s)
  (sky, moon, rock) = (color(tab, 300, 110), color(tab, 168, 172), color(tab, 360, 470))
  expect sky.r < sky.b < 170 and moon.r > 220 and rock.b < color(tab, 680, 410).b - 20

  (beacon, sign, window) = (color(tab, 360, 176), color(tab, 280, 322), color(tab, 479, 382))
  expect beacon.r > 240 and beacon.r > beacon.b + 20
  expect sign.r > sign.b + 80
  expect window.r > 240 and window.g > 200 and window.b < 200
}

test "the picture comes back after the GPU is lost" {
  set_time_limit(12m)
  tab = open_picture()
  tab.lose_gpu(missing_for: 1s)
  pass_time(tab, 3s)
  expect color(tab, 168, 172).r > 220
}

// How many of 16 points on a short upright line are as white as ice.
fn icy_points(tab: BrowserTab, x: Int, top: Int) -> Int {
  List.filled_by(16, k => color(tab, x, top + k * 2)).count(is_icy)
}

test "white feathers grow on the windward side of the mast, and not in its lee" {
  set_time_limit(12m)
  tab = open_picture()
  tab.type("Wind", "-90")
  pass_time(tab, 0s)
  expect icy_points(tab, 354, 180) >= 6 and icy_points(tab, 332, 180) == 0
  pass_time(tab, 10s)
  expect icy_points(tab, 332, 180) >= 6
  expect icy_points(tab, 370, 180) == 0
}

// The red in 20 points of the sky to the west of the mast, added up.
fn haze(tab: BrowserTab) -> Int {
  List.filled_by(20, k => Int(color(tab, 80 + k * 5, 250 + k * 2).r)).sum()
}

test "fog pales the sky, and clears when the air is dry" {
  set_time_limit(12m)
  tab = open_picture()
  pass_time(tab, 0s)
  foggy = haze(tab)
  tab.type("Wetness", "0")
  pass_time(tab, 4s)
  expect haze(tab) < foggy - 150
  expect color(tab, 300, 110).b < 110
}

// The blue in 9 points of a short upright line, added up.
fn paleness(tab: BrowserTab, x: Int) -> Int {
  List.filled_by(9, k => Int(color(tab, x, 192 + k * 2).b)).sum()
}

test "in dry air a puff shows where it's let out, with no tail upwind, and is seen to travel" {
  set_time_limit(12m)
  tab = open_picture()
  for (slider, setting) in [("Wind", "0"), ("Wind", "-90"), ("Wetness", "0"), ("Droplets", "100")] {
    tab.type(slider, setting)
  }

  tab.click("Puff")
  pass_time(tab, 6s)
  columns = [385, 440, 570]
  clear = columns.map(x => paleness(tab, x))

  // A frame is 6 ticks, in which the puff goes 18 cells.
  stroke(tab, :mouse, [at(430, 200)])
  wait(100ms)
  fresh = columns.map(x => paleness(tab, x))
  expect (fresh[0] - clear[0]).abs() < 9 * 5 and fresh[1] > clear[1] + 9 * 50

  pass_time(tab, 700ms)
  later = columns.map(x => paleness(tab, x))
  expect (later[1] - clear[1]).abs() < 9 * 10 and later[2] > clear[2] + 9 * 30
}

test "a drag swings the wind, and its arrow and the new feathers follow" {
  set_time_limit(12m)
  tab = open_picture()
  stroke(tab, :mouse, [at(300, 150), at(560, 270)])
  pass_time(tab, 10s)
  expect tab.is_visible("east, level")
  expect is_amber(color(tab, 498, 270)) and not is_amber(color(tab, 222, 270))
  expect icy_points(tab, 370, 180) >= 6
}

// A board from (540, 200) to (600, 240) has a dark border, and red between two white stripes.
fn expect_trail_sign(tab: BrowserTab) {
  for (x, y) in [(570, 202), (570, 237), (542, 220), (607, 211)] { expect color(tab, x, y).r < 70 }
  expect is_icy(color(tab, 570, 214)) and is_icy(color(tab, 570, 226))
  expect color(tab, 570, 220).r > color(tab, 570, 220).g + 40 and color(tab, 570, 220).g < 90
}

test "a sign shows while it's dragged out, stays, and can be removed" {
  set_time_limit(12m)
  tab = open_picture()
  tab.click("Sign")
  expect tab.has_text(css(".hint"), "Drag out a sign.")
  point(tab, at(540, 200))
  tab.pointer_down()
  point(tab, at(600, 240))
  pass_time(tab, 0s)
  expect is_yellow(color(tab, 580, 230))
  expect_trail_sign(tab)
  tab.pointer_up()
  pass_time(tab, 0s)
  expect is_yellow(color(tab, 580, 230))
  expect_trail_sign(tab)

  tab.click("Remove")
  stroke(tab, :mouse, [at(580, 230)])
  pass_time(tab, 0s)
  expect not is_yellow(color(tab, 580, 230))
}

test "a sign can be put up with the keyboard alone" {
  set_time_limit(12m)
  tab = open_picture()
  tab.press_in("Sign", "enter")

  // The keys begin at the middle of the window, which is (360, 290), and move by 8 pixels.
  tab.focus(css("canvas"))
  for _ in 0..10 { tab.press("right") }
  tab.press("space")
  pass_time(tab, 0s)
  expect is_yellow(color(tab, 470, 290)) and not is_yellow(color(tab, 430, 290))
}

test "chipped ice leaves its wire, and is seen to fall" {
  set_time_limit(12m)
  tab = open_picture()
  tab.type("Wind", "-90")
  tab.type("Wetness", "100")
  tab.click("Wire")
  stroke(tab, :mouse, [at(260, 140), at(260, 152)])
  wait(6s)
  tab.type("Wetness", "0")
  pass_time(tab, 2s)
  expect icy_points(tab, 248, 130) >= 4 and icy_points(tab, 248, 170) == 0

  tab.click("Chip")
  stroke(tab, :mouse, [at(259, 146)])
  pass_time(tab, 600ms)
  expect icy_points(tab, 248, 130) == 0 and icy_points(tab, 248, 170) >= 1
}

test "the sun rises on the ice, and a thaw takes the ice away" {
  set_time_limit(12m)
  tab = open_picture()
  tab.click("Sunrise")
  pass_time(tab, 4s)
  (sun, dawn) = (color(tab, 590, 338), color(tab, 650, 330))
  expect sun.g > 240 and dawn.r > dawn.b
  expect icy_points(tab, 354, 180) >= 6

  tab.click("Thaw")
  pass_time(tab, 5s)
  expect icy_points(tab, 350, 180) == 0
  expect is_chosen(tab, "Night")
}

// A lattice of points over the cross that the first secret night grows on, each with its column.
fn around_cross(tab: BrowserTab) -> List<(Int, TestColor)> {
  var seen = List<(Int, TestColor)>()
  for x in 297..430 by 14 {
    for y in 170..340 by 14 { seen.push((x, color(tab, x, y))) }
  }

  seen
}

fn columns_with(points: [(Int, TestColor)], passes: fn(TestColor) -> Bool) -> List<Int> {
  points.filter(seen => passes(seen.1)).map(seen => seen.0)
}

// Drags the arrow to a place and guesses, and returns the tilt of the page's answer.
fn guess_at(tab: BrowserTab, place: (Int, Int)) -> Int {
  tab.set_gpu_drawing(false)
  stroke(tab, :mouse, [at(300, 150), at(place.0, place.1)])
  wait(100ms)
  tab.click("It blew from here")
  pass_time(tab, 0s)
  answer = tab.texts(css(".verdicts b")).last()
  for wind in 0..360 {
    if answer == compass.describe_source(wind) { return compass.tilt(wind) }
  }

  panic("the answer isn't a wind")
}

test "a round hides its ice until morning, and each guess uncovers one wind and its layer" {
  set_time_limit(12m)
  tab = open_picture()
  tab.click("Guess")
  pass_time(tab, 6s)
  expect tab.has_text(role(:status), "Cloud has hidden the summit")
  expect color(tab, 360, 256).r < color(tab, 360, 256).b

  pass_time(tab, 20s)
  expect tab.has_text(role(:status), "2 winds")
  expect color(tab, 360, 256).r > color(tab, 360, 256).b and is_amber(color(tab, 360, 132))
  morning = around_cross(tab)
  expect columns_with(morning, is_icy).size > 15 and columns_with(morning, is_cyan).is_empty()

  // This is 45 degrees up in the west.
  first = guess_at(tab, (260, 170))
  arrow = compass.upwind(compass.from_tilt(first)) * 139
  expect is_cyan(color(tab, 360 + arrow.x.to_int_clamped(), 270 + arrow.y.to_int_clamped()))
  expect tab.texts(css(".verdicts small"))[0].starts_with("{(first + 45).abs()}° out")
  expect tab.has_text(role(:status), "1 wind is left")

  // The layer of the more westerly wind lies farther west.
  second = guess_at(tab, (260, 200))
  solved = around_cross(tab)
  (cyan, pink) = (columns_with(solved, is_cyan), columns_with(solved, is_pink))
  expect cyan.size > 5 and pink.size > 5
  expect (cyan.sum() / cyan.size < pink.sum() / pink.size) == (first < second)

  tab.click("Watch it grow")
  pass_time(tab, 0s)
  expect columns_with(around_cross(tab), seen => is_cyan(seen) or is_pink(seen)).size < 5
  press(tab, "Next night")
  expect tab.is_visible("Night 2") and tab.has_text(css(".desk"), " of 200 points")
}

// A line of points through the ice that's on the ground.
fn along_ground(tab: BrowserTab) -> List<TestColor> {
  List.filled_by(
    150,
    k => color(tab, 135 + k * 3, ground.level(F32(135 + k * 3)).to_int_clamped() - 4),
  )
}

test "a gust's ice is drawn gray, and stays so when no white ice is left" {
  set_time_limit(12m)
  tab = open_picture()
  tab.click("Guess")
  play_until(tab, 3)
  pass_time(tab, 4s)
  morning = along_ground(tab)
  expect morning.count(is_gray) > 10 and morning.count(is_white) > 10

  tab.set_gpu_drawing(false)
  solve(tab)
  pass_time(tab, 0s)
  solved = along_ground(tab)
  expect solved.count(is_gray) > 10 and solved.count(is_white) == 0
}

// How many of 16 points on an upright line beside the mast's top pass a test.
fn beside_mast(tab: BrowserTab, x: Int, passes: fn(TestColor) -> Bool) -> Int {
  List.filled_by(16, k => color(tab, x, 186 + k * 2)).count(passes)
}

test "a trial's ice is drawn blue and pink, a friend's is white, and a withdrawn trial's is gone" {
  set_time_limit(12m)
  (west, east) = (352, 367)
  tab = open_picture()
  press(tab, "Set a night")
  pass_time(tab, 0s)
  expect beside_mast(tab, west, is_white) == 0

  tab.set_gpu_drawing(false)
  try_it(tab)
  pass_time(tab, 4s)
  expect beside_mast(tab, west, is_cyan) >= 6 and beside_mast(tab, east, is_pink) >= 6
  sent = link_in(tab)
  tab.type("Length", "7")
  pass_time(tab, 0s)
  expect beside_mast(tab, west, is_cyan) == 0 and beside_mast(tab, east, is_pink) == 0

  tab.set_gpu_drawing(false)
  tab.visit(sent)
  wait_for_morning(tab)
  pass_time(tab, 4s)
  expect beside_mast(tab, west, is_white) >= 4 and beside_mast(tab, east, is_white) >= 4
  guess(tab, 45)
  pass_time(tab, 0s)
  expect beside_mast(tab, west, is_cyan) == 0 and beside_mast(tab, east, is_cyan) >= 6
}

// How many of the middle's four sides have a white line, with the sky just outside it.
fn outlined_sides(tab: BrowserTab) -> Int {
  [(240, 140, -4, 0), (479, 140, 4, 0), (270, 120, 0, -4), (430, 349, 0, 4)].count(
    ((x, y, east, down)) => is_white(color(tab, x, y))
      and not is_white(color(tab, x + east, y + down))
  )
}

test "the middle is outlined in a trial that has a wind that isn't asked about, and not for a friend" {
  set_time_limit(12m)
  tab = open_picture()
  press(tab, "Set a night")
  set_winds(tab, [(-60, 8), (0, 1), (45, 8)])
  try_it(tab)
  pass_time(tab, 4s)
  expect outlined_sides(tab) == 4

  tab.set_gpu_drawing(false)
  tab.visit(link_in(tab))
  wait_for_morning(tab)
  pass_time(tab, 4s)
  expect outlined_sides(tab) == 0
}
