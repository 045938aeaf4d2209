import random { Rng }
import test_tabs { BrowserTab, css, open_tab, wait }
import ../link
import ./helpers {
  Hand, added_pieces, address_of, guess, is_chosen, link_in, open_window, press, stroke, try_it,
  wait_for_morning,
}

with test_tabs

fn click_twice(tab: BrowserTab, hand: Hand, at: (F64, F64), gap: Duration) {
  stroke(tab, hand, [at])
  wait(gap)
  stroke(tab, hand, [at])
  wait(1s)
}

fn middle_of(tab: BrowserTab, button: Str) -> (F64, F64) {
  box = tab.bounding_box(button)
  (box.x + box.width / 2.0, box.y + box.height / 2.0)
}

test "a double click on Cancel removes no wire, and a click a second later does" {
  set_time_limit(12m)
  (hand, gap) = each((Hand.mouse, 100ms), (Hand.mouse, 250ms), (Hand.finger, 250ms))
  tab = open_window(1280, 720)
  press(tab, "Wire")
  stroke(tab, hand, [(690.0, 396.0), (860.0, 396.0)])
  for button in ["Remove", "Start over"] { press(tab, button) }
  click_twice(tab, hand, (720.0, 396.0), gap)
  expect not tab.is_visible("Cancel") and added_pieces(tab) == [:wire]

  stroke(tab, hand, [(720.0, 396.0)])
  expect added_pieces(tab).is_empty()
}

test "a double click on Clear it leaves Automatic on" {
  set_time_limit(5m)
  (hand, gap) = (each(Hand.all), each(100ms, 250ms))
  tab = open_window(1280, 720)
  for button in ["Sunrise", "Start over"] { press(tab, button) }
  click_twice(tab, hand, middle_of(tab, "Clear it"), gap)
  expect tab.is_checked("Automatic")
}

test "a double click on Back puts up no mast, and keeps the morning and its link" {
  set_time_limit(5m)
  tab = open_window(800, 370)
  for button in ["Mast", "Set a night"] { press(tab, button) }
  try_it(tab)
  (morning, sent) = (tab.screen(), link_in(tab))
  click_twice(tab, each(Hand.all), (41.0, 351.0), 100ms)
  expect tab.is_checked("Automatic")
  press(tab, "Set a night")
  expect tab.screen() == morning and link_in(tab) == sent
}

// All that the page says, but for the count of droplets and the wind, which move by themselves.
fn at_rest(tab: BrowserTab) -> Text {
  if not tab.is_visible("Automatic") { return tab.screen() }
  var shown = tab.screen().replace(`<Wind: "` + tab.value("Wind"), "")
  for moving in tab.texts(css(".tally, .sliders label:first-child small")) {
    shown = shown.replace(moving, "")
  }

  shown
}

// Someone who clicks anywhere on a button, and then presses again and may drag.
data Fumbler { hand: Hand, rng: Rng }

fn Fumbler.between(edit self, low: F64, high: F64) -> F64 { low + (high - low) * @rng.float() }

fn Fumbler.expect_one_effect(edit self, tab: BrowserTab, button: Str) {
  box = tab.bounding_box(button)
  x = @between(box.x + 4.0, box.x + box.width - 4.0)
  y = @between(box.y + 4.0, box.y + box.height - 4.0)
  before = at_rest(tab)
  stroke(tab, @hand, [(x, y)])
  wait(Duration.from_ms(150 + @rng.below(350)))
  once = at_rest(tab)
  expect once != before

  again = (x + @between(-3.0, 3.0), y + @between(-3.0, 3.0))
  stroke(tab, @hand, [again, (again.0, again.1 - 40.0)][..1 + @rng.below(2)])
  wait(600ms)
  expect at_rest(tab) == once
}

test "wherever a button goes away, a second press there does nothing" {
  set_time_limit(12m)
  (width, height, hand) =
    each((1280, 720, Hand.mouse), (800, 370, Hand.mouse), (390, 760, Hand.finger))
  tab = open_window(width, height)
  var person = Fumbler { hand, rng: random.new(width) }
  for _ in 0..2 {
    for button in ["Start over", "Cancel", "Set a night", "Back", "Start over", "Clear it"] {
      person.expect_one_effect(tab, button)
    }
  }

  for button in ["OK", "Dismiss"] {
    tab.visit("/#night={button}")
    wait(1s)
    person.expect_one_effect(tab, button)
  }

  ways_out: List<List<Text>> = [["Build on this summit", "Replace mine"], ["Play the usual nights"]]
  for way_out in ways_out {
    tab.visit(address_of(link.opening()))
    wait_for_morning(tab)
    guess(tab, 45)
    tab.type("Your guess", "-60")
    for button in ["It blew from here", "Build on this summit", "Cancel"] {
      person.expect_one_effect(tab, button)
    }

    for button in way_out { person.expect_one_effect(tab, button) }
  }

  wait_for_morning(tab)
  for tilt in [1, 2] { guess(tab, tilt) }
  person.expect_one_effect(tab, "Next night")
}

test "a second press doesn't reach a button or a slider that the first one uncovered" {
  set_time_limit(5m)
  (height, over, under) = each((260, "Clear it", "Start over"), (170, "Cancel", "Wetness"))
  hand = each(Hand.all)
  tab = open_window(390, height)
  lower = tab.bounding_box(under)
  press(tab, "Start over")
  upper = tab.bounding_box(over)
  expect upper.overlaps(lower)
  spot = (max(upper.x, lower.x) + 5.0, max(upper.y, lower.y) + 5.0)
  wait(1s)
  click_twice(tab, hand, spot, 100ms)
  expect not tab.is_visible("Cancel") and tab.value("Wetness") == "50"

  // Nor does a double click on Start over answer the question that it brings up.
  if under == "Start over" {
    click_twice(tab, hand, spot, 100ms)
    expect tab.is_visible("Clear it")
  }
}

test "a press that's elsewhere, later or by the keyboard works" {
  set_time_limit(5m)
  (how, hand) = (each("elsewhere", "later", "by key"), each(Hand.all))
  tab = open_window(1280, 720)
  press(tab, "Start over")
  stroke(tab, hand, [(720.0, 396.0)])
  wait(if how == "later" { 501ms } else { 50ms })
  expect tab.is_checked("Automatic") and not tab.is_visible("Cancel")
  match how {
    "elsewhere" => stroke(tab, hand, [(if hand == :mouse { 731.0 } else { 745.0 }, 396.0)])
    "later" => stroke(tab, hand, [(720.0, 396.0)])
    else => {
      stroke(tab, hand, [(720.0, 396.0)])
      tab.press_in("Sunrise", "enter")
    }
  }

  wait(100ms)
  expect not tab.is_checked("Automatic")
}

test "a button that stays takes both clicks, and its neighbor takes a quick one" {
  set_time_limit(3m)
  hand = each(Hand.all)
  tab = open_window(1280, 720)
  (puff, mast) = (tab.bounding_box("Puff"), tab.bounding_box("Mast"))
  for x in [puff.x + puff.width - 4.0, mast.x + 4.0] { stroke(tab, hand, [(x, mast.y + 12.0)]) }
  expect is_chosen(tab, "Mast")

  press(tab, "Set a night")
  click_twice(tab, hand, middle_of(tab, "Add a wind"), 100ms)
  expect tab.count(css(".winds [role=tab]")) == 4
}
