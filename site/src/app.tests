// Tests of the page as a whole. Each panel has its own, and draw/on_screen.tests has the picture's.
import test_tabs { BoundingBox, css, open_tab, wait }
import ./camera
import ./compass
import ./page/helpers { pixel_of }

with test_tabs

test "a browser with no GPU is told so" {
  expect open_tab("/").is_visible("This page needs WebGPU.")
}

// The box that an arrow on the ring lies in. The ring's radius is at most 138 cells.
fn arrow_box(tilt: Int, width: Int, height: Int) -> BoundingBox {
  radius = min(camera.view_for(F32(width) / F32(height)).size.x / 2 - 15, 138)
  middle = camera.pivot + compass.upwind(compass.from_tilt(tilt)) * radius
  (from, to) = (pixel_of(middle - 15, width, height), pixel_of(middle + 15, width, height))
  BoundingBox { x: from.0, y: from.1, width: to.0 - from.0, height: to.1 - from.1 }
}

test "the hint is clear of every arrow, in every mode" {
  set_time_limit(5m)
  tab = open_tab("/")
  for button in ["Steer", "Puff", "Sign", "Wire", "Set a night", "Guess"] {
    tab.click(button)
    wait(50ms)
    for (width, height) in [(800, 370), (1280, 720), (390, 760), (1000, 620), (568, 320)] {
      tab.resize(width, height)
      hint = tab.bounding_box(css(".hint"))
      expect hint.width > 100.0 and not hint.overlaps(tab.bounding_box(css(".desk")))
      for tilt in -120..=120 { expect not hint.overlaps(arrow_box(tilt, width, height)) }
    }
  }
}
