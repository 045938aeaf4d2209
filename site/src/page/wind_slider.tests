import test_tabs
import ./helpers { open_morning }

with test_tabs

test "each slider ends at its limits" {
  set_time_limit(3m)
  tab = open_morning()
  expect tab.attribute("Your guess", "min") == "-90" and tab.attribute("Your guess", "max") == "90"
  tab.click("Grow")
  for (key, wind) in [("home", "west, 30° down"), ("end", "east, 30° down")] {
    tab.press_in("Wind", key)
    expect tab.is_visible(wind)
      and tab.value("Wind") == tab.attribute("Wind", if key == "home" { "min" } else { "max" })
  }
}
