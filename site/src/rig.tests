import test_tabs { css, wait }
import ./helpers { degrees, open_lab }

with test_tabs

test "a slow disc can be followed by eye, at its real speed" {
  tab = open_lab(2, 1, 6, 7)
  expect tab.texts(css(".truth > *")) == ["1 marking, turning forward", "2 turns a second"]
  wait(100ms)
  before = degrees(tab, ".rig .pattern")
  wait(250ms)

  // Half a turn, give or take one frame of the screen.
  expect (degrees(tab, ".rig .pattern") - before - 180.0).abs() <= 12.5
}

test "a fast disc is only a blur" {
  tab = open_lab(6, 1, 6, 7)
  expect tab.count(css(".rig .marking")) == 1
  tab.type("Turns a second", "7")
  expect tab.count(css(".rig .marking")) == 0
}
