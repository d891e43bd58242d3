import random
import test_tabs { css, wait }
import ./helpers { degrees, open_lab }

with test_tabs

test "the replay fills in every turn, and ends on the second snapshot" {
  tab = open_lab(23, 3, 10, 15)
  tab.set_frame_rate(20)
  expect tab.is_visible("35 times slower") and tab.count(css(".hop")) == 0
  wait(4s)

  // The disc makes 2.3 turns for camera A, and 23/15 for camera B.
  expect degrees(tab, ".replay .camera-a .pattern") == 828.0
  expect degrees(tab, ".replay .camera-a .tag") == 828.0
  expect degrees(tab, ".replay .camera-b .pattern") == 552.0
  expect degrees(tab, ".replay .camera-a .hop .head") == -12.0
  expect degrees(tab, ".replay .camera-b .hop .head") == -48.0
  expect tab.texts(css(".replay .camera-a figcaption > *"))
    == ["Real speed 23", "Makes 2 and 3/10 turns", "Seems to go backward", "69 − 7 × 10 = −1"]
  expect tab.texts(css(".replay .camera-b figcaption > *"))
    == ["Real speed 23", "Makes 1 and 8/15 turns", "Seems to go backward", "69 − 5 × 15 = −6"]
}

test "the spiral ends where the marking does" {
  tab = open_lab(9, 1, 4, 8)
  tab.type("Moment in the replay", "1000000")
  trail = tab.attribute(css(".camera-a .trail"), "d") else ""

  // Two turns and a quarter is three o'clock, and 2¼ windings out from 111.
  expect trail.starts_with("M0 -111") and trail.contains(" L131.3 ")
}

test "the replay is as slow as it says, and both cameras watch the same disc" {
  tab = open_lab(20, 1, 5, 6)
  expect tab.is_visible("30 times slower")
  wait(100ms)
  before = degrees(tab, ".replay .camera-a .pattern")
  wait(1500ms)
  after = degrees(tab, ".replay .camera-a .pattern")

  // That's one turn, give or take a frame of the screen.
  expect (after - before - 360.0).abs() < 5.0
  expect (after - degrees(tab, ".replay .camera-b .pattern")).abs() < 0.02
}

test "the hop's arrow points the way that the disc seems to go" {
  tab = open_lab(5, 1, 4, 6)
  tab.type("Moment in the replay", "1000000")

  // The head is drawn from its tip, so one that points clockwise trails off to the left.
  expect tab.attribute(css(".camera-a .head"), "d") == "M0 -92 m3 0 l-13 -8 v16 Z"
  expect tab.attribute(css(".camera-b .head"), "d") == "M0 -92 m-3 0 l13 -8 v16 Z"
}

test "a still picture has no hop, and a tie has one each way" {
  tab = open_lab(6, 1, 6, 4)
  tab.type("Moment in the replay", "1000000")
  expect tab.count(css(".camera-a .hop")) == 0 and tab.count(css(".camera-b .hop")) == 2
}

test "scrubbing stops the replay, which goes on from there, and then starts over" {
  tab = open_lab(4, 1, 4, 16)
  tab.set_frame_rate(20)
  tab.type("Moment in the replay", "500000")
  wait(1s)
  expect degrees(tab, ".replay .camera-a .pattern") == 180.0
  expect degrees(tab, ".replay .camera-b .pattern") == 90.0
  tab.click("Play replay")
  wait(1700ms)
  expect degrees(tab, ".replay .camera-a .pattern") == 360.0
  tab.click("Play replay")
  tab.click("Stop replay")
  wait(1s)
  expect degrees(tab, ".replay .camera-a .pattern") < 10.0
}

test "a change of speed starts the replay over, unless the page is paused" {
  tab = open_lab(4, 1, 4, 16)
  tab.type("Moment in the replay", "500000")
  tab.type("Turns a second", "5")
  expect tab.is_visible("Stop replay") and degrees(tab, ".replay .camera-a .pattern") < 10.0
  tab.click("Pause")
  expect tab.is_visible("Play replay")
  wait(250ms)
  tab.type("Turns a second", "6")
  expect tab.is_visible("Play replay") and degrees(tab, ".replay .camera-a .pattern") == 540.0
}

test "Resume carries on a replay that Pause stopped, from where it was" {
  // The disc makes one turn in three seconds.
  tab = open_lab(4, 1, 4, 16)
  wait(1s)
  tab.click("Pause")
  held = degrees(tab, ".replay .camera-a .pattern")
  wait(1s)
  expect (held - 120.0).abs() < 5.0 and degrees(tab, ".replay .camera-a .pattern") == held
  tab.click("Resume")
  wait(1s)
  expect (degrees(tab, ".replay .camera-a .pattern") - held - 120.0).abs() < 5.0
}

test "Resume leaves a replay that had ended, or that she had stopped or dragged" {
  tab = open_lab(4, 1, 4, 16)
  tab.set_frame_rate(10)
  wait(1s)
  steps = each<List<Str>>(
    ["wait", "Pause"],
    ["Stop replay", "Pause"],
    ["drag", "Pause"],
    ["Pause", "drag"],
    ["Pause", "Play replay", "Stop replay"],
    ["Pause", "change speed"],
  )

  for step in steps {
    match step {
      "wait" => wait(3s)
      "drag" => tab.type("Moment in the replay", "500000")
      "change speed" => tab.type("Turns a second", "5")
      else => tab.click(step)
    }
  }

  moment = tab.value("Moment in the replay")
  tab.click("Resume")
  expect tab.is_visible("Play replay")
  wait(1s)
  expect tab.value("Moment in the replay") == moment
}

test "the discs follow a drag at once, there and back" {
  // The disc makes one turn in all.
  tab = open_lab(4, 1, 4, 16)
  for tenths in [1, 2, 5, 10, 9, 4, 3, 0] {
    tab.type("Moment in the replay", "{100_000 * tenths}")
    expect degrees(tab, ".replay .camera-a .pattern").round() == 36.0 * F64(tenths)
    wait(20ms)
  }
}

test "however she drags, the discs seldom turn round, and end at the moment that she stops at" {
  var rng = random.new(each(1..=4))
  tab = open_lab(4, 1, 4, 16)
  if rng.below(2) == 0 { tab.click("Pause") }
  var tenths = 0, angle = 0.0, is_rewinding = false, turns = 0
  for _ in 0..50 {
    if rng.below(3) > 0 { tenths = rng.below(11) }
    tab.type("Moment in the replay", "{100_000 * tenths}")
    wait(20ms)
    now = degrees(tab, ".replay .camera-a .pattern")
    if now != angle and (now < angle) != is_rewinding {
      (is_rewinding, turns) = (not is_rewinding, turns + 1)
    }

    angle = now
  }

  expect 0 < turns <= 5
  wait(250ms)
  expect degrees(tab, ".replay .camera-a .pattern").round() == 36.0 * F64(tenths)
}

test "discs that are waiting to turn round go on at once if the replay plays or starts over" {
  tab = open_lab(4, 1, 4, 16)
  for tenths in [5, 2, 6] { tab.type("Moment in the replay", "{100_000 * tenths}") }
  expect degrees(tab, ".replay .camera-a .pattern") == 72.0
  if each(true, false) {
    tab.click("Play replay")
    expect degrees(tab, ".replay .camera-a .pattern") == 216.0
  } else {
    tab.type("Turns a second", "5")
    expect degrees(tab, ".replay .camera-a .pattern") == 0.0
  }
}
