import test_tabs { BrowserTab, css, open_blank_tab, wait }
import ./helpers { degrees, meters, open_lab }

with test_tabs

// The angles that a camera's screen shows over one second, one for each change.
fn watch(tab: BrowserTab, camera: Str) -> List<F64> {
  var angles = [degrees(tab, ".{camera} .screen .pattern")].map(angle => angle)
  for _ in 0..100 {
    wait(10ms)
    angle = degrees(tab, ".{camera} .screen .pattern")
    if angles.last() != angle { angles.push(angle) }
  }

  angles
}

test "the meters read each camera's apparent motion" {
  tab = open_lab(23, 3, 10, 17)
  expect tab.texts(css(".monitor .rate")) == ["10 snapshots a second", "17 snapshots a second"]
  expect tab.texts(css(".meter p > span")) == ["Seems to go backward", "Seems to go forward"]
  expect meters(tab) == ["−1 marking a second", "+1 marking a second"]
  expect tab.name_of(css(".camera-a .screen")) == "Seems to go backward"
  expect tab.name_of(css(".camera-b .screen")) == "Seems to go forward"

  tab.type("Turns a second", "5")
  tab.type("Camera B's snapshots a second", "15")
  expect tab.texts(css(".meter p > span")) == ["Seems to go both ways", "Seems to stand still"]
  expect meters(tab) == ["half a gap each snapshot", "0 markings a second"]
}

test "each screen steps at its own rate, the way that its meter says" {
  tab = open_lab(23, 3, 10, 8)
  wait(20ms)

  // 69 markings pass in a second. That's 6.9 gaps of 120° between A's snapshots, and 8⅝ for B.
  expect watch(tab, "camera-a") == [0.0, 108.0, 96.0, 84.0, 72.0, 60.0, 48.0, 36.0, 24.0, 12.0, 0.0]
  expect watch(tab, "camera-b") == [0.0, 75.0, 30.0, 105.0, 60.0, 15.0, 90.0, 45.0, 0.0]
}

// Every other snapshot would be filming at 10 a second, at which this disc seems to go backward.
test "a screen that stutters falls behind, and skips no snapshot" {
  tab = open_lab(8, 1, 20, 20)
  frame_rate = each(10, 5)
  tab.set_frame_rate(frame_rate)
  for angle in [144.0, 288.0, 72.0, 216.0, 0.0] {
    wait(1s / frame_rate)  // Shorter waits would draw frames in between.
    expect degrees(tab, ".camera-a .screen .pattern") == angle
  }
}

test "a disc that seems to stand still is the very same drawing throughout" {
  expect watch(open_lab(4, 3, 12, 8), "camera-a") == [0.0]
}

test "the markings are evenly spaced, and the filmstrip has snapshots in a row" {
  tab = open_lab(5, 4, 9, 8)
  expect tab.count(css(".camera-a .screen .marking")) == 4
  expect [1, 2, 3, 4].map(n => degrees(tab, ".camera-a .screen .pattern > :nth-child({n})"))
    == [0.0, 90.0, 180.0, 270.0]
  expect [1, 2, 3, 4, 5].map(n => degrees(tab, ".camera-a .filmstrip > :nth-child({n}) .pattern"))
    == [0.0, 20.0, 40.0, 60.0, 80.0]
}

test "Pause holds the snapshots until Resume" {
  tab = open_lab(1, 1, 4, 8)
  wait(300ms)
  tab.click("Pause")
  expect watch(tab, "camera-a") == [90.0]
  tab.click("Resume")
  expect watch(tab, "camera-a") == [90.0, 180.0, 270.0, 0.0, 90.0]
}

test "the page starts paused for someone who asks for less motion" {
  tab = open_blank_tab()
  tab.set_reduced_motion(true)
  tab.visit("/")
  expect tab.is_visible("Resume")
  expect watch(tab, "camera-a") == [0.0]
}
