import test_tabs { css, open_tab, wait }
import ./helpers { meters, open_lab }

with test_tabs

test "the lab's settings outlast a visit to the puzzles, but not a reload" {
  tab = open_tab("/")
  tab.click("Lab")
  expect tab.value("Turns a second") == "23" and tab.value("Markings") == "3"
  expect tab.texts(css(".monitor .rate b")) == ["10", "17"]
  expect meters(tab) == ["−1 marking a second", "+1 marking a second"]
  expect tab.texts(css(".fitting"))
    == ["Camera A fits 3, 13, 23, 33, 43, 53", "Camera B fits 6, 23, 40, 57"]

  tab.type("Turns a second", "40")
  for step in ["Puzzles", "Lab"] { tab.click(step) }
  expect tab.value("Turns a second") == "40"
  expect meters(tab) == ["0 markings a second", "+1 marking a second"]
  tab.reload()
  tab.click("Lab")
  expect tab.value("Turns a second") == "23"
}

test "two cameras at one rate tell her no more than one" {
  tab = open_lab(23, 3, 12, 12)
  expect meters(tab) == ["−3 markings a second", "−3 markings a second"]
  expect tab.is_visible("36 times slower")
  speeds = "3, 7, 11, 15, 19, 23, 27, 31, 35, 39, 43, 47, 51, 55, 59"
  expect tab.texts(css(".fitting")) == ["Camera A fits {speeds}", "Camera B fits {speeds}"]
  expect tab.count(css(".both")) == 15
}

test "on a phone, the sliders stay put as she drags each from end to end" {
  set_time_limit(120s)
  tab = open_lab(23, 3, 6, 17)
  (width, height) = each((390, 844), (360, 740))
  tab.resize(width, height)
  expect meters(tab) == ["half a gap each snapshot", "+1 marking a second"]
  tab.type("Turns a second", "24")
  expect meters(tab) == ["0 markings a second", "+4 markings a second"]

  for (label, low, high, start) in [
    ("Turns a second", 1, 60, 23),
    ("Markings", 1, 6, 3),
    ("Camera A's snapshots a second", 3, 20, 6),
    ("Camera B's snapshots a second", 3, 20, 17),
  ] {
    tab.focus(label)
    places = tab.bounding_boxes(css(".side input"))
    for number in low..=high {
      tab.type(label, "{number}")
      expect tab.bounding_boxes(css(".side input")) == places
    }

    tab.type(label, "{start}")
  }
}

test "the map keeps up with a drag, but changes at most five times a second" {
  tab = open_lab(1, 1, 20, 19)
  var shown = tab.texts(css(".fitting"))[0], changes = 0
  for speed in 2..=51 {
    tab.type("Turns a second", "{speed}")
    expect tab.texts(css(".truth b")) == ["{speed} turns a second"]
    now = tab.texts(css(".fitting"))[0]
    if now != shown { changes += 1 }
    shown = now
    wait(20ms)
  }

  expect 4 <= changes <= 5
  wait(250ms)
  expect tab.texts(css(".fitting")) == ["Camera A fits 11, 31, 51", "Camera B fits 13, 32, 51"]
  expect tab.has_text(css(".replay"), "Real speed 51")
}

test "magnified meters show the first change at once, and the last in a moment" {
  tab = open_lab(22, 3, 6, 17)
  tab.resize(390, 844, pixel_ratio: 3.0)
  for speed in [23, 24] {
    tab.type("Turns a second", "{speed}")
    expect meters(tab) == ["half a gap each snapshot", "+1 marking a second"]
  }

  wait(250ms)
  expect meters(tab) == ["0 markings a second", "+4 markings a second"]
}
