import test_tabs { css }
import ./helpers { meters, open_lab }

with test_tabs

test "on a phone, the sliders stay put as she drags each from end to end" {
  set_time_limit(120s)
  tab = open_lab(23, 3, 6, 17)
  (width, height) = each((390, 844), (360, 740))
  tab.resize(width, height)
  expect meters(tab) == ["half a gap each snapshot", "+1 marking a second"]
  tab.type("Turns a second", "24")
  expect meters(tab) == ["0 markings a second", "+4 markings a second"]

  for (label, low, high, start) in [
    ("Turns a second", 1, 60, 23),
    ("Markings", 1, 6, 3),
    ("Camera A's snapshots a second", 3, 20, 6),
    ("Camera B's snapshots a second", 3, 20, 17),
  ] {
    tab.focus(label)
    places = tab.bounding_boxes(css(".side input"))
    for number in low..=high {
      tab.type(label, "{number}")
      expect tab.bounding_boxes(css(".side input")) == places
    }

    tab.type(label, "{start}")
  }
}
