import test_tabs { BrowserTab, css }
import ./helpers { open_lab }

with test_tabs

// A row's first child is its axis, and its bars come after that.
fn bar(tab: BrowserTab, camera: Str, speed: Int, name: Str) -> F64 {
  selector = ".speed-map g.{camera} > :nth-child({speed + 1}) line"
  text = tab.attribute(css(selector), name) else panic("{selector} has no {name}")
  text.to_float() else panic("{text} isn't a number")
}

test "the map lists and lights the speeds that each camera can't tell apart" {
  tab = open_lab(11, 2, 20, 16)
  expect tab.texts(css(".fitting"))
    == ["Camera A fits 1, 11, 21, 31, 41, 51", "Camera B fits 3, 11, 19, 27, 35, 43, 51, 59"]
  expect tab.count(css("g.camera-a .fits")) == 6 and tab.count(css("g.camera-b .fits")) == 8
  expect tab.attribute(css("g.camera-b > .fits:nth-child(4) line"), "x1") == "4.17%"

  // 11 and 51 fit both.
  expect tab.count(css(".both")) == 2
  expect tab.attribute(css(".both:nth-of-type(1)"), "x") == "16.67%"
  expect tab.attribute(css(".both:nth-of-type(2)"), "x") == "83.33%"
}

test "a bar goes up for forward, down for backward, and both ways for a tie" {
  tab = open_lab(1, 2, 20, 16)
  expect [2, 4, 6, 8].map(speed => bar(tab, "camera-b", speed, "y2")) == [-11.0, -22.0, 11.0, 0.0]
  expect [2, 4, 6, 8].map(speed => bar(tab, "camera-b", speed, "y1")) == [0.0, 22.0, 0.0, 0.0]
}
