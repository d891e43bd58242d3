import test_tabs { BrowserTab, css, open_tab }
import ./helpers { open_lab, pick }

with test_tabs

// A row's first child is its axis, and its bars come after that.
fn bar(tab: BrowserTab, camera: Str, speed: Int, name: Str) -> F64 {
  selector = ".speed-map g.{camera} > :nth-child({speed + 1}) line"
  text = tab.attribute(css(selector), name) else panic("{selector} has no {name}")
  text.to_float() else panic("{text} isn't a number")
}

test "the map lists and lights the speeds that each camera can't tell apart" {
  tab = open_lab(11, 2, 20, 16)
  expect tab.texts(css(".fitting"))
    == ["Camera A fits 1, 11, 21, 31, 41, 51", "Camera B fits 3, 11, 19, 27, 35, 43, 51, 59"]
  expect tab.count(css("g.camera-a .fits")) == 6 and tab.count(css("g.camera-b .fits")) == 8
  expect tab.attribute(css("g.camera-b > .fits:nth-child(4) line"), "x1") == "4.17%"

  // 11 and 51 fit both.
  expect tab.count(css(".both")) == 2
  expect tab.attribute(css(".both:nth-of-type(1)"), "x") == "16.67%"
  expect tab.attribute(css(".both:nth-of-type(2)"), "x") == "83.33%"
}

test "a bar goes up for forward, down for backward, and both ways for a tie" {
  tab = open_lab(1, 2, 20, 16)
  expect [2, 4, 6, 8].map(speed => bar(tab, "camera-b", speed, "y2")) == [-16.0, -32.0, 16.0, 0.0]
  expect [2, 4, 6, 8].map(speed => bar(tab, "camera-b", speed, "y1")) == [0.0, 32.0, 0.0, 0.0]
}

fn labels(tab: BrowserTab, camera: Str) -> List<Text> { tab.texts(css("g.{camera} text")) }

test "each row has its camera's name, 0, and its largest reading each way" {
  tab = open_tab("/?puzzle=4-77")
  tab.click("Take a hint")
  expect labels(tab, "camera-a") == ["Camera A", "+5", "0", "−5"] and labels(tab, "camera-b") == []
  pick(tab, 22)
  expect labels(tab, "camera-a") == ["Camera A", "+5", "0", "−5"]
  expect labels(tab, "camera-b") == ["Camera B", "+6", "0", "−6"]
}

test "a scale marks only readings that its row has, level with their bars" {
  // With two markings, B reads only even numbers, and 8 is a tie. A only stands still or ties.
  tab = open_lab(1, 2, 4, 16)
  expect labels(tab, "camera-a") == ["Camera A", "0"]
  expect labels(tab, "camera-b") == ["Camera B", "+6", "0", "−6"]
  for (label, speed) in [("+6", 3), ("0", 8), ("−6", 5)] {
    height =
      tab.attribute(css("g.camera-b .scale text", text: label), "y") else panic("it has no y")
    expect height.to_float() == bar(tab, "camera-b", speed, "y2")
  }

  // The third lesson's four speeds read +3, −4, −1 and +2 on camera B.
  for step in ["Learn", "Lesson 3", "Speed 3"] { tab.click(step) }
  expect labels(tab, "camera-b") == ["Camera B", "+3", "0", "−4"]
}
