import test_tabs { BrowserTab, css, open_tab, wait }
import ./helpers { deduce, degrees, meters, offered, pick, tally }

with test_tabs

// Three markings at 34 turns a second make 102 passes. That's 6 short of 6 × 18 for camera A, and 2
// over 5 × 20 for camera B.
fn answer_with(speed: Int) -> BrowserTab {
  tab = open_tab("/?puzzle=3-7")
  expect meters(tab) == ["−6 markings a second", "+2 markings a second"]
  pick(tab, speed)
  tab
}

fn compare(tab: BrowserTab, speed: Int) { tab.click(css(".choice > b", text: "{speed}")) }

test "every wrong choice is explained" {
  tab = answer_with(each(34, 14))
  expect tab.texts(css(".choice > b")) == ["10", "14", "28", "34"]
  expect tab.texts(css(".choice > span")) == [
    "Fits camera A, but B would show both ways at once, not 2 forward.",
    "Fits camera B, but A would show 6 forward, not 6 backward.",
    "Fits camera A, but B would show 4 forward, not 2 forward.",
    "The real speed. It fits both cameras.",
  ]
}

test "the puzzle that README.md works through runs as it's shown there" {
  tab = open_tab("/?puzzle=4-77")
  expect tab.has_text(css(".truth"), "4 markings") and offered(tab) == [9, 13, 22, 24, 35]
  expect tab.texts(css(".monitor .rate b")) == ["11", "13"]
  expect meters(tab) == ["−3 markings a second", "−3 markings a second"]
  pick(tab, 35)
  expect tab.is_visible("Yes, it's 35.")
  expect tab.texts(css(".replay .camera-a figcaption b")) == ["Real speed 35", "If it were 9"]
  expect tab.texts(css(".real .working")) == ["140 − 13 × 11 = −3", "140 − 11 × 13 = −3"]
  for (speed, sum_a, sum_b) in [
    (9, "36 − 3 × 11 = +3", "36 − 3 × 13 = −3"),
    (13, "52 − 5 × 11 = −3", "52 − 4 × 13 = 0"),
    (22, "88 − 8 × 11 = 0", "88 − 7 × 13 = −3"),
    (24, "96 − 9 × 11 = −3", "96 − 7 × 13 = +5"),
  ] {
    compare(tab, speed)
    expect tab.texts(css(".guess .working")) == [sum_a, sum_b]
  }

  tab.click("Next puzzle")
  pick(tab, deduce(tab))
  expect tally(tab)[0] == "1 of 18"
}

test "the note on the rings says that its number is a speed" {
  tab = open_tab("/?puzzle=4-77")
  pick(tab, 22)
  expect tab.texts(css(".side .note")) == [
    "The rings on the screens show where the markings would be at 22 turns a second. "
      + "Pick a wrong speed to replay it beside the real one.",
  ]
}

test "the replay opens on the player's own mistake" {
  tab = answer_with(28)
  expect tab.texts(css(".choice.wrong > b")) == ["28"]
  expect tab.texts(css(".choice.right > b")) == ["34"]
  expect tab.texts(css(".replay h3"))
    == ["Camera A can't tell them apart", "Camera B tells them apart"]
  expect tab.texts(css(".replay .camera-b .guess figcaption > *"))
    == ["If it were 28", "Makes 1 and 2/5 turns", "Seems to go forward", "84 − 4 × 20 = +4"]

  // For camera A, the two discs end up just one gap apart.
  tab.type("Moment in the replay", "1000000")
  expect degrees(tab, ".camera-a .real .pattern") == 680.0
  expect degrees(tab, ".camera-a .guess .pattern") == 560.0
  expect degrees(tab, ".camera-b .real .hop .head") == 12.0
  expect degrees(tab, ".camera-b .guess .hop .head") == 24.0
}

test "any choice can be replayed, and that doesn't change the verdict" {
  tab = answer_with(34)
  expect tab.texts(css(".guess b")) == ["If it were 10", "If it were 10"]
  tab.type("Moment in the replay", "1000000")
  compare(tab, 14)
  expect tab.is_visible("Stop replay")
  expect tab.texts(css(".replay h3"))
    == ["Camera A tells them apart", "Camera B can't tell them apart"]
  compare(tab, 34)
  expect tab.count(css(".guess, .rings")) == 0 and tab.count(css(".real")) == 2
  expect tab.is_visible("Yes, it's 34.")
}

test "picking her own mistake replays it, after its first replay has ended" {
  tab = answer_with(28)
  tab.set_frame_rate(10)
  wait(5s)
  expect tab.is_visible("Play replay")
  compare(tab, 28)
  expect tab.is_visible("Stop replay")
}

test "every pick is replayed from the start, whatever was shown before, and however far" {
  choices = [10, 14, 28, 34]
  tab = answer_with(each(choices))
  moment = each("500000", "1000000")
  for earlier in choices {
    for speed in choices {
      compare(tab, earlier)
      tab.type("Moment in the replay", moment)
      compare(tab, speed)
      expect tab.is_visible("Stop replay") and degrees(tab, ".camera-a .real .pattern") < 10.0
      expect tab.texts(css(".camera-a .guess b"))
        == if speed == 34 { [] } else { ["If it were {speed}"] }
    }
  }
}

test "a wrong speed's rings keep up with the markings on one screen, and slip on the other" {
  tab = answer_with(28)
  for _ in 0..9 {
    wait(60ms)
    expect degrees(tab, ".camera-a .screen .rings") == degrees(tab, ".camera-a .screen .pattern")

    // At +4 against +2, the rings go twice as far, and start over at each gap of 120°.
    twice = 2.0 * degrees(tab, ".camera-b .screen .pattern")
    expect degrees(tab, ".camera-b .screen .rings")
      == if twice < 120.0 { twice } else { twice - 120.0 }
  }

  expect degrees(tab, ".camera-b .filmstrip > :nth-child(2) .rings") == 24.0
  tab.click("Next puzzle")
  expect tab.count(css(".rings")) == 0
}

test "the map covers the level's speeds, and labels the choices" {
  tab = answer_with(34)
  expect tab.texts(css(".fitting"))
    == ["Camera A fits 4, 10, 16, 22, 28, 34", "Camera B fits 14, 34"]
  expect tab.texts(css(".labels text")) == ["10", "14", "28", "34"]
  expect tab.attribute(css(".labels text", text: "14"), "x") == "37.50%"
}

// Camera A stands still at both 33 and 21. Camera B goes forward at 33, and 21 sends 63 markings
// past it, which is as near to 4 × 14 as to 5 × 14. Only that tie rules 21 out.
test "a wrong speed that goes both ways is never worked out as going forward" {
  tab = open_tab("/?puzzle=6-4")
  expect tab.has_text(css(".method"), "If two are equally near, it's a tie, and it goes both ways.")
  pick(tab, 21)
  expect tab.texts(css(".replay .camera-b .guess figcaption > span"))
    == ["Makes 1 and 1/2 turns", "Seems to go both ways", "63 − 4 × 14 = 7, a tie"]
}

test "on a phone, Watch the replay shows it from its start, and Pause only holds it" {
  set_time_limit(120s)
  tab = open_tab("/?puzzle=4-77")
  tab.resize(390, 800)
  tab.set_frame_rate(10)
  expect not tab.is_visible("Watch the replay")
  pick(tab, 22)
  wait(10s)
  expect tab.bounding_box("Watch the replay").y < tab.bounding_box("Next puzzle").y
  expect tab.bounding_box(css(".replay")).y > 800.0 and tab.is_visible("Play replay")

  tab.click("Watch the replay")
  expect tab.bounding_boxes(css(".replay-disc")).all(box => 0.0 <= box.y <= 800.0 - box.height)
  expect tab.texts(css(".replay .camera-a figcaption b")) == ["Real speed 35", "If it were 22"]
  expect tab.is_visible("Stop replay") and degrees(tab, ".camera-a .real .pattern") < 10.0

  // At 53 times slower, the disc turns 238° in a second, or 24° in a frame.
  wait(1s)
  tab.click("Pause")
  held = degrees(tab, ".camera-a .real .pattern")
  tab.click("Resume")
  wait(1s)
  expect (held - 238.0).abs() < 25.0
  expect (degrees(tab, ".camera-a .real .pattern") - held - 238.0).abs() < 25.0

  tab.click("Stop replay")
  stopped = degrees(tab, ".camera-a .real .pattern")
  for step in ["Pause", "Resume"] { tab.click(step) }
  wait(1s)
  expect degrees(tab, ".camera-a .real .pattern") == stopped
}

test "Watch the replay keeps the speeds that she last picked, and shows the last frame if paused" {
  tab = answer_with(28)
  (speed, guesses) = each<(Int, List<Text>)>((14, ["If it were 14"]), (34, []))
  compare(tab, speed)
  tab.type("Moment in the replay", "500000")
  is_paused = each(false, true)
  if is_paused { tab.click("Pause") }
  tab.click("Watch the replay")
  expect tab.texts(css(".camera-a .guess b")) == guesses
  expect tab.value("Moment in the replay") == if is_paused { "1000000" } else { "0" }
  expect tab.is_visible("Stop replay") != is_paused
}
