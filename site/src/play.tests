import test_tabs { css, open_tab }
import ./helpers {
  a_wrong_choice, crosses, deduce, fitting, meters, offered, open_level, pick, tally,
}

with test_tabs

test "at every level, the drawings single out the speed that's marked right" {
  level = each(1..=6)
  tab = open_level(level)
  for _ in 0..2 {
    (for_a, for_b) = (fitting(tab, "camera-a"), fitting(tab, "camera-b"))
    expect offered(tab).size == [3, 4, 4, 5, 6, 5][level - 1]
    expect offered(tab).all(speed => for_a.has(speed) or for_b.has(speed))
    expect for_a.size > 1 and for_b.size > 1

    answer = deduce(tab)
    pick(tab, answer)
    expect tab.is_visible("Yes, it's {answer}.")
    tab.click("Next puzzle")
  }
}

test "the speed and the replay stay hidden until a pick, even a wrong one" {
  tab = open_level(2)
  expect tab.texts(css(".truth b")) == ["? turns a second"]
  expect tab.count(css(".replay, .speed-map, .rig .marking")) == 0

  (answer, wrong) = (deduce(tab), a_wrong_choice(tab))
  pick(tab, wrong)
  expect tab.texts(css(".verdict")) == ["It was {answer}. Your {wrong} fits only one camera."]
  expect tab.texts(css(".truth b")) == ["{answer} turns a second"]
  expect tab.count(css(".replay, .speed-map")) == 2
}

test "each choice says how many markings it would send past" {
  tab = open_level(3)
  expect tab.texts(css(".choice small"))
    == offered(tab).map(speed => "{3 * speed} markings a second")
}

test "a choice that's crossed out can't be picked until it's restored" {
  tab = open_level(1)
  answer = deduce(tab)
  tab.click("Cross out {answer}")
  expect tab.is_disabled("{answer} turns a second")
  tab.click("Cross out {answer}")
  tab.click("Cross out {a_wrong_choice(tab)}")
  expect tab.count(css(".crossed")) == 1
  pick(tab, answer)
  tab.click("Next puzzle")
  expect tab.count(css(".crossed")) == 0
}

test "crossing out every choice answers nothing, and the review shows no crosses" {
  tab = open_tab("/?puzzle=4-77")
  for speed in offered(tab) { tab.click("Cross out {speed}") }
  expect crosses(tab) == ["9", "13", "22", "24", "35"]
  expect tab.count(css(".verdict, .replay")) == 0 and tab.is_visible("? turns a second")
  tab.click("Cross out 35")
  pick(tab, 35)
  expect tab.is_visible("Yes, it's 35.") and crosses(tab) == []
  expect tab.texts(css(".choice > span")) == [
    "Fits camera B, but A would show 3 forward, not 3 backward.",
    "Fits camera A, but B would show a standstill, not 3 backward.",
    "Fits camera B, but A would show a standstill, not 3 backward.",
    "Fits camera A, but B would show 5 forward, not 3 backward.",
    "The real speed. It fits both cameras.",
  ]
  expect tab.texts(css(".replay .camera-a figcaption b")) == ["Real speed 35", "If it were 9"]
}

test "a hint gives away camera A alone, and for this puzzle alone" {
  tab = open_level(4)
  tab.click("Take a hint")
  [line] = tab.texts(css(".fitting")) else panic("a hint has one line")
  listed = line.replace("Camera A fits ", "").split_text(", ").list()
  expect offered(tab).filter(speed => listed.has("{speed}")) == fitting(tab, "camera-a")
  expect tab.count(css(".both, .speed-map .camera-b")) == 0

  pick(tab, deduce(tab))
  expect tab.count(css(".both")) == 1
  tab.click("Next puzzle")
  expect tab.count(css(".speed-map")) == 0 and tab.is_visible("Take a hint")
}

test "the last level's meters come on only with the answer" {
  tab = open_level(6)
  expect meters(tab) == ["Which way does it go?", "Which way does it go?"]
  pick(tab, deduce(tab))
  expect meters(tab).all(reading => reading.ends_with(" a second"))
}

// Opening the link again would give the same puzzle, so only the hint and the cross can tell.
test "a linked round keeps its hint and its crosses through every press but a deal" {
  tab = open_tab("/?puzzle=3-7")
  tab.click("Take a hint")
  tab.click("Cross out 10")
  for step in [
    "Level 3", "Pause", "Resume", "Copy link", "Lab", "Puzzles",
    "Learn", "Lesson 4", "Speed 9", "On to the puzzles",
  ] {
    tab.click(step)
  }

  expect crosses(tab) == ["10"]
  expect tab.texts(css(".fitting")) == ["Camera A fits 4, 10, 16, 22, 28, 34"]
  pick(tab, 34)
  expect tally(tab) == ["0 of 18", "0", "0"]
}

test "a puzzle outlasts a visit to the lab, and a press of its own level" {
  tab = open_level(5)
  before = (offered(tab), meters(tab))
  tab.click("Lab")
  tab.click("Puzzles")
  tab.click("Level 5")
  expect (offered(tab), meters(tab)) == before
}
