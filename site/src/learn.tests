import test_tabs { css, open_tab }
import ./helpers { meters }

with test_tabs

test "the four lessons are solved by the speeds that they talk about" {
  tab = open_tab("/")
  expect meters(tab) == ["+1 marking a second", "+1 marking a second"]
  tab.click("Speed 6")
  expect meters(tab) == ["0 markings a second", "−1 marking a second"]
  tab.click("Next lesson")

  expect tab.is_visible("Make it run backward") and tab.is_visible("1 turn a second")
  tab.click("Speed 7")
  expect meters(tab) == ["−1 marking a second", "+1 marking a second"]
  tab.click("Next lesson")

  tab.click("Speed 3")
  expect meters(tab) == ["0 markings a second", "−1 marking a second"]
  tab.click("Next lesson")

  tab.click("Speed 9")
  expect meters(tab) == ["+1 marking a second", "−1 marking a second"]
  expect tab.texts(css(".fitting")) == ["Camera A fits 1, 5, 9", "Camera B fits 4, 9"]
  tab.click("On to the puzzles")
  expect tab.is_visible("Which speed explains both cameras?")
}

test "a lesson is solved only while its speed is set" {
  tab = open_tab("/")
  tab.click("Speed 6")
  expect tab.is_visible("That's it.") and tab.is_visible("Next lesson")

  // This freezes the other camera.
  tab.click("Speed 7")
  expect not tab.is_visible("That's it.") and not tab.is_visible("Next lesson")
  expect tab.has_text(css(".side"), "Not yet.")
}

test "a lesson keeps its place during a visit to the lab, and another starts slow" {
  tab = open_tab("/")
  tab.click("Lesson 4")
  tab.click("Speed 12")
  tab.click("Lab")
  tab.click("Learn")
  expect tab.is_visible("12 turns a second")
  tab.click("Lesson 3")
  expect tab.is_visible("1 turn a second") and tab.count(css(".pad button")) == 4
}
