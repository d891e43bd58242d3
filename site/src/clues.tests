import test_tabs { BrowserTab, css, open_tab }
import ./helpers {
  crosses, degrees, dial, meters, mystery_x, mystery_y, open_detective, open_filmed, suspects,
}

with test_tabs

fn clues(tab: BrowserTab) -> List<Text> { tab.texts(css(".clues li")) }

const clue_a = "Camera A at 9: +1 marking a second"

test "a mystery opens with camera A, the suspects and the dial, and camera B off" {
  tab = open_tab(each(mystery_x, mystery_y))
  expect tab.texts(css("[role='tab']")) == ["Learn", "Puzzles", "Detective", "Lab"]
  expect meters(tab) == ["+1 marking a second", "Choose a rate"] and clues(tab) == [clue_a]
  expect suspects(tab) == [7, 16, 25, 34, 43, 52]
  expect tab.texts(css(".suspect small"))[..2] == ["× 4 = 28", "× 4 = 64"]
  expect dial(tab) == ["8", "10", "12", "14", "16"]
  expect tab.count(css(".camera-a .pattern")) == 6 and tab.count(css(".camera-b .pattern")) == 0
  expect tab.is_visible("? turns a second")
}

test "she has two films, and can go back to either" {
  tab = open_filmed(each(mystery_x, mystery_y), [12, 12])
  expect meters(tab)[1] == "+4 markings a second" and tab.has_text(css(".side"), "1 film left.")
  expect degrees(tab, ".camera-b .filmstrip > :nth-child(2) .pattern") == 30.0
  tab.click("Film at 8")
  expect meters(tab)[1] == "0 markings a second"
  expect [8, 10, 12, 14, 16].filter(rate => tab.is_enabled("Film at {rate}")) == [8, 12]
  tab.click("Film at 12")
  expect tab.texts(css(".camera-b .rate")) == ["12 snapshots a second"]
  expect meters(tab)[1] == "+4 markings a second"
  expect tab.texts(css(".pad [aria-pressed='true']")) == ["12"]
  expect clues(tab)
    == [clue_a, "Film at 12: +4 markings a second", "Film at 8: 0 markings a second"]
}

test "both ways is a reading like any other" {
  tab = open_filmed(mystery_x, [16])
  expect clues(tab) == [clue_a, "Film at 16: both ways"] and tab.is_visible("Seems to go both ways")
}

test "a suspect can be crossed out and brought back, and stays listed" {
  tab = open_tab(mystery_x)
  for speed in [7, 25, 43, 25] { tab.click("Cross out {speed}") }
  expect crosses(tab) == ["7", "43"] and suspects(tab).size == 6
}

test "a mystery outlasts visits to the other tabs" {
  tab = open_detective()
  tab.click(css(".pad.camera-b button:nth-of-type(2)"))
  tab.click(css(".suspect:nth-of-type(3)"))
  before = tab.screen()
  for step in ["Puzzles", "Level 2", "Lab", "Learn", "Detective"] { tab.click(step) }
  expect tab.screen() == before and clues(tab).size == 2 and tab.count(css(".crossed")) == 1
}

test "the page explains the goal, and how to choose a rate" {
  tab = open_tab(mystery_x)
  expect tab.has_text(css(".side"), "Film with camera B until only one fits, and then name it.")
  expect tab.texts(css(".method b"))[2] == "Choose a rate that splits them"
  tab.click("Puzzles")
  expect tab.texts(css(".method b"))[2] == "Check both cameras"
}
