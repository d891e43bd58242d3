import test_tabs { css, open_tab }
import ./helpers { come_back, deduce, pick, tally }

with test_tabs

const notice = "Some saved progress couldn't be read."

test "one damaged number loses no other, now or at her next answer" {
  tab = come_back(
    `{"has_learned":true,"stars":{"single":3,"twins":9,"trefoil":2},"streak":4,"best_streak":7}`
  )

  expect tab.texts(css(".title")) == ["Twins"] and tally(tab) == ["5 of 18", "4", "7"]
  expect tab.is_visible(notice)
  pick(tab, deduce(tab))
  tab.reload()
  expect tally(tab) == ["6 of 18", "5", "7"] and not tab.is_visible(notice)
}

test "a damaged best streak is raised to the streak" {
  tab = come_back(`{"stars":{"single":2},"streak":5,"best_streak":"x"}`)
  expect tally(tab) == ["2 of 18", "5", "5"] and tab.is_visible(notice)
}

test "text that can't be read keeps nothing, and she's told" {
  tab = come_back(each("[", "", "[]", "7", "null", `{"stars":{"single":3},"stre`))
  expect tab.is_visible(notice) and tab.texts(css(".title")) == ["Make it stand still"]
  tab.click("Puzzles")
  expect tally(tab) == ["0 of 18", "0", "0"]
}

test "a new player gets no notice" {
  tab = open_tab("/")
  expect not tab.is_visible(notice) and tab.texts(css(".title")) == ["Make it stand still"]
}
