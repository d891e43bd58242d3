import random { Rng }
import test_tabs { css, open_tab }
import ./helpers { come_back, damage_notice, deduce, pick, stars_shown, tally }

with test_tabs

test "one damaged number loses no other, now or at her next answer" {
  tab = come_back(
    `{"has_learned":true,"stars":{"single":3,"twins":9,"trefoil":2},"streak":4,"best_streak":7}`
  )

  expect tab.texts(css(".title")) == ["Twins"] and tally(tab) == ["5 of 18", "4", "7"]
  expect tab.is_visible(damage_notice)
  pick(tab, deduce(tab))
  tab.reload()
  expect tally(tab) == ["6 of 18", "5", "7"] and not tab.is_visible(damage_notice)
}

test "a damaged best streak is raised to the streak" {
  tab = come_back(`{"stars":{"single":2},"streak":5,"best_streak":"x"}`)
  expect tally(tab) == ["2 of 18", "5", "5"] and tab.is_visible(damage_notice)
}

test "text that can't be read keeps nothing, and she's told" {
  tab = come_back(each("[", "", "[]", "7", "null", `{"stars":{"single":3},"stre`))
  expect tab.is_visible(damage_notice) and tab.texts(css(".title")) == ["Make it stand still"]
  tab.click("Puzzles")
  expect tally(tab) == ["0 of 18", "0", "0"]
}

test "a new player gets no notice" {
  tab = open_tab("/")
  expect not tab.is_visible(damage_notice) and tab.texts(css(".title")) == ["Make it stand still"]
}

test "damage that comes while the page is open is reported, even if it's only met by a save" {
  tab = come_back(`{"stars":{"single":1}}`)
  is_heard = each(true, false)
  tab.store(:local, "progress", `{"stars":{"single":1,"twins":9}}`, is_heard: is_heard)
  expect tab.is_visible(damage_notice) == is_heard
  if each(true, false) {
    pick(tab, deduce(tab))
    expect tally(tab) == ["2 of 18", "1", "1"]
  } else {
    for step in ["Learn", "Lesson 4", "Speed 9", "On to the puzzles"] { tab.click(step) }
    expect tally(tab) == ["1 of 18", "0", "0"]
  }

  expect tab.is_visible(damage_notice)
}

test "odd text that can still be read loses no star, and needs no notice" {
  tab = come_back(
    each(
      `{"stars":{"single":2.0,"twins":1e0}}`,
      `{"stars":{"single":2,"twins":1,"single":0}}`,
      `{"stars":{"single":2},"stars":{"twins":1}}`,
      `{"stars":{"single":2,"twins":1},"streak":1,"streak":2}`,
      `{"theme":"red","stars":{"single":2,"twins":1}}`,
    )
  )

  expect stars_shown(tab) == [2, 1, 0, 0, 0, 0] and not tab.is_visible(damage_notice)
}

test "a newer version's level keeps its stars through a rescue" {
  tab = come_back(`{"stars":{"single":1,"seventh":2},"streak":-1}`)
  pick(tab, deduce(tab))
  expect tab.stored(:local, "progress")
    == `{"has_learned":false,"stars":{"single":2,"seventh":2},"streak":1,"best_streak":1,"proved":0,"with_one_film":0}`
}

const level_names = ["single", "twins", "trefoil", "crowd", "snowflake", "by_eye"]

// No part of the progress can be any of these.
const nonsense = ["-1", "1.5", "4294967296", "1e999", `"2"`, `"x"`, "null", "[]", "[1]"]

// The members of an object in the saved text, and whether any of them is nonsense.
type Draft { members: List<Text> = [], is_damaged: Bool = false }

// Adds a part as it should be, or damaged, or not at all. Returns whether it can be read.
fn Draft.add(edit self, name: Str, sound: Str, near_miss: Str, edit rng: Rng) -> Bool {
  fate = rng.below(12)
  if fate == 0 { return false }
  value = match fate {
    1 => near_miss
    2 => nonsense[rng.below(nonsense.size)]
    else => sound
  }

  @members.insert(rng.below(@members.size + 1), `"` + name + `":` + value)
  if fate <= 2 { @is_damaged = true }
  fate > 2
}

fn Draft.text(self) -> Text { "\{" + @members.join(",") + "}" }

test "whichever parts are damaged or absent, all the others are shown, and saved again" {
  set_time_limit(120s)
  var rng = random.new(each(1..=60))
  var levels = Draft {}, whole = Draft {}, stars = List<Int>()
  for name in level_names {
    count = rng.below(4)
    stars.push(if levels.add(name, "{count}", "4", edit rng) { count } else { 0 })
  }

  if not whole.add("stars", levels.text(), "3", edit rng) {
    stars.fill(0)
  } else if levels.is_damaged {
    whole.is_damaged = true
  }

  var streak = rng.below(9), best = rng.below(9), has_learned = rng.below(2) == 1
  if not whole.add("streak", "{streak}", "true", edit rng) { streak = 0 }
  if not whole.add("best_streak", "{best}", "true", edit rng) { best = 0 }
  if not whole.add("has_learned", "{has_learned}", "1", edit rng) { has_learned = false }
  best = max(best, streak)

  var proved = rng.below(9), with_one_film = rng.below(9)
  if not whole.add("proved", "{proved}", "true", edit rng) { proved = 0 }
  if not whole.add("with_one_film", "{with_one_film}", "true", edit rng) { with_one_film = 0 }
  proved = max(proved, with_one_film)

  tab = come_back(whole.text())
  expect tab.is_visible("Make it stand still") == (not has_learned and stars.sum() == 0)
  tab.click("Puzzles")
  expect stars_shown(tab) == stars and tally(tab)[1..] == ["{streak}", "{best}"]
  expect tab.is_visible(damage_notice) == whole.is_damaged

  tab.click("Level 1")
  pick(tab, deduce(tab))
  tab.reload()
  stars[0] = min(3, stars[0] + 1)
  expect stars_shown(tab) == stars
    and tally(tab)[1..] == ["{streak + 1}", "{max(best, streak + 1)}"]
  expect (tab.stored(:local, "progress") else "").contains(`"has_learned":` + "{has_learned}")
  expect not tab.is_visible(damage_notice)
  tab.click("Detective")
  expect tally(tab) == ["{proved}", "{with_one_film}"]
}
