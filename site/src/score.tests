import random
import test_tabs { BrowserTab, css, open_tab, wait }
import ./helpers {
  a_wrong_choice, come_back, deduce, open_level, pick, puzzle_practice, stars_shown, tally,
}

with test_tabs

fn solve(tab: BrowserTab) {
  pick(tab, deduce(tab))
  tab.click(css(".side .primary"))
}

test "a hint holds the streak, and a miss ends it but keeps the stars" {
  tab = open_level(2)
  expect tally(tab) == ["0 of 18", "0", "0"]
  solve(tab)
  expect tally(tab) == ["1 of 18", "1", "1"]
  tab.click("Take a hint")
  solve(tab)
  expect tally(tab) == ["2 of 18", "1", "1"]
  pick(tab, a_wrong_choice(tab))
  expect tally(tab) == ["2 of 18", "0", "1"]
  expect tab.count(css("[aria-label='Level 2'] .earned")) == 2 and tab.count(css(".earned")) == 2
}

type Move =
  | right
  | wrong
  | hint
  | click_again
  | next
  | level_1
  | level_2
  | lab
  | reload
  | link
  | mangled_link
  | switch_tab

// What one tab's round has come to.
data Seat { is_over: Bool = false, has_hint: Bool = false, is_linked: Bool = false }

test "the score agrees with a plain count, whatever two tabs do" {
  set_time_limit(120s)
  var rng = random.new(each(1..=4))
  tabs = [open_level(1), open_level(1)]
  var seats = [Seat {}, Seat {}], at = 0
  var stars = List.filled(6, 0), streak = 0, best = 0
  for _ in 0..120 {
    move = Move.all[rng.below(Move.all.size)]
    tab = tabs[at]
    level = (tab.texts(css(".steps [aria-pressed='true']"))[0].to_int() else panic("no level")) - 1
    edit seat = seats[at]
    match move {
      :right | :wrong => if not seat.is_over {
        pick(tab, if move == :right { deduce(tab) } else { a_wrong_choice(tab) })
        seat.is_over = true
        if not seat.is_linked {
          if move == :right { stars[level] = min(3, stars[level] + 1) }
          streak = if move == :wrong { 0 } else if seat.has_hint { streak } else { streak + 1 }
          best = max(best, streak)
        }
      }
      :hint => if not seat.is_over and not seat.has_hint {
        tab.click("Take a hint")
        seat.has_hint = true
      }
      :click_again => if seat.is_over { tab.double_click(css(".choice.right")) }
      :next => if seat.is_over {
        tab.click(css(".side .primary"))
        seat = Seat {}
      }
      :level_1 | :level_2 => {
        chosen = if move == :level_1 { 0 } else { 1 }
        tab.click("Level {chosen + 1}")
        if chosen != level { seat = Seat {} }
      }
      :lab => {
        tab.click("Lab")
        tab.click("Puzzles")
      }
      :reload => {
        tab.reload()
        tab.click("Puzzles")
        seat = Seat { is_linked: seat.is_linked and not seat.is_over }
      }
      :link => {
        tab.visit("/?puzzle={1 + rng.below(6)}-{rng.below(1_000_000)}")
        seat = Seat { is_linked: true }
      }
      :mangled_link => {
        tab.visit("/?puzzle=7-{rng.below(1_000_000)}")
        tab.click("Puzzles")
        seat = Seat {}
      }
      :switch_tab => at = 1 - at
    }

    expect stars_shown(tabs[at]) == stars
    expect tally(tabs[at]) == ["{stars.sum()} of 18", "{streak}", "{best}"]
    expect tabs[at].is_visible(puzzle_practice) == seats[at].is_linked
  }
}

test "clicking the answer again, or after a miss, earns nothing" {
  tab = open_level(1)
  answer = deduce(tab)
  pick(tab, a_wrong_choice(tab))
  tab.double_click(css(".choice > b", text: "{answer}"))
  expect tally(tab) == ["0 of 18", "0", "0"]
}

test "a level's third star leads on to the next, and a finished level can be played again" {
  tab = open_level(1)
  solve(tab)
  solve(tab)
  pick(tab, deduce(tab))
  expect tab.is_visible("Level 1 is complete.")
  tab.click("On to level 2")
  expect tab.is_visible("Twins") and tab.count(css(".milestone")) == 0

  tab.click("Level 1")
  pick(tab, deduce(tab))
  expect not tab.is_visible("Level 1 is complete.") and tally(tab) == ["3 of 18", "4", "4"]
  tab.click("Next puzzle")
  expect tab.is_visible("One marking")
}

test "a level's third star leads back to an earlier level that's unfinished" {
  tab = come_back(`{"has_learned":true,"stars":{"single":1,"trefoil":2}}`)
  tab.click("Level 3")
  pick(tab, deduce(tab))
  expect tab.is_visible("Level 3 is complete.") and tally(tab) == ["4 of 18", "1", "1"]
  tab.click("On to level 1")
  expect tab.texts(css(".title")) == ["One marking"]
}

test "the whole game can be won" {
  set_time_limit(120s)
  tab = open_level(1)
  for _ in 0..17 { solve(tab) }
  pick(tab, deduce(tab))
  expect tab.is_visible("That's every star. You'll never trust a wagon wheel again.")
  expect tally(tab) == ["18 of 18", "18", "18"]
  tab.reload()
  expect tab.is_visible("By eye")
}

test "a player who comes back goes on from her first unfinished level" {
  tab = open_level(1)
  for _ in 0..4 { solve(tab) }
  tab.reload()
  expect tab.is_visible("Twins") and tally(tab) == ["4 of 18", "4", "4"]
}

test "finishing the lessons is remembered" {
  tab = open_tab("/")
  tab.click("Lesson 4")
  tab.click("Speed 9")
  tab.click("On to the puzzles")
  tab.reload()
  expect tab.is_visible("One marking")
}

test "two tabs add to the same stars" {
  (one, other) = (open_level(1), open_level(3))
  pick(one, deduce(one))
  pick(other, deduce(other))
  expect tally(one) == ["2 of 18", "2", "2"] and tally(other) == tally(one)
}

// Stars are saved by the levels' names in the code, so renaming one would lose them.
const saved_today = `{"has_learned":true,"stars":{"single":3,"twins":1,"trefoil":2,"crowd":3,"snowflake":2,"by_eye":1},"streak":4,"best_streak":7}`

test "stars that were saved earlier outlast a miss, the lessons, the lab and a link" {
  tab = come_back(saved_today)
  expect stars_shown(tab) == [3, 1, 2, 3, 2, 1] and tally(tab) == ["12 of 18", "4", "7"]
  pick(tab, a_wrong_choice(tab))
  for step in ["Lab", "Learn", "Lesson 4", "Speed 9", "On to the puzzles"] { tab.click(step) }
  tab.visit("/?puzzle=1-8")
  expect stars_shown(tab) == [3, 1, 2, 3, 2, 1] and tally(tab) == ["12 of 18", "0", "7"]
}

test "a tab that hasn't heard of another's stars doesn't save over them" {
  tab = open_level(2)
  tab.store(:local, "progress", saved_today, is_heard: false)
  expect tally(tab) == ["0 of 18", "0", "0"]
  pick(tab, deduce(tab))
  tab.reload()
  expect stars_shown(tab) == [3, 2, 2, 3, 2, 1] and tally(tab) == ["13 of 18", "5", "7"]
}

test "stars that were won while the storage was full are saved once there's room" {
  tab = come_back(saved_today)
  tab.set_storage_full(true)
  solve(tab)
  expect stars_shown(tab) == [3, 2, 2, 3, 2, 1]
  tab.set_storage_full(false)
  solve(tab)
  tab.reload()
  expect stars_shown(tab) == [3, 3, 2, 3, 2, 1]
}

test "saved progress that makes no sense is set aside, but a streak with no best is kept" {
  (saved, streak) = each(("[", "1"), (`{"stars":{"single":9}}`, "1"), (`{"streak":5}`, "6"))
  tab = open_tab("/")
  tab.store(:local, "progress", saved)
  tab.reload()
  tab.click("Puzzles")
  solve(tab)
  expect tally(tab) == ["1 of 18", streak, streak]
}

test "a level's tooltip has its name and its stars" {
  tab = open_level(2)
  solve(tab)
  tab.hover("Level 2")
  wait(500ms)
  expect tab.is_visible("Twins: 1 of 3 stars")
}
