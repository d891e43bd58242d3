import random
import test_tabs { BrowserTab, css, open_tab }
import ./helpers {
  accuse, come_back, damage_notice, investigate, mystery_x, prove_with, rates_by_use, suspects,
  tally, verdict_word,
}

with test_tabs

const older = `{"has_learned":true,"stars":{"single":3},"streak":2,"best_streak":4}`

fn tally_of(tab: BrowserTab, mode: Str) -> List<Text> {
  tab.click(mode)
  tally(tab)
}

// Guesses with no film until the verdict is this one.
fn guess_until(tab: BrowserTab, word: Str) {
  loop {
    tab.click("Next mystery")
    accuse(tab, "{suspects(tab)[0]}")
    if verdict_word(tab) == word { return }
  }
}

test "only a dealt mystery that's proved counts, and stars and streaks are untouched" {
  set_time_limit(120s)
  tab = come_back(older)
  expect tally_of(tab, "Detective") == ["0", "0"] and not tab.is_visible(damage_notice)
  expect tab.texts(css(".tally span")) == ["Proved 0", "With one film 0"]
  prove_with(tab, 1)
  expect tally(tab) == ["1", "1"]
  tab.click("Next mystery")
  prove_with(tab, 2)
  expect tally(tab) == ["2", "1"]
  guess_until(tab, "Lucky")
  guess_until(tab, "Wrong")
  tab.visit(mystery_x)
  prove_with(tab, 1)
  expect verdict_word(tab) == "Proved" and tally(tab) == ["2", "1"]

  tab.reload()
  expect tally_of(tab, "Detective") == ["2", "1"]
  expect tally_of(tab, "Puzzles") == ["3 of 18", "2", "4"] and not tab.is_visible(damage_notice)

  saved = tab.stored(:local, "progress") else ""
  tab.store(:local, "progress", saved.replace(`"proved":2`, `"proved":"x"`))
  tab.reload()
  expect tally_of(tab, "Detective") == ["1", "1"] and tab.is_visible(damage_notice)
  expect tally_of(tab, "Puzzles") == ["3 of 18", "2", "4"]
}

test "a tab that hasn't heard of another's proofs adds to them, and reports damage that it meets" {
  tab = come_back(older)
  tab.click("Detective")
  tab.store(:local, "progress", `{"proved":5,"with_one_film":3,"streak":"x"}`, is_heard: false)
  prove_with(tab, 1)
  expect tally(tab) == ["6", "4"] and tab.is_visible(damage_notice)
}

type Move =
  | prove_in_one
  | prove_in_two
  | risk_it
  | puzzles
  | reload
  | link
  | mangled_link
  | switch_tab

test "the score agrees with a plain count, whatever two tabs do" {
  set_time_limit(120s)
  var rng = random.new(each(1..=2))
  tabs = [open_tab("/"), open_tab("/")]
  for tab in tabs { tab.click("Detective") }
  var is_linked = [false, false], at = 0, proved = 0, with_one_film = 0
  for _ in 0..50 {
    move = Move.all[rng.below(Move.all.size)]
    tab = tabs[at]
    match move {
      :prove_in_one | :prove_in_two | :risk_it => {
        rates = rates_by_use(tab)
        filmed = if move == :risk_it {
          rates[1..2]
        } else {
          rates[..if move == :prove_in_one { 1 } else { 2 }]
        }

        left = investigate(tab, filmed)
        accuse(tab, "{left[0]}")
        expect (verdict_word(tab) == "Proved") == (left.size == 1)
        if left.size == 1 and not is_linked[at] {
          proved += 1
          if filmed.size == 1 { with_one_film += 1 }
        }

        for step in ["Lab", "Detective", "Next mystery"] { tab.click(step) }
        is_linked[at] = false
      }
      :puzzles => {
        tab.click("Puzzles")
        if tab.count(css(".verdict")) > 0 { tab.click(css(".side .primary")) }
        tab.click(css("li:first-child .choice"))
      }
      :reload => tab.reload()
      :link | :mangled_link => {
        tab.visit(if move == :link { mystery_x } else { mystery_x + "b" })
        is_linked[at] = move == :link
      }
      :switch_tab => at = 1 - at
    }

    expect tally_of(tabs[at], "Detective") == ["{proved}", "{with_one_film}"]
  }

  expect proved > with_one_film > 0
}
