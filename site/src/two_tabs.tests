// The kept mystery when the browser's tabs share it, even if one has slept through a change.
import random
import test_tabs { css, open_tab }
import ./helpers {
  accuse, code_of_x, crosses, dial, films, five_markings, investigate, is_fresh, link_code,
  mystery_x, open_detective, open_kept, rates_by_use, reload_detective, suspects, tally, unfilmed,
  verdict_word, x_filmed_twice,
}

with test_tabs

test "two tabs share one mystery, with its two films and its one answer" {
  (one, other) = (open_detective(), open_detective())
  named = link_code(one)
  rates = rates_by_use(one)
  one.click("Film at {rates[1]}")
  other.click("Cross out {suspects(other)[0]}")
  [speed] = investigate(other, rates[..1]) else panic("no rate was sure")
  expect link_code(other) == named and films(one).size == 2 and films(one) == films(other)
  expect crosses(one).size == 1 and one.is_disabled("Film at {rates[2]}")

  accuse(one, "{speed}")
  expect verdict_word(one) == "Proved" and tally(other) == ["1", "0"]
  expect is_fresh(other) and link_code(other) != named
  other.click("Film at {dial(other)[0]}")
  expect verdict_word(one) == "Proved"
  one.click("Next mystery")
  expect link_code(one) == link_code(other) and films(one) == films(other)
}

test "a tab with a linked mystery leaves hers alone, and is left alone" {
  (linked, own) = (open_tab(mystery_x), open_detective())
  linked.click("Film at 14")
  own.click("Film at {dial(own)[0]}")
  (named, hers) = (link_code(own), films(own))
  accuse(linked, "34")
  expect verdict_word(linked) == "Proved" and tally(linked) == ["0", "0"]
  reload_detective(own)
  expect link_code(own) == named and films(own) == hers
}

// Otherwise two versions of the page could rewrite each other's notes for ever.
test "a tab doesn't write back what it has only heard" {
  tab = open_kept(code_of_x)
  newer = x_filmed_twice.replace("[7]", `[7],"theme":"red"`)
  tab.store(:local, "mystery", newer)
  expect films(tab).size == 2 and tab.stored(:local, "mystery") == newer
}

test "a tab that slept through her films gets no more of them" {
  tab = open_kept(code_of_x)
  tab.store(:local, "mystery", x_filmed_twice, is_heard: false)
  tab.click("Film at 14")
  expect films(tab) == ["Film at 8: 0 markings a second", "Film at 12: +4 markings a second"]
  expect tab.stored(:local, "mystery") == x_filmed_twice
}

test "a tab that slept through her films counts them in its verdict" {
  tab = open_kept(code_of_x)
  tab.click("Film at 14")
  tab.store(:local, "mystery", x_filmed_twice.replace("[8,", "[14,"), is_heard: false)
  accuse(tab, "34")
  expect tally(tab) == ["1", "0"]
}

test "a tab that slept through her answer can't score the mystery, or bring it back" {
  tab = open_kept(code_of_x)
  tab.click("Film at 14")
  next = each<Text?>(none, unfilmed(five_markings))
  tab.store(:local, "mystery", next, is_heard: false)
  match each(1, 2, 3) {
    1 => accuse(tab, "34")
    2 => tab.click("Film at 8")
    else => tab.click("Cross out 7")
  }

  expect is_fresh(tab) and tally(tab) == ["0", "0"]
  reload_detective(tab)
  expect link_code(tab) != code_of_x and (link_code(tab) == five_markings) == (next is not none)
}

test "damage to the kept mystery doesn't stop her from proving the one on the page" {
  tab = open_kept(code_of_x)
  tab.click("Film at 14")
  tab.store(:local, "mystery", "[", is_heard: each(true, false))
  accuse(tab, "34")
  expect tally(tab) == ["1", "1"]
}

type Step = film | cross | answer | reload | link | switch_tab

// What she has done in her own mystery.
data Diary { films: List<Int> = [], watched: Int? = none, crosses: Set<Int> = Set() }

test "her mystery agrees with a plain diary, whatever two tabs do" {
  set_time_limit(120s)
  var rng = random.new(each(1..=2))
  tabs = [open_detective(), open_detective()]
  var diary = Diary {}, named = link_code(tabs[0]), at = 0, proved = 0, with_one_film = 0
  for _ in 0..50 {
    tab = tabs[at]
    match Step.all[rng.below(Step.all.size)] {
      :film => {
        rate = if diary.films.size == 2 { diary.films[0] } else { rates_by_use(tab)[rng.below(3)] }
        tab.click("Film at {rate}")
        if not diary.films.has(rate) { diary.films.push(rate) }
        diary.watched = rate
      }
      :cross => {
        speed = suspects(tab)[rng.below(3)]
        tab.click("Cross out {speed}")
        if diary.crosses.has(speed) {
          diary.crosses.swap_remove(speed)
        } else {
          diary.crosses.add(speed)
        }
      }
      :answer => {
        left = investigate(tab, diary.films)
        accuse(tab, "{left[0]}")
        if left.size == 1 { proved += 1 }
        if left.size == 1 and diary.films.size == 1 { with_one_film += 1 }
        if rng.below(2) == 0 { tab.click("Next mystery") } else { reload_detective(tab) }
        expect link_code(tab) != named
        (diary, named) = (Diary {}, link_code(tab))
      }
      :reload => reload_detective(tab)
      :link => {
        tab.visit(mystery_x)
        tab.click("Film at 14")
        accuse(tab, "34")
        tab.click("Next mystery")
      }
      :switch_tab => at = 1 - at
    }

    shown = tabs[at]
    expect link_code(shown) == named and tally(shown) == ["{proved}", "{with_one_film}"]
    expect films(shown).map(film => copy film.cut(':').0)
      == diary.films.map(rate => "Film at {rate}")
    expect shown.texts(css(".pad.camera-b [aria-pressed='true']")).first()?.to_int()
      == diary.watched
    expect crosses(shown)
      == suspects(shown).filter(speed => diary.crosses.has(speed)).map(speed => "{speed}")
  }

  expect proved > 0
}
