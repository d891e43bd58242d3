import random
import test_tabs { css, open_blank_tab, open_tab }
import ./helpers {
  accuse, answer_field, code_of_x, code_of_y, come_back, crosses, deduce, dial, films,
  five_markings, has_notice, investigate, is_fresh, link_code, mystery_practice, mystery_x,
  open_detective, open_kept, pick, prove_with, rates_by_use, refusal, reload_detective, scored,
  suspects, tally, unfilmed, verdict_word, x_filmed_twice,
}

with test_tabs

test "a mystery is kept before she has done anything" {
  tab = open_detective()
  (before, named) = (tab.screen(), link_code(tab))
  tab.reload()
  expect tab.texts(css(".title")) == ["Make it stand still"]
  tab.click("Detective")
  expect tab.screen() == before and link_code(tab) == named
  expect is_fresh(tab) and not tab.is_visible(mystery_practice)
}

test "her films, the one that she's watching and her crosses are kept, but not her typing" {
  tab = open_detective()
  (first, last) = (dial(tab)[0], dial(tab)[4])
  (lowest, highest) = (suspects(tab)[0], suspects(tab).reversed()[0])
  for rate in [last, first, last] { tab.click("Film at {rate}") }
  for speed in [lowest, highest] { tab.click("Cross out {speed}") }
  tab.type(answer_field, "1")
  readings = films(tab)
  reload_detective(tab)
  reload_detective(tab)
  expect films(tab) == readings
  expect readings.map(film => copy film.cut(':').0) == ["Film at {last}", "Film at {first}"]
  expect tab.texts(css(".camera-b .rate")) == ["{last} snapshots a second"]
  expect dial(tab).filter(rate => tab.is_enabled("Film at {rate}")) == [first, last]
  expect crosses(tab) == ["{lowest}", "{highest}"] and tab.value(answer_field) == ""
  tab.click("Cross out {highest}")
  reload_detective(tab)
  expect crosses(tab) == ["{lowest}"]
}

test "a mystery still counts on a later visit, and is gone once it's answered" {
  earlier = open_detective()
  named = link_code(earlier)
  [speed] = investigate(earlier, rates_by_use(earlier)[..1]) else panic("no rate was sure")
  earlier.close()
  tab = open_detective()
  accuse(tab, "{speed}")
  expect verdict_word(tab) == "Proved" and tally(tab) == ["1", "1"]
  reload_detective(tab)
  expect tally(tab) == ["1", "1"] and is_fresh(tab) and link_code(tab) != named
}

test "a mystery that she guessed at is gone too, and the next is kept" {
  tab = open_detective()
  named = link_code(tab)
  accuse(tab, "{suspects(tab)[0]}")
  if each(true, false) { tab.click("Next mystery") } else { reload_detective(tab) }
  next = link_code(tab)
  reload_detective(tab)
  expect next != named and link_code(tab) == next and is_fresh(tab)
}

test "a reload gives no film back" {
  tab = open_detective()
  rates = rates_by_use(tab)
  tab.click("Film at {rates[1]}")
  reload_detective(tab)
  expect tab.has_text(css(".side"), "1 film left.")
  prove_with(tab, 1)
  expect tally(tab) == ["1", "0"]
}

// Hers comes back even if it's Y, which looks just like X.
test "her own mystery waits while she plays a linked one, which isn't kept" {
  named = each(five_markings, code_of_y)
  tab = open_kept(named)
  expect tab.count(css(".camera-a .screen .marking")) == if named == five_markings { 5 } else { 4 }
  tab.click("Film at {dial(tab)[0]}")
  hers = films(tab)

  tab.visit(mystery_x)
  expect tab.is_visible(mystery_practice) and is_fresh(tab)
  tab.click("Film at 8")
  tab.reload()
  expect tab.is_visible(mystery_practice) and is_fresh(tab)
  tab.click("Film at 8")
  if each(true, false) {
    accuse(tab, "34")
    expect verdict_word(tab) == "Lucky"
    tab.click("Next mystery")
  } else {
    tab.visit("/")
    tab.click("Detective")
  }

  expect link_code(tab) == named and films(tab) == hers and not tab.is_visible(mystery_practice)
  prove_with(tab, 1)
  expect tally(tab) == ["1", "0"]
}

test "a linked mystery never becomes hers, even if she has none" {
  tab = open_tab(mystery_x)
  tab.click("Film at 14")
  tab.click("Cross out 7")
  expect tab.stored_keys(:local) == []
  tab.visit("/")
  tab.click("Detective")
  expect is_fresh(tab) and link_code(tab) != code_of_x
}

test "a damaged mystery gives way to a new one, with no notice and no loss" {
  tab = come_back(scored)
  expect tally(tab) == ["3 of 18", "2", "4"]
  tab.click("Detective")
  expect is_fresh(tab) and tally(tab) == ["2", "1"]
  tab.click("Film at {dial(tab)[0]}")
  tab.store(:local, "mystery", each("", "[", "null", "\{}", `{"code":"pnrhjhcw"}`))
  tab.reload()
  expect tally(tab) == ["3 of 18", "2", "4"] and not has_notice(tab)
  tab.click("Detective")
  expect is_fresh(tab) and tally(tab) == ["2", "1"] and not has_notice(tab)
  expect tab.stored(:local, "progress") == scored
  expect tab.stored_keys(:local) == ["backups", "mystery", "progress"]

  named = link_code(tab)
  reload_detective(tab)
  expect link_code(tab) == named
}

test "damaged progress doesn't cost her the mystery" {
  tab = open_detective()
  tab.click("Film at {dial(tab)[0]}")
  hers = films(tab)
  tab.store(:local, "progress", "[")
  reload_detective(tab)
  expect films(tab) == hers and has_notice(tab)
}

test "with the storage full, she plays as she did before" {
  tab = open_blank_tab()
  tab.set_storage_full(each(true, false))
  tab.visit("/")
  tab.click("Detective")
  tab.set_storage_full(true)
  named = link_code(tab)
  [speed] = investigate(tab, rates_by_use(tab)[..1]) else panic("no rate was sure")
  tab.click("Cross out {suspects(tab)[0]}")
  expect films(tab).size == 1 and crosses(tab).size == 1 and not has_notice(tab)
  accuse(tab, "{speed}")
  expect verdict_word(tab) == "Proved" and tally(tab) == ["1", "1"]
  tab.click("Next mystery")
  expect is_fresh(tab) and link_code(tab) != named
}

test "a mystery that has been answered or filmed with the storage full doesn't come back" {
  tab = open_detective()
  named = link_code(tab)
  tab.set_storage_full(true)
  reload_detective(tab)
  reload_detective(tab)
  expect link_code(tab) == named
  if each(true, false) { accuse(tab, "7") } else { tab.click("Film at {dial(tab)[0]}") }
  reload_detective(tab)
  expect is_fresh(tab) and link_code(tab) != named
}

test "a mystery is kept again once there's room" {
  tab = open_detective()
  tab.set_storage_full(true)
  tab.click("Film at {dial(tab)[0]}")
  tab.set_storage_full(false)
  tab.click("Film at {dial(tab)[1]}")
  reload_detective(tab)
  expect films(tab).size == 2
}

test "two tabs share one mystery, with its two films and its one answer" {
  (one, other) = (open_detective(), open_detective())
  named = link_code(one)
  rates = rates_by_use(one)
  one.click("Film at {rates[1]}")
  other.click("Cross out {suspects(other)[0]}")
  [speed] = investigate(other, rates[..1]) else panic("no rate was sure")
  expect link_code(other) == named and films(one).size == 2 and films(one) == films(other)
  expect crosses(one).size == 1 and one.is_disabled("Film at {rates[2]}")

  accuse(one, "{speed}")
  expect verdict_word(one) == "Proved" and tally(other) == ["1", "0"]
  expect is_fresh(other) and link_code(other) != named
  other.click("Film at {dial(other)[0]}")
  expect verdict_word(one) == "Proved"
  one.click("Next mystery")
  expect link_code(one) == link_code(other) and films(one) == films(other)
}

test "a tab with a linked mystery leaves hers alone, and is left alone" {
  (linked, own) = (open_tab(mystery_x), open_detective())
  linked.click("Film at 14")
  own.click("Film at {dial(own)[0]}")
  (named, hers) = (link_code(own), films(own))
  accuse(linked, "34")
  expect verdict_word(linked) == "Proved" and tally(linked) == ["0", "0"]
  reload_detective(own)
  expect link_code(own) == named and films(own) == hers
}

// Otherwise two versions of the page could rewrite each other's notes for ever.
test "a tab doesn't write back what it has only heard" {
  tab = open_kept(code_of_x)
  newer = x_filmed_twice.replace("[7]", `[7],"theme":"red"`)
  tab.store(:local, "mystery", newer)
  expect films(tab).size == 2 and tab.stored(:local, "mystery") == newer
}

test "a tab that slept through her films gets no more of them" {
  tab = open_kept(code_of_x)
  tab.store(:local, "mystery", x_filmed_twice, is_heard: false)
  tab.click("Film at 14")
  expect films(tab) == ["Film at 8: 0 markings a second", "Film at 12: +4 markings a second"]
  expect tab.stored(:local, "mystery") == x_filmed_twice
}

test "a tab that slept through her films counts them in its verdict" {
  tab = open_kept(code_of_x)
  tab.click("Film at 14")
  tab.store(:local, "mystery", x_filmed_twice.replace("[8,", "[14,"), is_heard: false)
  accuse(tab, "34")
  expect tally(tab) == ["1", "0"]
}

test "a tab that slept through her answer can't score the mystery, or bring it back" {
  tab = open_kept(code_of_x)
  tab.click("Film at 14")
  next = each<Text?>(none, unfilmed(five_markings))
  tab.store(:local, "mystery", next, is_heard: false)
  match each(1, 2, 3) {
    1 => accuse(tab, "34")
    2 => tab.click("Film at 8")
    else => tab.click("Cross out 7")
  }

  expect is_fresh(tab) and tally(tab) == ["0", "0"]
  reload_detective(tab)
  expect link_code(tab) != code_of_x and (link_code(tab) == five_markings) == (next is not none)
}

test "damage to the kept mystery doesn't stop her from proving the one on the page" {
  tab = open_kept(code_of_x)
  tab.click("Film at 14")
  tab.store(:local, "mystery", "[", is_heard: each(true, false))
  accuse(tab, "34")
  expect tally(tab) == ["1", "1"]
}

test "a mystery that couldn't be kept belongs to one tab, and doesn't push out the other's" {
  (one, other) = (open_kept(code_of_x), open_detective())
  one.set_storage_full(true)
  one.click("Film at 14")
  one.set_storage_full(false)
  other.click("Film at {dial(other)[0]}")
  (named, hers) = (link_code(other), films(other))
  one.click("Cross out 7")
  accuse(one, "34")
  expect tally(one) == ["1", "1"] and named != code_of_x
  reload_detective(other)
  expect link_code(other) == named and films(other) == hers
}

test "a sleeping tab that makes room for a star doesn't get back a mystery that she has answered" {
  tab = open_kept(code_of_x)
  tab.click("Film at 14")
  is_answered = each(true, false)
  if is_answered {
    tab.store(:local, "mystery", x_filmed_twice.replace(code_of_x, code_of_y), is_heard: false)
  }

  tab.set_storage_full(true)
  tab.click("Puzzles")
  pick(tab, deduce(tab))
  expect tally(tab) == ["1 of 18", "1", "1"]
  tab.click("Detective")
  accuse(tab, "34")
  expect tally(tab) == if is_answered { ["0", "0"] } else { ["1", "1"] }
}

test "an answer that was refused isn't left on the mystery that another tab brings" {
  (one, other) = (open_kept(code_of_x), open_detective())
  accuse(one, "99")
  other.click("Film at 14")
  expect one.value(answer_field) == "99" and one.is_visible(refusal)
  accuse(other, "34")
  expect is_fresh(one) and link_code(one) != code_of_x
  expect one.value(answer_field) == "" and not one.is_visible(refusal)
  expect tally(one) == ["1", "1"] and tally(other) == ["1", "1"]
}

test "her typing and its message last just as long as their mystery, however she hears of a change" {
  set_time_limit(120s)
  tab = open_kept(code_of_x)
  accuse(tab, "99")
  tab.type(answer_field, "3")
  notes = each<Text?>(x_filmed_twice, "[", x_filmed_twice.replace(code_of_x, code_of_y), none)
  (before, after) =
    each<(List<Str>, List<Str>)>(([], []), (["Lab"], ["Detective"]), ([], ["Film at 8"]))
  for step in before { tab.click(step) }
  tab.store(:local, "mystery", notes, is_heard: after != ["Film at 8"])
  for step in after { tab.click(step) }

  is_same = notes == x_filmed_twice or notes == "["
  expect (link_code(tab) == code_of_x) == is_same
  expect tab.value(answer_field) == if is_same { "3" } else { "" }
  expect tab.is_visible(refusal) == is_same
    and tab.attribute(answer_field, "aria-invalid") == "{is_same}"
}

type Step = film | cross | answer | reload | link | switch_tab

// What she has done in her own mystery.
data Diary { films: List<Int> = [], watched: Int? = none, crosses: Set<Int> = Set() }

test "her mystery agrees with a plain diary, whatever two tabs do" {
  set_time_limit(120s)
  var rng = random.new(each(1..=2))
  tabs = [open_detective(), open_detective()]
  var diary = Diary {}, named = link_code(tabs[0]), at = 0, proved = 0, with_one_film = 0
  for _ in 0..50 {
    tab = tabs[at]
    match Step.all[rng.below(Step.all.size)] {
      :film => {
        rate = if diary.films.size == 2 { diary.films[0] } else { rates_by_use(tab)[rng.below(3)] }
        tab.click("Film at {rate}")
        if not diary.films.has(rate) { diary.films.push(rate) }
        diary.watched = rate
      }
      :cross => {
        speed = suspects(tab)[rng.below(3)]
        tab.click("Cross out {speed}")
        if diary.crosses.has(speed) {
          diary.crosses.swap_remove(speed)
        } else {
          diary.crosses.add(speed)
        }
      }
      :answer => {
        left = investigate(tab, diary.films)
        accuse(tab, "{left[0]}")
        if left.size == 1 { proved += 1 }
        if left.size == 1 and diary.films.size == 1 { with_one_film += 1 }
        if rng.below(2) == 0 { tab.click("Next mystery") } else { reload_detective(tab) }
        expect link_code(tab) != named
        (diary, named) = (Diary {}, link_code(tab))
      }
      :reload => reload_detective(tab)
      :link => {
        tab.visit(mystery_x)
        tab.click("Film at 14")
        accuse(tab, "34")
        tab.click("Next mystery")
      }
      :switch_tab => at = 1 - at
    }

    shown = tabs[at]
    expect link_code(shown) == named and tally(shown) == ["{proved}", "{with_one_film}"]
    expect films(shown).map(film => copy film.cut(':').0)
      == diary.films.map(rate => "Film at {rate}")
    expect shown.texts(css(".pad.camera-b [aria-pressed='true']")).first()?.to_int()
      == diary.watched
    expect crosses(shown)
      == suspects(shown).filter(speed => diary.crosses.has(speed)).map(speed => "{speed}")
  }

  expect proved > 0
}
