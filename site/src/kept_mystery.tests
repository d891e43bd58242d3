// The kept mystery in one tab, through reloads, links and damage. full_storage.tests and
// two_tabs.tests have the rest.
import test_tabs { css, open_tab }
import ./helpers {
  accuse, answer_field, code_of_x, code_of_y, come_back, crosses, dial, films, five_markings,
  has_notice, investigate, is_fresh, link_code, mystery_practice, mystery_x, open_detective,
  open_kept, prove_with, rates_by_use, reload_detective, scored, suspects, tally, verdict_word,
}

with test_tabs

test "a mystery is kept before she has done anything" {
  tab = open_detective()
  (before, named) = (tab.screen(), link_code(tab))
  tab.reload()
  expect tab.texts(css(".title")) == ["Make it stand still"]
  tab.click("Detective")
  expect tab.screen() == before and link_code(tab) == named
  expect is_fresh(tab) and not tab.is_visible(mystery_practice)
}

test "her films, the one that she's watching and her crosses are kept, but not her typing" {
  tab = open_detective()
  (first, last) = (dial(tab)[0], dial(tab)[4])
  (lowest, highest) = (suspects(tab)[0], suspects(tab).reversed()[0])
  for rate in [last, first, last] { tab.click("Film at {rate}") }
  for speed in [lowest, highest] { tab.click("Cross out {speed}") }
  tab.type(answer_field, "1")
  readings = films(tab)
  reload_detective(tab)
  reload_detective(tab)
  expect films(tab) == readings
  expect readings.map(film => copy film.cut(':').0) == ["Film at {last}", "Film at {first}"]
  expect tab.texts(css(".camera-b .rate")) == ["{last} snapshots a second"]
  expect dial(tab).filter(rate => tab.is_enabled("Film at {rate}")) == [first, last]
  expect crosses(tab) == ["{lowest}", "{highest}"] and tab.value(answer_field) == ""
  tab.click("Cross out {highest}")
  reload_detective(tab)
  expect crosses(tab) == ["{lowest}"]
}

test "a mystery still counts on a later visit, and is gone once it's answered" {
  earlier = open_detective()
  named = link_code(earlier)
  [speed] = investigate(earlier, rates_by_use(earlier)[..1]) else panic("no rate was sure")
  earlier.close()
  tab = open_detective()
  accuse(tab, "{speed}")
  expect verdict_word(tab) == "Proved" and tally(tab) == ["1", "1"]
  reload_detective(tab)
  expect tally(tab) == ["1", "1"] and is_fresh(tab) and link_code(tab) != named
}

test "a mystery that she guessed at is gone too, and the next is kept" {
  tab = open_detective()
  named = link_code(tab)
  accuse(tab, "{suspects(tab)[0]}")
  if each(true, false) { tab.click("Next mystery") } else { reload_detective(tab) }
  next = link_code(tab)
  reload_detective(tab)
  expect next != named and link_code(tab) == next and is_fresh(tab)
}

test "a reload gives no film back" {
  tab = open_detective()
  rates = rates_by_use(tab)
  tab.click("Film at {rates[1]}")
  reload_detective(tab)
  expect tab.has_text(css(".side"), "1 film left.")
  prove_with(tab, 1)
  expect tally(tab) == ["1", "0"]
}

// Hers comes back even if it's Y, which looks just like X.
test "her own mystery waits while she plays a linked one, which isn't kept" {
  named = each(five_markings, code_of_y)
  tab = open_kept(named)
  expect tab.count(css(".camera-a .screen .marking")) == if named == five_markings { 5 } else { 4 }
  tab.click("Film at {dial(tab)[0]}")
  hers = films(tab)

  tab.visit(mystery_x)
  expect tab.is_visible(mystery_practice) and is_fresh(tab)
  tab.click("Film at 8")
  tab.reload()
  expect tab.is_visible(mystery_practice) and is_fresh(tab)
  tab.click("Film at 8")
  if each(true, false) {
    accuse(tab, "34")
    expect verdict_word(tab) == "Lucky"
    tab.click("Next mystery")
  } else {
    tab.visit("/")
    tab.click("Detective")
  }

  expect link_code(tab) == named and films(tab) == hers and not tab.is_visible(mystery_practice)
  prove_with(tab, 1)
  expect tally(tab) == ["1", "0"]
}

test "a linked mystery never becomes hers, even if she has none" {
  tab = open_tab(mystery_x)
  tab.click("Film at 14")
  tab.click("Cross out 7")
  expect tab.stored_keys(:local) == []
  tab.visit("/")
  tab.click("Detective")
  expect is_fresh(tab) and link_code(tab) != code_of_x
}

test "a damaged mystery gives way to a new one, with no notice and no loss" {
  tab = come_back(scored)
  expect tally(tab) == ["3 of 18", "2", "4"]
  tab.click("Detective")
  expect is_fresh(tab) and tally(tab) == ["2", "1"]
  tab.click("Film at {dial(tab)[0]}")
  tab.store(:local, "mystery", each("", "[", "null", "\{}", `{"code":"pnrhjhcw"}`))
  tab.reload()
  expect tally(tab) == ["3 of 18", "2", "4"] and not has_notice(tab)
  tab.click("Detective")
  expect is_fresh(tab) and tally(tab) == ["2", "1"] and not has_notice(tab)
  expect tab.stored(:local, "progress") == scored
  expect tab.stored_keys(:local) == ["backups", "mystery", "progress"]

  named = link_code(tab)
  reload_detective(tab)
  expect link_code(tab) == named
}

test "damaged progress doesn't cost her the mystery" {
  tab = open_detective()
  tab.click("Film at {dial(tab)[0]}")
  hers = films(tab)
  tab.store(:local, "progress", "[")
  reload_detective(tab)
  expect films(tab) == hers and has_notice(tab)
}
