// The kept mystery when the browser has no room for it. test/full_storage.mjs has the cases in
// which there's room for either it or her progress, but not for both.
import test_tabs { open_blank_tab }
import ./helpers {
  accuse, code_of_x, code_of_y, crosses, deduce, dial, films, has_notice, investigate, is_fresh,
  link_code, open_detective, open_kept, pick, rates_by_use, reload_detective, suspects, tally,
  verdict_word, x_filmed_twice,
}

with test_tabs

test "with the storage full, she plays as she did before" {
  tab = open_blank_tab()
  tab.set_storage_full(each(true, false))
  tab.visit("/")
  tab.click("Detective")
  tab.set_storage_full(true)
  named = link_code(tab)
  [speed] = investigate(tab, rates_by_use(tab)[..1]) else panic("no rate was sure")
  tab.click("Cross out {suspects(tab)[0]}")
  expect films(tab).size == 1 and crosses(tab).size == 1 and not has_notice(tab)
  accuse(tab, "{speed}")
  expect verdict_word(tab) == "Proved" and tally(tab) == ["1", "1"]
  tab.click("Next mystery")
  expect is_fresh(tab) and link_code(tab) != named
}

test "a mystery that has been answered or filmed with the storage full doesn't come back" {
  tab = open_detective()
  named = link_code(tab)
  tab.set_storage_full(true)
  reload_detective(tab)
  reload_detective(tab)
  expect link_code(tab) == named
  if each(true, false) { accuse(tab, "7") } else { tab.click("Film at {dial(tab)[0]}") }
  reload_detective(tab)
  expect is_fresh(tab) and link_code(tab) != named
}

test "a mystery is kept again once there's room" {
  tab = open_detective()
  tab.set_storage_full(true)
  tab.click("Film at {dial(tab)[0]}")
  tab.set_storage_full(false)
  tab.click("Film at {dial(tab)[1]}")
  reload_detective(tab)
  expect films(tab).size == 2
}

test "a mystery that couldn't be kept belongs to one tab, and doesn't push out the other's" {
  (one, other) = (open_kept(code_of_x), open_detective())
  one.set_storage_full(true)
  one.click("Film at 14")
  one.set_storage_full(false)
  other.click("Film at {dial(other)[0]}")
  (named, hers) = (link_code(other), films(other))
  one.click("Cross out 7")
  accuse(one, "34")
  expect tally(one) == ["1", "1"] and named != code_of_x
  reload_detective(other)
  expect link_code(other) == named and films(other) == hers
}

test "a sleeping tab that makes room for a star doesn't get back a mystery that she has answered" {
  tab = open_kept(code_of_x)
  tab.click("Film at 14")
  is_answered = each(true, false)
  if is_answered {
    tab.store(:local, "mystery", x_filmed_twice.replace(code_of_x, code_of_y), is_heard: false)
  }

  tab.set_storage_full(true)
  tab.click("Puzzles")
  pick(tab, deduce(tab))
  expect tally(tab) == ["1 of 18", "1", "1"]
  tab.click("Detective")
  accuse(tab, "34")
  expect tally(tab) == if is_answered { ["0", "0"] } else { ["1", "1"] }
}
