import test_tabs { css, open_tab }
import ./helpers {
  accuse, code_of_x, come_back, deduce, link_code, meters, mystery_practice, mystery_x, offered,
  open_detective, open_level, pick, puzzle_practice, suspects, tally, verdict_word,
}

with test_tabs

test "a friend who follows the link gets the same puzzle, unanswered" {
  tab = open_level(4)
  puzzle = (offered(tab), meters(tab))
  pick(tab, deduce(tab))
  tab.click("Copy link")
  expect tab.is_visible("Copied a link to this puzzle.")
  query = (tab.copied() else "").cut('?').1 else panic("the link has no query")

  friend = open_tab("/?{query}", browser: "friend")
  expect friend.is_visible("Crowded rim") and friend.is_visible("? turns a second")
  expect (offered(friend), meters(friend)) == puzzle
}

// ticket.tests runs as native code, and this runs the JavaScript that a friend's browser gets.
test "the page opens the puzzles that ticket.tests has recorded" {
  (code, title, choices, answer) = each(
    ("1-0", "One marking", "12 22 26", 12),
    ("2-999999", "Twins", "21 26 27 36", 36),
    ("3-8", "Trefoil", "8 14 24 34", 14),
    ("4-999999", "Crowded rim", "10 22 24 31 40", 31),
    ("5-8", "Snowflake", "9 16 23 27 30 38", 16),
    ("6-0", "By eye", "8 14 23 33 38", 23),
  )

  tab = open_tab("/?puzzle={code}")
  expect tab.is_visible(title) and tab.texts(css(".choice > b")).join(" ") == choices
  tab.click("Copy link")
  expect (tab.copied() else "").ends_with("/?puzzle={code}")
  pick(tab, answer)
  expect tab.is_visible("Yes, it's {answer}.")
}

test "a link opens the same puzzle for a player who has stars of her own" {
  tab = open_level(2)
  pick(tab, deduce(tab))
  tab.visit("/?puzzle=5-8")
  expect offered(tab) == [9, 16, 23, 27, 30, 38] and deduce(tab) == 16
}

test "a linked puzzle outlasts a reload, until it's answered or left" {
  tab = open_tab("/?puzzle=3-7")
  choices = offered(tab)
  tab.reload()
  expect offered(tab) == choices
  if each(true, false) { pick(tab, deduce(tab)) } else { tab.click("Level 1") }
  expect tab.address() == "/"
}

test "a mangled link opens the page as usual" {
  tab = open_tab("/?puzzle=9-x")
  expect tab.texts(css(".title")) == ["Make it stand still"]
}

test "one link wins nothing, however often it's opened" {
  tab = open_tab("/?puzzle=4-77")
  tab.click("Take a hint")
  tab.reload()
  for _ in 0..3 {
    was_told = tab.is_visible(puzzle_practice)
    pick(tab, 35)
    expect tally(tab) == ["0 of 18", "0", "0"] and tab.count(css(".milestone")) == 0
    expect was_told and tab.is_visible(puzzle_practice) and tab.is_visible("Yes, it's 35.")
    tab.visit("/?puzzle=4-77")
  }
}

test "a miss on a link costs nothing, and the next puzzle counts, even once its link is copied" {
  saved = `{"stars":{"single":3,"twins":3,"crowd":1},"streak":4,"best_streak":7}`
  tab = come_back(saved, address: "/?puzzle=4-77")
  pick(tab, 22)
  expect tally(tab) == ["7 of 18", "4", "7"] and tab.is_visible(puzzle_practice)
  tab.click("Next puzzle")
  tab.click("Copy link")
  expect tab.is_visible("Crowded rim") and not tab.is_visible(puzzle_practice)
  pick(tab, deduce(tab))
  expect tally(tab) == ["8 of 18", "5", "7"] and not tab.is_visible(puzzle_practice)
}

test "a hint promises a star only where there's one to win" {
  (address, terms) = each(
    ("/?puzzle=4-77", "A hint costs nothing in practice."),
    ("/?puzzle=4-x", "You can still earn the star, but your streak won't grow."),
  )

  tab = open_tab(address)
  tab.click("Puzzles")
  expect tab.attribute("Take a hint", "data-tip") == terms
  tab.click("Take a hint")
  expect tab.texts(css(".side p[role='status']"))
    == ["The map shows what camera A allows. The rest is up to camera B. {terms}"]
}

test "a friend who follows a mystery's link gets it as practice, with nothing filmed" {
  tab = open_detective()
  opening = (suspects(tab), meters(tab), tab.texts(css(".pad button")))
  tab.click(css(".pad.camera-b button:nth-of-type(1)"))
  tab.click("Copy link")
  expect tab.is_visible("Copied a link to this mystery.") and not tab.is_visible(mystery_practice)
  query = (tab.copied() else "").cut('?').1 else panic("the link has no query")

  friend = open_tab("/?{query}", browser: "friend")
  expect (suspects(friend), meters(friend), friend.texts(css(".pad button"))) == opening
  expect friend.is_visible(mystery_practice)
  friend.click("Copy link")
  expect (friend.copied() else "").ends_with("/?{query}")
}

test "a mangled mystery link is ignored" {
  tab = open_tab("/?mystery=" + each("", "pnrhjhc", "pnrhjhcx", "34", "%ff"))
  expect tab.texts(css(".title")) == ["Make it stand still"]
  tab.click("Detective")
  expect suspects(tab).size >= 5 and not tab.is_visible(mystery_practice)
}

test "a link to a mystery or a puzzle leaves the other tab counting" {
  tab = open_tab(mystery_x)
  tab.click("Puzzles")
  pick(tab, deduce(tab))
  expect tally(tab) == ["1 of 18", "1", "1"] and tab.address() == mystery_x
  tab.visit("/?puzzle=4-77")
  tab.click("Detective")
  expect not tab.is_visible(mystery_practice)
}

test "a link to both a puzzle and a mystery makes both practice" {
  tab = open_tab("/?puzzle=4-77&mystery={code_of_x}")
  expect tab.is_visible(mystery_practice) and link_code(tab) == code_of_x
  tab.click("Puzzles")
  expect tab.is_visible(puzzle_practice) and link_code(tab) == "4-77"
  pick(tab, 35)
  expect tally(tab) == ["0 of 18", "0", "0"] and tab.address() == "/"

  tab.click("Detective")
  expect tab.is_visible(mystery_practice) and link_code(tab) == code_of_x
  tab.click("Film at 14")
  accuse(tab, "34")
  expect verdict_word(tab) == "Proved" and tally(tab) == ["0", "0"]
}
