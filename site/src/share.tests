import test_tabs { css, open_tab }
import ./helpers { deduce, meters, offered, open_level, pick }

with test_tabs

test "a friend who follows the link gets the same puzzle, unanswered" {
  tab = open_level(4)
  puzzle = (offered(tab), meters(tab))
  pick(tab, deduce(tab))
  tab.click("Copy link")
  expect tab.is_visible("Copied a link to this puzzle.")
  query = (tab.copied() else "").cut('?').1 else panic("the link has no query")

  friend = open_tab("/?{query}", browser: "friend")
  expect friend.is_visible("Crowded rim") and friend.is_visible("? turns a second")
  expect (offered(friend), meters(friend)) == puzzle
}

test "a linked puzzle outlasts a reload, until it's answered or left" {
  tab = open_tab("/?puzzle=3-7")
  choices = offered(tab)
  tab.reload()
  expect offered(tab) == choices
  if each(true, false) { pick(tab, deduce(tab)) } else { tab.click("Level 1") }
  expect tab.address() == "/"
}

test "a mangled link opens the page as usual" {
  tab = open_tab("/?puzzle=9-x")
  expect tab.texts(css(".title")) == ["Make it stand still"]
}
