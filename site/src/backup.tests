import random
import test_tabs { BrowserTab, css, open_blank_tab, open_tab, wait }
import ./helpers {
  a_wrong_choice, accuse, code_of_x, come_back, deduce, films, has_notice, investigate, link_code,
  mystery_y, pick, rates_by_use, scored, suspects, tally, x_filmed_once,
}

with test_tabs

type Texts = List<(Text, Text)>

fn stored_texts(tab: BrowserTab) -> Texts {
  tab.stored_keys(:local).map(key => (copy key, tab.stored(:local, key) else panic("it's listed")))
}

// A killed browser keeps its files, but its texts go back to when it last wrote them to disk.
fn kill(tabs: [BrowserTab], on_disk: Texts) {
  for tab in tabs { tab.close() }
  blank = open_blank_tab()
  for key in blank.stored_keys(:local) { blank.store(:local, key, none) }
  for (key, text) in on_disk { blank.store(:local, key, text) }
  blank.close()
}

fn visit() -> BrowserTab {
  tab = open_tab("/")
  tab.click("Pause")  // This only makes the waits quicker.
  tab
}

// All that a new visit finds, from the screen that it opens on to her mystery's code.
fn survey(tab: BrowserTab) -> List<Text> {
  var found = tab.texts(css(".title"))
  tab.click("Puzzles")
  found += tally(tab) + tab.texts(css(".title"))
  tab.click("Detective")
  found
    + tab.texts(css(".side"))
    + tab.texts(css(".crossed b, .pad.camera-b [aria-pressed='true']"))
    + [link_code(tab)]
}

type Step = lessons | star | miss | film | cross | answer

fn play(tab: BrowserTab, step: Step, choice: Int) {
  tab.click(if step is :star | :miss { "Puzzles" } else { "Detective" })
  match step {
    :lessons => for label in ["Learn", "Lesson 4", "Speed 9", "On to the puzzles"] {
      tab.click(label)
    }
    :star | :miss => pick(tab, if step == :star { deduce(tab) } else { a_wrong_choice(tab) })
    :film => tab.click("Film at {rates_by_use(tab)[choice]}")
    :cross => tab.click("Cross out {suspects(tab)[choice]}")
    :answer => accuse(tab, "{investigate(tab, [rates_by_use(tab)[choice]])[0]}")
  }

  if tab.count(css(".verdict")) > 0 { tab.click(css(".side .primary")) }
}

test "whatever two tabs did, and whenever the disk was written, a kill costs her nothing" {
  set_time_limit(120s)
  var rng = random.new(each(1..=4))
  var tabs = [visit(), visit()], on_disk: Texts = []
  for _ in 0..4 {
    for _ in 0..=rng.below(5) {
      if rng.below(4) == 0 { on_disk = stored_texts(tabs[0]) }
      play(tabs[rng.below(2)], Step.all[rng.below(Step.all.size)], rng.below(2))
    }

    witness = visit()
    expected = survey(witness)
    wait(2s)
    kill([tabs[0], tabs[1], witness], on_disk)
    tabs = [visit(), visit()]
    wait(2s)
    for tab in tabs { expect survey(tab) == expected }
  }
}

// A page from before there were backups saved these.
const old_saves: Texts = [("progress", scored), ("mystery", x_filmed_once)]

fn open_with_old_saves() -> BrowserTab { come_back(scored, notes: x_filmed_once) }

fn prove_x(tab: BrowserTab) {
  for step in ["Detective", "Film at 14"] { tab.click(step) }
  accuse(tab, "34")
}

test "what an older page saved carries over, and a kill doesn't bring its mystery back" {
  tab = open_with_old_saves()
  expect tab.is_visible("Twins") and tally(tab) == ["3 of 18", "2", "4"] and not has_notice(tab)
  tab.click("Detective")
  expect films(tab) == ["Film at 8: 0 markings a second"]
  expect tab.has_text(css(".side"), "1 film left.")
  prove_x(tab)
  expect tally(tab) == ["3", "1"]

  kill([tab], old_saves)
  later = visit()
  expect survey(later).last() != code_of_x and tally(later) == ["3", "1"] and not has_notice(later)
}

test "after a kill, the page opens on the level that she had reached" {
  tab = visit()
  for _ in 0..4 { play(tab, :star, 0) }
  kill([tab], [])
  later = visit()
  expect later.texts(css(".title")) == ["Twins"] and tally(later) == ["4 of 18", "4", "4"]
}

test "a kill doesn't give her back a streak that a wrong answer ended" {
  saved = `{"has_learned":true,"stars":{"single":1},"streak":5,"best_streak":5}`
  tab = come_back(saved)
  tab.click("Pause")
  wait(8s)
  pick(tab, a_wrong_choice(tab))
  wait(2s)
  kill([tab], [("progress", saved)])
  expect tally(visit()) == ["1 of 18", "0", "5"]
}

test "after a kill, a link still opens what it names, and her own mystery waits" {
  tab = open_with_old_saves()
  for step in ["Detective", "Film at 12"] { tab.click(step) }
  kill([tab], old_saves)
  link = each("/?puzzle=4-77", mystery_y)
  later = open_tab(link)
  later.click("Copy link")
  expect (later.copied() else "").ends_with(link) and later.has_text(css(".side"), "Practice")
  later.visit("/")
  later.click("Detective")
  expect films(later).size == 2
}

test "a backup never undoes what an older page has saved since" {
  tab = open_with_old_saves()
  prove_x(tab)
  tab.close()
  later = come_back(scored.replace(`"single":3`, `"single":3,"twins":2`))
  expect tally(later) == ["5 of 18", "2", "4"]
}

test "a damaged backup or count costs her nothing, and the next kill doesn't either" {
  tab = open_with_old_saves()
  if each(true, false) {
    tab.store_file("backup", each("", "[", "\{}", `{"count":-1}`).bytes)
  } else {
    tab.store(:local, "backups", each("x", "-1", "4294967295", "99999999999999999999"))
  }

  tab.reload()
  expect tally(tab) == ["3 of 18", "2", "4"] and not has_notice(tab)
  prove_x(tab)
  tab.click("Next mystery")
  kill([tab], old_saves)
  later = visit()
  later.click("Detective")
  expect tally(later) == ["3", "1"]
}

test "a mystery that she answered stays gone, even if there's no room to put the next one back" {
  tab = open_with_old_saves()
  prove_x(tab)
  tab.click("Next mystery")
  kill([tab], old_saves)
  later = open_blank_tab()
  later.set_storage_full(true)
  later.visit("/")
  expect survey(later).last() != code_of_x
}
