import random
import test_tabs { BrowserTab, css, open_blank_tab, open_tab, wait }
import ./helpers {
  a_wrong_choice, accuse, deduce, investigate, pick, rates_by_use, suspects, tally,
}

with test_tabs

type Texts = List<(Text, Text)>

fn stored_texts(tab: BrowserTab) -> Texts {
  tab.stored_keys(:local).map(key => (copy key, tab.stored(:local, key) else panic("it's listed")))
}

// A killed browser keeps its files, but its texts go back to when it last wrote them to disk.
fn kill(tabs: [BrowserTab], on_disk: Texts) {
  for tab in tabs { tab.close() }
  blank = open_blank_tab()
  for key in blank.stored_keys(:local) { blank.store(:local, key, none) }
  for (key, text) in on_disk { blank.store(:local, key, text) }
  blank.close()
}

fn visit() -> BrowserTab {
  tab = open_tab("/")
  tab.click("Pause")  // This only makes the waits quicker.
  tab
}

// All that a new visit finds, from the screen that it opens on to her mystery's code.
fn survey(tab: BrowserTab) -> List<Text> {
  var found = tab.texts(css(".title"))
  tab.click("Puzzles")
  found += tally(tab) + tab.texts(css(".title"))
  tab.click("Detective")
  tab.click("Copy link")
  found
    + tab.texts(css(".side"))
    + tab.texts(css(".crossed b, .pad.camera-b [aria-pressed='true']"))
    + [(tab.copied() else "").cut('=').1 else panic("the link has no code")]
}

type Step = lessons | star | miss | film | cross | answer

fn play(tab: BrowserTab, step: Step, choice: Int) {
  tab.click(if step is :star | :miss { "Puzzles" } else { "Detective" })
  match step {
    :lessons => for label in ["Learn", "Lesson 4", "Speed 9", "On to the puzzles"] {
      tab.click(label)
    }
    :star | :miss => pick(tab, if step == :star { deduce(tab) } else { a_wrong_choice(tab) })
    :film => tab.click("Film at {rates_by_use(tab)[choice]}")
    :cross => tab.click("Cross out {suspects(tab)[choice]}")
    :answer => accuse(tab, "{investigate(tab, [rates_by_use(tab)[choice]])[0]}")
  }

  if tab.count(css(".verdict")) > 0 { tab.click(css(".side .primary")) }
}

test "whatever two tabs did, and whenever the disk was written, a kill costs her nothing" {
  set_time_limit(120s)
  var rng = random.new(each(1..=6))
  var tabs = [visit(), visit()], on_disk: Texts = []
  for _ in 0..4 {
    for _ in 0..=rng.below(5) {
      if rng.below(4) == 0 { on_disk = stored_texts(tabs[0]) }
      play(tabs[rng.below(2)], Step.all[rng.below(Step.all.size)], rng.below(2))
    }

    witness = visit()
    expected = survey(witness)
    wait(2s)
    kill([tabs[0], tabs[1], witness], on_disk)
    tabs = [visit(), visit()]
    wait(2s)
    for tab in tabs { expect survey(tab) == expected }
  }
}
