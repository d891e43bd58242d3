// Tests of the page as a whole.
import test_tabs { BrowserTab, css, open_tab, wait }
import ./helpers { deduce, open_lab, open_level, pick }

with test_tabs

// Whether both screens show a whole disc, with nothing added, faded or recolored.
fn is_steady(tab: BrowserTab, shape_count: Int) -> Bool {
  tab.count(css(".screen .face[fill='url(#frost)']")) == 2
    and tab.count(css(".screen .marking")) == 12
    and tab.count(css(".screen *")) == shape_count
    and tab.count(css(".screen[style], .screen [style], .screen [opacity]")) == 0
}

test "no frame between snapshots is blank, faded or covered" {
  tab = open_lab(59, 6, 20, 3)
  shape_count = tab.count(css(".screen *"))
  always(() => is_steady(tab, shape_count), () => wait(1s))
}

test "every screen fits a small phone" {
  set_time_limit(120s)
  tab = open_tab("/")
  tab.resize(320, 640)
  for step in [
    "Speed 6",
    "Lab",
    "Puzzles",
    "Level 5",
    "Take a hint",
    css("li:first-child .choice"),
  ] {
    tab.click(step)
    expect not tab.overflows_horizontally(css("html"))
    expect not tab.overflows_horizontally(css(".side"))
  }
}

test "a double click neither skips the replay nor answers the next puzzle" {
  set_time_limit(120s)
  tab = open_level(each(1, 6))
  tab.resize(1280, 1200)
  asked = tab.bounding_boxes(css(".choice")) + [tab.bounding_box("Take a hint")]
  pick(tab, deduce(tab))
  next = tab.bounding_box("Next puzzle")
  expect not asked.any(box => box.overlaps(next))
}

test "the keyboard keeps its place when the choices and the Next button go" {
  tab = open_level(1)
  tab.press_in("{deduce(tab)} turns a second", "enter")
  expect tab.is_focused(css(".side"))
  tab.press_in("Next puzzle", "enter")
  expect tab.is_focused(css(".side"))
}

test "clicking about at random breaks nothing" {
  set_time_limit(120s)
  tab = open_tab(each("/", "/?puzzle=5-7"))
  tab.set_frame_rate(4)
  tab.run_random_steps(80)
}
