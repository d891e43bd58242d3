// Tests of the page as a whole.
import test_tabs { BrowserTab, css, open_tab, wait }
import ./helpers {
  accuse, deduce, meters, mystery_x, open_filmed, open_lab, open_level, pick, prove_with,
}

with test_tabs

// Whether both screens show a whole disc, with nothing added, faded or recolored.
fn is_steady(tab: BrowserTab, shape_count: Int) -> Bool {
  tab.count(css(".screen .face[fill='url(#frost)']")) == 2
    and tab.count(css(".screen .marking")) == 12
    and tab.count(css(".screen *")) == shape_count
    and tab.count(css(".screen[style], .screen [style], .screen [opacity]")) == 0
}

test "no frame between snapshots is blank, faded or covered" {
  tab = open_lab(59, 6, 20, 3)
  shape_count = tab.count(css(".screen *"))
  always(() => is_steady(tab, shape_count), () => wait(1s))
}

test "every screen fits a small phone" {
  set_time_limit(120s)
  tab = open_tab("/")
  tab.resize(320, 640)
  for step in [
    "Speed 6",
    "Lab",
    "Puzzles",
    "Level 5",
    "Take a hint",
    css("li:first-child .choice"),
  ] {
    tab.click(step)
    expect not tab.overflows_horizontally(css("html"))
    expect not tab.overflows_horizontally(css(".side"))
  }
}

test "a double click neither skips the replay nor answers the next puzzle" {
  set_time_limit(120s)
  tab = open_level(each(1, 6))
  tab.resize(1280, 1200)
  asked = tab.bounding_boxes(css(".choice")) + [tab.bounding_box("Take a hint")]
  pick(tab, deduce(tab))
  next = tab.bounding_box("Next puzzle")
  expect not asked.any(box => box.overlaps(next))
}

test "a double click neither skips a mystery's verdict nor spends a film on the next" {
  set_time_limit(120s)
  tab = open_filmed(mystery_x, [14])
  tab.resize(1280, 1200)
  asked = tab.bounding_boxes(css(".side button"))
  accuse(tab, "34")
  next = tab.bounding_box("Next mystery")
  expect not asked.any(box => box.overlaps(next))
}

test "on a paused page, X can be proved from its filmstrips and meters" {
  tab = open_tab(mystery_x)
  tab.click("Pause")
  prove_with(tab, 1)
  expect meters(tab) == ["+1 marking a second", "−4 markings a second"]
  expect tab.is_visible("Proved: it's 34.") and tab.is_visible("Play replay")
}

test "the keyboard keeps its place when the choices and the Next button go" {
  tab = open_level(1)
  tab.press_in("{deduce(tab)} turns a second", "enter")
  expect tab.is_focused(css(".side"))
  tab.press_in("Next puzzle", "enter")
  expect tab.is_focused(css(".side"))
}

test "clicking about at random breaks nothing" {
  set_time_limit(120s)
  tab = open_tab(each("/", "/?puzzle=5-7", mystery_x))
  tab.set_frame_rate(4)
  tab.run_random_steps(80)
}

const source_files = embed "../src/"
const shared_styles = embed "../style.css"
const html_page = embed "../index.html"

// The lines of a file that could make something move, fade or glow by itself.
fn lines_with_effects(file: [u8]) -> List<Text> {
  text = file.utf8_lossy().lower_ascii()
  words = ["animation", "keyframes", "transition", "filter", "blend"]
  text.lines().filter(line => words.any(word => line.contains(word))).map(line => copy line.trim())
}

// The scripts in test/ film only some scenes, for a second each. This also catches an effect that
// waits for a hover, a delay or a media query. Before you add a line here, film a scene that has
// it.
test "the only effects in the style sheets are the real disc's slow bobbing and mist" {
  var found = lines_with_effects(shared_styles) + lines_with_effects(html_page)
  for (name, file) in source_files {
    if name.ends_with(".css") { found.append(lines_with_effects(file)) }
  }

  expect found == [
    `.floating { animation: bob 3.2s ease-in-out infinite alternate }`,
    `.mist { opacity: 0; animation: sink 6s linear infinite }`,
    `.mist:nth-of-type(2) { animation-delay: -3s }`,
    `.mist:nth-of-type(3) { animation-delay: -1.5s }`,
    `.mist:nth-of-type(4) { animation-delay: -4.5s }`,
    `:global(.paused) :is(.floating, .mist) { animation-play-state: paused }`,
    `@keyframes bob { to { transform: translatey(-6px) } }`,
    `@keyframes sink { 35% { opacity: 0.7 } to { transform: translatey(46px) } }`,
  ]
}

// Where a drawing's one marking lies from its hub, to the nearest quarter of the clock.
fn hour_of_marking(tab: BrowserTab, drawing: Str) -> Int {
  (hub, marking) =
    (tab.bounding_box(css("{drawing} .hub")), tab.bounding_box(css("{drawing} .marking")))
  right = marking.x + marking.width / 2.0 - (hub.x + hub.width / 2.0)
  down = marking.y + marking.height / 2.0 - (hub.y + hub.height / 2.0)
  if right.abs() > down.abs() {
    return if right > 0.0 { 3 } else { 9 }
  }

  if down > 0.0 { 6 } else { 12 }
}

// The other tests read the angles in the markup, which a style sheet could mirror or override.
test "as it's laid out, a quarter turn forward takes the marking to three o'clock" {
  set_time_limit(120s)
  tab = open_lab(1, 1, 4, 4)
  tab.resize(each(1280, 390), 800)
  wait(270ms)
  tab.type("Moment in the replay", "1000000")
  for drawing in [
    ".rig",
    ".camera-a .screen",
    ".camera-b .screen",
    ".camera-a .replay-disc",
    ".camera-b .replay-disc",
  ] {
    expect hour_of_marking(tab, drawing) == 3
  }

  expect [1, 2, 3, 4, 5].map(n => hour_of_marking(tab, ".camera-a .filmstrip > :nth-child({n})"))
    == [12, 3, 6, 9, 12]
}
