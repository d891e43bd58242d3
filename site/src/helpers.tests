// What the page tests share.
import test_tabs { BrowserTab, css, open_blank_tab, open_tab, wait }

// Opens the lab with these settings, and with its clock and its replay at their start.
pub fn open_lab(speed: Int, markings: Int, rate_a: Int, rate_b: Int) -> BrowserTab {
  tab = open_tab("/")
  tab.click("Pause")
  tab.click("Lab")
  tab.type("Turns a second", "{speed}")
  tab.type("Markings", "{markings}")
  tab.type("Camera A's snapshots a second", "{rate_a}")
  tab.type("Camera B's snapshots a second", "{rate_b}")
  wait(1s)  // The lab takes a moment to follow so many changes, and then rests.
  for step in ["Learn", "Resume", "Lab"] { tab.click(step) }
  tab
}

// The angle by which a part of a drawing is turned.
pub fn degrees(tab: BrowserTab, selector: Str) -> F64 {
  transform = tab.attribute(css(selector), "transform") else panic("{selector} isn't turned")
  transform.replace("rotate(", "").replace(")", "").to_float() else panic("it has another form")
}

pub fn open_level(level: Int) -> BrowserTab {
  tab = open_tab("/")
  tab.click("Puzzles")
  tab.click("Level {level}")
  tab
}

fn leading_number(text: Str) -> Int {
  text.replace("−", "-").cut(' ').0.to_int() else panic("{text} doesn't begin with a number")
}

pub fn offered(tab: BrowserTab) -> List<Int> { tab.texts(css(".choice > b")).map(leading_number) }

// The offered speeds that would put a camera's second snapshot where its filmstrip shows it. This
// goes by the drawing alone, as a player would.
pub fn fitting(tab: BrowserTab, camera: Str) -> List<Int> {
  fitting_among(tab, camera, offered(tab))
}

pub fn fitting_among(tab: BrowserTab, camera: Str, speeds: [Int]) -> List<Int> {
  rate = leading_number(tab.texts(css(".monitor.{camera} .rate"))[0])
  gap = 360.0 / F64(tab.count(css(".{camera} .screen .marking")))
  drawn = degrees(tab, ".{camera} .filmstrip > :nth-child(2) .pattern")
  speeds.filter(speed => {
    gaps_apart = (360.0 * F64(speed) / F64(rate) - drawn) / gap
    (gaps_apart - gaps_apart.round()).abs() < 0.001
  })
}

pub fn deduce(tab: BrowserTab) -> Int {
  for_b = fitting(tab, "camera-b")
  [speed] = fitting(tab, "camera-a").filter(speed => for_b.has(speed))
    else panic("there isn't exactly one speed that fits both cameras")
  speed
}

pub fn a_wrong_choice(tab: BrowserTab) -> Int {
  answer = deduce(tab)
  offered(tab).first_where(speed => speed != answer) else panic("no choice is wrong")
}

pub fn pick(tab: BrowserTab, speed: Int) { tab.click("{speed} turns a second") }

pub fn meters(tab: BrowserTab) -> List<Text> { tab.texts(css(".meter b")) }

pub fn tally(tab: BrowserTab) -> List<Text> { tab.texts(css(".tally b")) }

pub fn stars_shown(tab: BrowserTab) -> List<Int> {
  List.filled_by(6, index => tab.count(css("[aria-label='Level {index + 1}'] .earned")))
}

// Opens the page for a player whose browser has this text as her progress.
pub fn come_back(saved: Str, address: Str = "/") -> BrowserTab {
  tab = open_blank_tab()
  tab.store(:local, "progress", saved)
  tab.visit(address)
  tab
}

// The ticket's mysteries. X's speed is 34, and Y's is 52.
pub const mystery_x = "/?mystery=pnrhjhcw"
pub const mystery_y = "/?mystery=zhcxpgrv"

pub fn open_filmed(address: Str, rates: [Int]) -> BrowserTab {
  tab = open_tab(address)
  for rate in rates { tab.click("Film at {rate}") }
  tab
}

pub fn suspects(tab: BrowserTab) -> List<Int> { tab.texts(css(".suspect b")).map(leading_number) }

pub fn accuse(tab: BrowserTab, typed: Str) {
  tab.type("The real speed, in turns a second", typed)
  tab.click("Answer")
}

// The dial's rates, with the sure one first. It's worked out from the page, as a player would.
pub fn rates_by_use(tab: BrowserTab) -> List<Int> {
  markings = tab.count(css(".camera-a .screen .marking"))
  speeds = suspects(tab)
  tab.texts(css(".pad.camera-b button"))
    .map(leading_number)
    .sorted_by(rate => -Set.of(speeds.map(speed => speed * markings % rate)).size)
}

// Films at these rates, and returns the suspects that fit all their filmstrips.
pub fn investigate(tab: BrowserTab, rates: [Int]) -> List<Int> {
  var left = suspects(tab)
  for rate in rates {
    tab.click("Film at {rate}")
    left = fitting_among(tab, "camera-b", left)
  }

  left
}

pub fn prove_with(tab: BrowserTab, film_count: Int) {
  [speed] = investigate(tab, rates_by_use(tab)[..film_count]) else panic("no rate was sure")
  accuse(tab, "{speed}")
}
