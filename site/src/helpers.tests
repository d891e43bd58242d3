// What the page tests share.
import test_tabs { BrowserTab, css, open_blank_tab, open_tab, wait }

pub const answer_field = "The real speed, in turns a second"
pub const refusal = "Give a whole number from 7 to 60."
pub const damage_notice = "Some saved progress couldn't be read."
pub const puzzle_practice = "Practice: a linked puzzle doesn't count"
pub const mystery_practice = "Practice: a linked mystery doesn't count"

// Opens the lab with these settings, and with its clock and its replay at their start.
pub fn open_lab(speed: Int, markings: Int, rate_a: Int, rate_b: Int) -> BrowserTab {
  tab = open_tab("/")
  tab.click("Pause")
  tab.click("Lab")
  tab.type("Turns a second", "{speed}")
  tab.type("Markings", "{markings}")
  tab.type("Camera A's snapshots a second", "{rate_a}")
  tab.type("Camera B's snapshots a second", "{rate_b}")
  wait(1s)  // The lab takes a moment to follow so many changes, and then rests.
  for step in ["Learn", "Resume", "Lab"] { tab.click(step) }
  tab
}

// The angle by which a part of a drawing is turned.
pub fn degrees(tab: BrowserTab, selector: Str) -> F64 {
  transform = tab.attribute(css(selector), "transform") else panic("{selector} isn't turned")
  transform.replace("rotate(", "").replace(")", "").to_float() else panic("it has another form")
}

pub fn open_level(level: Int) -> BrowserTab {
  tab = open_tab("/")
  tab.click("Puzzles")
  tab.click("Level {level}")
  tab
}

fn leading_number(text: Str) -> Int {
  text.replace("−", "-").cut(' ').0.to_int() else panic("{text} doesn't begin with a number")
}

pub fn offered(tab: BrowserTab) -> List<Int> { tab.texts(css(".choice > b")).map(leading_number) }

// The offered speeds that would put a camera's second snapshot where its filmstrip shows it. This
// goes by the drawing alone, as a player would.
pub fn fitting(tab: BrowserTab, camera: Str) -> List<Int> {
  fitting_among(tab, camera, offered(tab))
}

pub fn fitting_among(tab: BrowserTab, camera: Str, speeds: [Int]) -> List<Int> {
  rate = leading_number(tab.texts(css(".monitor.{camera} .rate"))[0])
  gap = 360.0 / F64(tab.count(css(".{camera} .screen .marking")))
  drawn = degrees(tab, ".{camera} .filmstrip > :nth-child(2) .pattern")
  speeds.filter(speed => {
    gaps_apart = (360.0 * F64(speed) / F64(rate) - drawn) / gap
    (gaps_apart - gaps_apart.round()).abs() < 0.001
  })
}

pub fn deduce(tab: BrowserTab) -> Int {
  for_b = fitting(tab, "camera-b")
  [speed] = fitting(tab, "camera-a").filter(speed => for_b.has(speed))
    else panic("there isn't exactly one speed that fits both cameras")
  speed
}

pub fn a_wrong_choice(tab: BrowserTab) -> Int {
  answer = deduce(tab)
  offered(tab).first_where(speed => speed != answer) else panic("no choice is wrong")
}

pub fn pick(tab: BrowserTab, speed: Int) { tab.click("{speed} turns a second") }

pub fn meters(tab: BrowserTab) -> List<Text> { tab.texts(css(".meter b")) }

pub fn tally(tab: BrowserTab) -> List<Text> { tab.texts(css(".tally b")) }

pub fn stars_shown(tab: BrowserTab) -> List<Int> {
  List.filled_by(6, index => tab.count(css("[aria-label='Level {index + 1}'] .earned")))
}

pub fn has_notice(tab: BrowserTab) -> Bool {
  tab.texts(css("[role='alert']")).any(text => not text.is_blank())
}

// The code in the link that she copies. A mystery's stands for all of it, speed and all.
pub fn link_code(tab: BrowserTab) -> Text {
  tab.click("Copy link")
  (tab.copied() else "").cut('=').1 else panic("the link has no code")
}

// The progress of a player who has won something of each kind.
pub const scored = `{"has_learned":true,"stars":{"single":3},"streak":2,"best_streak":4,"proved":2,"with_one_film":1}`

// Opens the page for a player whose browser has these texts as her progress and her kept mystery.
pub fn come_back(saved: Str?, notes: Str? = none, address: Str = "/") -> BrowserTab {
  tab = open_blank_tab()
  if saved is not none { tab.store(:local, "progress", saved) }
  if notes is not none { tab.store(:local, "mystery", notes) }
  tab.visit(address)
  tab
}

// README.md's two mysteries. X's speed is 34, and Y's is 52.
pub const code_of_x = "pnrhjhcw"
pub const code_of_y = "zhcxpgrv"
pub const mystery_x = "/?mystery=" + code_of_x
pub const mystery_y = "/?mystery=" + code_of_y

// Five markings at 40, with camera A at 9. The first rate on its dial isn't sure.
pub const five_markings = "jndkhbtv"

// The browser's notes on a kept mystery.
pub fn unfilmed(code: Str) -> Text { `{"code":"` + code + `","films":[],"crossed_out":[]}` }

pub const x_filmed_once = `{"code":"pnrhjhcw","films":[8],"watched":8,"crossed_out":[]}`
pub const x_filmed_twice = `{"code":"pnrhjhcw","films":[8,12],"watched":12,"crossed_out":[7]}`

pub fn open_detective() -> BrowserTab {
  tab = open_tab("/")
  tab.click("Detective")
  tab
}

// Opens Detective for a player whose own mystery is this one.
pub fn open_kept(code: Str) -> BrowserTab {
  tab = come_back(none, notes: unfilmed(code))
  tab.click("Detective")
  tab
}

pub fn reload_detective(tab: BrowserTab) {
  tab.reload()
  tab.click("Detective")
}

pub fn open_filmed(address: Str, rates: [Int]) -> BrowserTab {
  tab = open_tab(address)
  for rate in rates { tab.click("Film at {rate}") }
  tab
}

pub fn suspects(tab: BrowserTab) -> List<Int> { tab.texts(css(".suspect b")).map(leading_number) }

pub fn dial(tab: BrowserTab) -> List<Text> { tab.texts(css(".pad.camera-b button")) }

pub fn films(tab: BrowserTab) -> List<Text> { tab.texts(css(".clues .camera-b")) }

pub fn crosses(tab: BrowserTab) -> List<Text> { tab.texts(css(".crossed b")) }

// Whether she has yet to do anything in the mystery on the page.
pub fn is_fresh(tab: BrowserTab) -> Bool {
  films(tab) == []
    and crosses(tab) == []
    and tab.count(css(".verdict, .camera-b .pattern")) == 0
    and tab.has_text(css(".side"), "2 films left.")
}

pub fn accuse(tab: BrowserTab, typed: Str) {
  tab.type(answer_field, typed)
  tab.click("Answer")
}

// "Proved", "Lucky" or "Wrong".
pub fn verdict_word(tab: BrowserTab) -> Text {
  [heading] = tab.texts(css(".verdict b")) else panic("there isn't exactly one verdict")
  heading.cut(':').0
}

// The dial's rates, with the sure one first. It's worked out from the page, as a player would.
pub fn rates_by_use(tab: BrowserTab) -> List<Int> {
  markings = tab.count(css(".camera-a .screen .marking"))
  speeds = suspects(tab)
  dial(tab)
    .map(leading_number)
    .sorted_by(rate => -Set.of(speeds.map(speed => speed * markings % rate)).size)
}

// Films at these rates, and returns the suspects that fit all their filmstrips.
pub fn investigate(tab: BrowserTab, rates: [Int]) -> List<Int> {
  var left = suspects(tab)
  for rate in rates {
    tab.click("Film at {rate}")
    left = fitting_among(tab, "camera-b", left)
  }

  left
}

pub fn prove_with(tab: BrowserTab, film_count: Int) {
  [speed] = investigate(tab, rates_by_use(tab)[..film_count]) else panic("no rate was sure")
  accuse(tab, "{speed}")
}
