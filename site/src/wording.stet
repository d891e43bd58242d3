// The page's numbers and looks, put into words. Words that change under her hand have their longest
// forms beside them, for Steady to keep room for. There, all digits are equally wide.
import ./motion { Disc, Look, Rate, Speed, Way }
import ./puzzle { Puzzle }
import ./scene { Camera }
import ./verdict { Evidence }

pub table seeming(way: Way) -> Str {
  :still    => "Seems to stand still"
  :forward  => "Seems to go forward"
  :backward => "Seems to go backward"
  :flipping => "Seems to go both ways"
}

pub const longest_seemings: List<Text> = Way.all.map(way => copy seeming(way))

// What a camera's meter reads.
pub fn reading(look: Look) -> Text {
  match look {
    :still => "0 markings a second"
    :forward(count) => "+{markings_a_second(count)}"
    :backward(count) => "−{markings_a_second(count)}"
    :flipping => "half a gap each snapshot"
  }
}

pub const longest_readings: List<Text> = [
  reading(:forward(9)), reading(:backward(9)), reading(:flipping),
]

// Why a choice is right or wrong.
pub fn reason(puzzle: Puzzle, speed: Speed) -> Text {
  witness = puzzle.witness_against(speed) else return "The real speed. It fits both cameras."
  would_show = briefly(puzzle.scene.at_speed(speed).look(witness))
  "Fits camera {witness.other().letter}, but {witness.letter} would show {would_show}, "
    + "not {briefly(puzzle.scene.look(witness))}."
}

fn briefly(look: Look) -> Text {
  match look {
    :still => "a standstill"
    :forward(count) => "{count} forward"
    :backward(count) => "{count} backward"
    :flipping => "both ways at once"
  }
}

// As in "16 and 52 fit your evidence too".
pub fn also_fitting(speeds: [Speed]) -> Text {
  last = speeds.last() else panic("a lucky verdict has another speed")
  rest = speeds[..speeds.size - 1].map(speed => "{speed}").join(", ")
  if rest.is_empty() {
    "{last} fits your evidence too"
  } else {
    "{rest} and {last} fit your evidence too"
  }
}

pub fn ruling_out(evidence: Evidence?) -> Text {
  match evidence {
    some(:camera_a) => "Camera A rules out"
    some(:film(rate)) => "Your film at {rate} rules out"
    none => "Nothing that you saw rules out"
  }
}

pub fn markings_a_second(count: Int) -> Text { "{count.with_noun("marking", "markings")} a second" }

pub fn turns_a_second(count: Int) -> Text { "{count.with_noun("turn", "turns")} a second" }

// What's written under the map for one camera.
pub fn fitting(camera: Camera, speeds: [Speed]) -> Text {
  "Camera {camera.letter} fits {speeds.map(speed => "{speed}").join(", ")}"
}

pub fn slowdown(times: Int) -> Text { "{times} times slower" }

pub const longest_slowdowns: List<Text> = ["00 times slower"]

pub table replay_button(is_running: Bool) -> Str {
  true  => "Stop replay"
  false => "Play replay"
}

pub const longest_replay_buttons: List<Text> = [replay_button(true), replay_button(false)]

pub fn real_speed(speed: Speed) -> Text { "Real speed {speed}" }

pub fn other_speed(speed: Speed) -> Text { "If it were {speed}" }

// The lab has no other speed.
pub const longest_speeds: List<Text> = ["Real speed 00"]

// How far the disc really turns between two snapshots, as in "2 and 3/10 turns".
pub fn turns_between(disc: Disc, rate: Rate) -> Text {
  (whole, rest) = (disc.speed / rate, disc.speed % rate)
  if rest == 0 { return whole.with_noun("turn", "turns") }
  divisor = rest.gcd(rate)
  fraction = "{rest / divisor}/{rate / divisor}"
  if whole == 0 { "{fraction} of a turn" } else { "{whole} and {fraction} turns" }
}

pub fn journey(disc: Disc, rate: Rate) -> Text { "Makes {turns_between(disc, rate)}" }

pub const longest_journeys: List<Text> = ["Makes 00 and 00/00 turns", "Makes 00/00 of a turn"]

// The sum that leads from the markings that really pass to those that seem to.
pub fn working(disc: Disc, rate: Rate) -> Text {
  drift = disc.drift(rate)
  left_over = match disc.look(rate) {
    :still => "0"
    :forward(count) => "+{count}"
    :backward(count) => "−{count}"
    :flipping => "{drift}, a tie"
  }

  "{disc.passes()} − {(disc.passes() - drift) / rate} × {rate} = {left_over}"
}

pub const longest_workings: List<Text> = ["000 − 000 × 00 = +0", "000 − 00 × 00 = 00, a tie"]

expect turns_between(Disc { markings: 3, speed: 22 }, 8) == "2 and 3/4 turns"
expect turns_between(Disc { markings: 3, speed: 5 }, 6) == "5/6 of a turn"
expect turns_between(Disc { markings: 3, speed: 6 }, 6) == "1 turn"
expect working(Disc { markings: 3, speed: 23 }, 10) == "69 − 7 × 10 = −1"
expect briefly(:still) == "a standstill"
expect reading(:backward(1)) == "−1 marking a second"
expect reading(:forward(3)) == "+3 markings a second"
expect also_fitting([7]) == "7 fits your evidence too"
