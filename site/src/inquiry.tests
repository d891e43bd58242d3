import random

test read_guess {
  "7"                    => 7
  "60"                   => 60
  " 34 "                 => 34
  ""                     => none
  "6"                    => none
  "61"                   => none
  "3.5"                  => none
  "34.5"                 => none
  "3 4"                  => none
  "-34"                  => none
  "1e1"                  => none
  "abc"                  => none
  "99999999999999999999" => none
}

// Whether the answer counts, and if so, whether it took one film.
fn cashed(edit attempt: Inquiry, guess: Speed) -> Bool? {
  credit = try attempt.answer(guess)
  credit.cash()
}

fn earned(speed: Speed, is_practice: Bool, rates: List<Rate>, guess: Speed) -> Bool? {
  var attempt = Inquiry(mystery.example(speed), is_practice: is_practice)
  for rate in rates { attempt.film(rate) }
  cashed(edit attempt, guess)
}

test earned {
  34, false, [14], 34         => true
  34, false, [14, 14, 14], 34 => true
  34, false, [7, 14], 34      => true
  34, false, [14, 8], 34      => false
  52, false, [8, 10], 52      => false
  34, false, [12, 8, 14], 34  => none
  34, false, [], 34           => none
  34, false, [14], 7          => none
  34, true, [14], 34          => none
}

test "a second answer, or a film after the first, changes nothing" {
  var attempt = Inquiry(mystery.example(34))
  expect cashed(edit attempt, 34) is none
  answered = copy attempt
  attempt.film(14)
  attempt.toggle_cross(7)
  expect cashed(edit attempt, 34) is none
  expect attempt == answered
}

test "the stand-in has the real disc's snapshots, and is the same for each speed that has them" {
  var rng = random.new(1)
  for _ in 0..500 {
    hidden = mystery.deal(none, edit rng)
    shown = hidden.lineup
    rates = List.filled_by(rng.below(3), _ => shown.dial[rng.below(5)])
    real = Disc { markings: shown.markings, speed: hidden.speed }
    var stand_ins = Set<Int>()
    for speed in shown.suspects {
      disc = Disc { ..real, speed }
      var attempt = Inquiry(Mystery.of(disc, shown.rate_a, shown.dial) else panic("it's a suspect"))
      for rate in rates { attempt.film(rate) }
      drawn = attempt.stand_in()
      expect ([shown.rate_a] + rates).all(rate => drawn.offset(rate, 1) == disc.offset(rate, 1))
      if rates.all(rate => disc.offset(rate, 1) == real.offset(rate, 1)) {
        stand_ins.add(drawn.speed)
      }
    }

    expect stand_ins.size == 1
  }
}

// A browser may hold this text from today on, so it has to go on being read.
const notes_on_x = `{"code":"pnrhjhcw","films":[16,8],"watched":16,"crossed_out":[52,7]}`

test "her notes name the mystery by its code, and bring back all that she did" {
  var attempt = Inquiry(mystery.example(34))
  expect resume(attempt.notes() else "") == attempt
  for rate in [16, 8, 16] { attempt.film(Rate(rate)) }
  for speed in [52, 25, 7, 25, 8] { attempt.toggle_cross(Speed(speed)) }
  expect attempt.notes() == notes_on_x and resume(notes_on_x) == attempt
}

test "there are no notes on a linked mystery, or on one that's answered" {
  expect Inquiry(mystery.example(34), is_practice: true).notes() is none
  var attempt = Inquiry(mystery.example(34))
  _ = cashed(edit attempt, 7)
  expect attempt.notes() is none
}

test "notes are refused if they tell of something that she couldn't have done" {
  (sound, damaged) = each(
    ("pnrhjhcw", "pnrhjhcx"),
    ("[16,8]", "[16,8,14]"),
    ("[16,8]", "[16,16]"),
    ("[16,8]", "[16,9]"),
    ("[16,8]", "[16,0]"),
    ("[16,8]", "[8]"),
    ("[16,8]", "[]"),
    (`"watched":16,`, ""),
    (`"films":[16,8],"watched":16,`, ""),
    ("[52,7]", "[52,8]"),
    ("[52,7]", "null"),
  )

  expect resume(notes_on_x.replace(sound, damaged)) is none
}

test "notes that are cut short are refused" {
  for size in 0..notes_on_x.size { expect resume(notes_on_x[..size]) is none }
}
