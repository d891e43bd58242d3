import random

// The verdict, the rival and camera B's rate, in X or Y.
fn outcome(speed: Speed, films: List<Rate>, guess: Speed) -> (Verdict, Int, Int) {
  found = debrief(mystery.example(speed), films, guess)
  (found.verdict, found.rival, found.scene.rate_b)
}

test outcome {
  34, [14], 34    => (:proved, 7, 14)
  34, [16], 34    => (:proved, 7, 16)
  34, [8], 34     => (:lucky([16, 52]), 16, 14)
  34, [], 34      => (:lucky([7, 16, 25, 43, 52]), 7, 14)
  52, [8, 10], 52 => (:proved, 7, 8)
  52, [10, 8], 52 => (:proved, 7, 8)
  7, [14], 7      => (:proved, 16, 14)
  34, [12, 8], 25 => (:wrong(Evidence.film(8)), 25, 8)
  34, [12, 8], 35 => (:wrong(Evidence.camera_a), 35, 12)
  34, [12, 8], 16 => (:wrong(none), 16, 14)
  34, [14], 41    => (:wrong(Evidence.camera_a), 41, 14)
}

// Rules 8 and 9 of README.md, in bare numbers.
fn model(hidden: Mystery, films: [Rate], guess: Int) -> (Verdict, Int, Int) {
  (markings, real, rate_a) = (hidden.lineup.markings, hidden.speed, hidden.lineup.rate_a)
  var suspects = List<Speed>(), fitting = List<Speed>()
  for speed in 7..=60 {
    if speed == real or (speed - real) * markings % rate_a != 0 { continue }
    suspects.push(speed)
    if films.all(rate => (speed - real) * markings % rate == 0) { fitting.push(speed) }
  }

  rival = if guess != real { guess } else { fitting.min() else suspects[0] }
  against = films.filter(rate => (rival - real) * markings % rate != 0)
  verdict: Verdict = if guess == real {
    if fitting.size == 0 { :proved } else { :lucky(fitting) }
  } else if not suspects.has(Speed(guess)) {
    :wrong(Evidence.camera_a)
  } else if against.size > 0 {
    :wrong(Evidence.film(against[0]))
  } else {
    :wrong(none)
  }

  (verdict, rival, against.first() else hidden.lineup.sure_rate)
}

test "every answer after any films agrees with a plain model" {
  set_time_limit(120s)
  var rng = random.new(1)
  for _ in 0..300 {
    hidden = mystery.deal(none, edit rng)
    var plans: List<List<Rate>> = [[]]
    for first in hidden.lineup.dial {
      for second in hidden.lineup.dial {
        plans.push(if first == second { [first] } else { [first, second] })
      }
    }

    for films in plans {
      for guess in 7..=60 {
        found = debrief(hidden, films, guess)
        expect (found.verdict, found.rival, found.scene.rate_b) == model(hidden, films, guess)
      }
    }
  }
}
