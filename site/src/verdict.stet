// What an answer to a mystery comes to, and what the page replays beside it.
import ./lineup
import ./motion { Rate, Speed }
import ./mystery { Mystery, fits_evidence }
import ./scene { Scene }

pub type Evidence = camera_a | film(Rate)

// A lucky verdict has the other speeds that fit, and a wrong one has what rules hers out.
pub type Verdict = proved | lucky(List<Speed>) | wrong(Evidence?)

// The scene has the real speed, and the rate at which camera B shows it beside the rival.
pub data Debrief { guess: Speed, verdict: Verdict, rival: Speed, scene: Scene }

pub spec fn is_only_fit(mystery: Mystery, films: [Rate], guess: Speed) -> Bool {
  every speed: Speed { fits_evidence(mystery, films, speed) == (speed == guess) }
}

pub fn judge(mystery: Mystery, films: [Rate], guess: Speed) -> Verdict {
  // "Proved" is said just when only her speed fits her evidence.
  claim (result == :proved) == is_only_fit(mystery, films, guess)
  claim (result is :wrong(_)) == (guess != mystery.speed)
  claim if result is :lucky(others) {
    every speed: Speed {
      others.has(speed) == (speed != guess and fits_evidence(mystery, films, speed))
    }
  }

  // She's never told that she could have known better, unless she could.
  spec fits_a = mystery.fits(guess, mystery.lineup.rate_a)
  claim if result is :wrong(evidence) {
    match evidence {
      some(:camera_a) => not fits_a
      some(:film(rate)) => fits_a and first_against(mystery, films, guess) == rate
      none => fits_a and every rate in films { mystery.fits(guess, rate) }
    }
  }

  if guess == mystery.speed {
    others = others_left(mystery, films)
    return if others.is_empty() { :proved } else { :lucky(others) }
  }

  if not mystery.fits(guess, mystery.lineup.rate_a) { return :wrong(Evidence.camera_a) }
  :wrong(first_against(mystery, films, guess).map(rate => Evidence.film(rate)))
}

// The wrong speeds that fit her evidence, lowest first.
fn others_left(mystery: Mystery, films: [Rate]) -> List<Speed> {
  claim every speed: Speed {
    result.has(speed) == (speed != mystery.speed and fits_evidence(mystery, films, speed))
  }

  claim lineup.rises(result)

  mystery.lineup.suspects.filter(speed => {
    speed != mystery.speed and films.all(rate => mystery.fits(speed, rate))
  })
}

// Her first film that rules out this speed.
fn first_against(mystery: Mystery, films: [Rate], speed: Speed) -> Rate? {
  claim match result {
    some(rate) => any at in 0..films.size {
      films[at] == rate
        and not mystery.fits(speed, rate)
        and every earlier in 0..at { mystery.fits(speed, films[earlier]) }
    }
    none => every rate in films { mystery.fits(speed, rate) }
  }

  films.first_where(rate => not mystery.fits(speed, rate))
}

spec fn is_lowest_other(mystery: Mystery, films: [Rate], rival: Speed) -> Bool {
  rival != mystery.speed and fits_evidence(mystery, films, rival) and every speed in 1..rival {
    speed == mystery.speed or not fits_evidence(mystery, films, speed)
  }
}

pub fn debrief(mystery: Mystery, films: [Rate], guess: Speed) -> Debrief {
  claim result.guess == guess and result.verdict == judge(mystery, films, guess)
  claim result.scene == mystery.scene(result.scene.rate_b)

  claim if guess != mystery.speed { result.rival == guess }
  claim if guess == mystery.speed {
    spec is_proved = result.verdict == :proved
    is_lowest_other(mystery, if is_proved { [] } else { films }, result.rival)
  }

  claim result.scene.rate_b
    == (first_against(mystery, films, result.rival) else mystery.lineup.sure_rate)

  // The replay is never of two speeds that neither of its cameras can tell apart.
  claim guess < 7 or not result.scene.fits_both(result.rival)

  verdict = judge(mystery, films, guess)
  rival = match verdict {
    :wrong(_) => guess
    :lucky(others) => others[0]
    :proved => others_left(mystery, [])[0]
  }

  proof sure_film_leaves_one(mystery, rival)
  rate_b = first_against(mystery, films, rival) else mystery.lineup.sure_rate
  Debrief { guess, verdict, rival, scene: mystery.scene(rate_b) }
}

proof fn sure_film_leaves_one(mystery: Mystery, speed: Speed) {
  spec shown = mystery.lineup
  claim if speed >= 7
      and mystery.fits(speed, shown.rate_a)
      and mystery.fits(speed, shown.sure_rate) {
    speed == mystery.speed
  }

  prove lineup.is_sure(shown.markings, shown.suspects, shown.sure_rate)
}

// Every mystery can be proved with one film, and none with no film.
pub proof fn one_film_can_prove(mystery: Mystery) {
  claim mystery.lineup.dial.has(mystery.lineup.sure_rate)
  claim judge(mystery, [mystery.lineup.sure_rate], mystery.speed) == :proved
  claim judge(mystery, [], mystery.speed) != :proved

  prove every speed: Speed {
    fits_evidence(mystery, [mystery.lineup.sure_rate], speed) == (speed == mystery.speed)
  } by {
    sure_film_leaves_one(mystery, speed)
  }

  prove fits_evidence(mystery, [], mystery.lineup.suspects[0])
  prove fits_evidence(mystery, [], mystery.lineup.suspects[1])
}
