// One attempt at a mystery. It's answered once, and nothing changes after that. The mystery is
// private, so until then, only its code can tell the page more than her evidence does.
import json { Json }
import ./lineup { Lineup, slowest_suspect }
import ./motion { Disc, Rate, Speed }
import ./mystery { Mystery, fits_evidence }
import ./mystery_code
import ./verdict { Debrief, is_only_fit }

pub const most_films = 2

// What a proved verdict has earned. Only `Inquiry.answer` makes one, and it can't be copied or
// dropped, so it's cashed exactly once.
pub unique type Credit { pub readonly is_one_film: Bool } must finish

pub fn Credit.cash(take self) -> Bool {
  claim result == old @is_one_film

  Credit { is_one_film } = take self
  is_one_film
}

pub type Inquiry {
  hidden: Mystery,
  // A mystery from a link can be opened again and again, so it doesn't count.
  pub readonly is_practice: Bool,
  pub readonly films: List<Rate> = [],
  // The film that she last took, or went back to.
  pub readonly watched: Rate? = none,
  pub readonly crossed_out: List<Speed> = [],
  pub readonly guess: Speed? = none,
}
  claim @films.size <= 2 and (@films.size < 2 or @films[0] != @films[1])
  claim every rate in @films { @hidden.lineup.dial.has(rate) }
  claim if @watched is some(rate) { @films.has(rate) } else { @films.is_empty() }
  claim every speed in @crossed_out { @hidden.lineup.suspects.has(speed) }
  claim if @guess is some(speed) { speed >= 7 }
  // No method swaps the mystery, makes practice count, forgets a film, or changes an inquiry that's
  // over.
  claim every method {
    @hidden == old @hidden
      and @is_practice == old @is_practice
      and (every rate in old @films { @films.has(rate) })
      and (old @guess is none or identical(self, old self))
  }

pub fn Inquiry.new(hidden: Mystery, is_practice: Bool = false) -> Inquiry {
  claim result.lineup() == hidden.lineup and result.is_practice == is_practice
  claim result.films.is_empty() and not result.is_over()

  Inquiry { hidden, is_practice }
}

pub fn Inquiry.lineup(self) -> Lineup { @hidden.lineup }

pub fn Inquiry.code(self) -> Text { mystery_code.write(@hidden) }

pub fn Inquiry.is_over(self) -> Bool { @guess is not none }

pub fn Inquiry.debrief(self) -> Debrief? {
  claim (result is none) == not @is_over()

  verdict.debrief(@hidden, @films, try @guess)
}

pub spec fn Inquiry.is_proved(self) -> Bool {
  @guess is some(speed) and is_only_fit(@hidden, @films, speed)
}

// Whether she can film at this rate, or go back to its film.
pub fn Inquiry.can_film(self, rate: Rate) -> Bool {
  not @is_over()
    and @hidden.lineup.dial.has(rate)
    and (@films.has(rate) or @films.size < most_films)
}

pub fn Inquiry.film(edit self, rate: Rate) {
  claim if old @can_film(rate) { @watched == rate } else { identical(self, old self) }
  claim @films
    == if old @can_film(rate) and not old @films.has(rate) {
      old @films + [rate]
    } else {
      old @films
    }

  claim @guess == old @guess

  if not @can_film(rate) { return }
  if not @films.has(rate) { @films.push(rate) }
  @watched = rate
}

// Crossing out is only the player's own note, and she can take it back.
pub fn Inquiry.toggle_cross(edit self, speed: Speed) {
  claim identical(self, Inquiry { ..old self, crossed_out: @crossed_out })

  if @is_over() or not @hidden.lineup.suspects.has(speed) { return }
  if @crossed_out.has(speed) {
    @crossed_out.retain(other => other != speed)
  } else {
    @crossed_out.push(speed)
  }
}

// Returns none for anything but a whole number from 7 to 60.
pub fn read_guess(typed: Str) -> Speed? {
  number = try typed.trim().to_int()
  if number < slowest_suspect { none } else { Speed.of(number) }
}

pub fn Inquiry.answer(edit self, speed: Speed) -> Credit? {
  spec is_refused = old @is_over() or speed < 7
  claim if is_refused {
    identical(self, old self)
  } else {
    identical(self, Inquiry { ..old self, guess: speed })
  }

  // It counts just when only her speed fits her evidence, and the mystery wasn't from a link.
  claim (result is not none)
    == (not is_refused and not @is_practice and is_only_fit(@hidden, @films, speed))
  claim if result is some(credit) { credit.is_one_film == (@films.size == 1) }

  if @is_over() or speed < slowest_suspect { return none }
  @guess = speed
  if @is_practice or verdict.judge(@hidden, @films, speed) != :proved { return none }
  Credit { is_one_film: @films.size == 1 }
}

// What the browser keeps. The mystery goes by its link's code, which doesn't spell out the speed.
// The lists have no defaults, so that damage can't give her films back.
data Notes { code: Text, films: List<Rate>, watched: Rate?, crossed_out: List<Speed> }

Notes is Json { is_saved = true }

// The text to keep, if this is a dealt mystery that she hasn't answered.
pub fn Inquiry.notes(self) -> Text? {
  claim (result is none) == (@is_practice or @is_over())

  if @is_practice or @is_over() { return none }
  json.encode(Notes { code: @code(), films: @films, watched: @watched, crossed_out: @crossed_out })
}

// Returns none if the text can't be read, or tells of something that she couldn't have done.
pub fn resume(text: Str) -> Inquiry? {
  claim if result is some(resumed) { not resumed.is_practice and not resumed.is_over() }

  Notes { code, films, watched, crossed_out } = try json.try_decode<Notes>(text)
  hidden = try mystery_code.read(code)
  is_possible = films.size <= most_films
    and (films.size < 2 or films[0] != films[1])
    and films.all(rate => hidden.lineup.dial.has(rate))
    and (if watched is some(rate) { films.has(rate) } else { films.is_empty() })
    and crossed_out.all(speed => hidden.lineup.suspects.has(speed))
  if not is_possible { return none }
  Inquiry { hidden, is_practice: false, films, watched, crossed_out }
}

// Her notes bring back just what she had. That every code reads back is tested, for each mystery
// that there is (mystery_code.tests).
pub proof fn notes_read_back(attempt: Inquiry) {
  require mystery_code.read(attempt.code()) == attempt.hidden
  claim if attempt.notes() is some(text) { resume(text) == attempt }
}

// The disc that the page draws until she answers. It has the lowest speed that fits her evidence,
// so every picture and reading is true, and no drawing has the real speed to give away.
pub fn Inquiry.stand_in(self) -> Disc {
  claim result.markings == @hidden.lineup.markings
  claim fits_evidence(@hidden, @films, result.speed)
  claim every slower in 1..result.speed { not fits_evidence(@hidden, @films, slower) }

  shown = @hidden.lineup
  speed = shown.suspects.first_where(speed => @films.all(rate => @hidden.fits(speed, rate)))
    else panic("the real speed fits")
  Disc { markings: shown.markings, speed }
}

// Had the speed been any other that fits her evidence, the page would be given just the same.
pub proof fn tells_no_more_than_the_evidence(real: Inquiry, speed: Speed, other: Inquiry) {
  require not real.is_over(), fits_evidence(real.hidden, real.films, speed)
  require other.hidden.speed == speed, other.hidden.lineup == real.hidden.lineup
  require other.films == real.films, other.guess == real.guess
  claim other.lineup() == real.lineup() and other.stand_in() == real.stand_in()
  claim other.debrief() is none and real.debrief() is none
  claim every rate: Rate { other.can_film(rate) == real.can_film(rate) }
}
