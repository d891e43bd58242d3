// All that a mystery shows at its start: the markings, camera A, the suspects and the dial. It has
// no speed in it, so it can't give one away. Only `Lineup.of` can make one.
import ./motion { Disc, Look, Markings, Rate, Speed, top_speed }

pub const slowest_suspect = 7
pub const fewest_markings = 2
pub const lowest_rate_a = 5
pub const dial_size = 5
pub const dial_rates: List<Rate> = [5, 6, 7, 8, 9, 10, 12, 14, 15, 16, 18, 20]

pub type Lineup {
  pub readonly markings: Markings,
  pub readonly rate_a: Rate,
  pub readonly look_a: Look,
  pub readonly suspects: List<Speed>,
  pub readonly dial: List<Rate>,
  pub readonly sure_rate: Rate,
}
  claim 2 <= @markings <= 6 and 5 <= @rate_a <= 20
  // Camera A's picture hops, by at most a third of a gap.
  claim @look_a is :forward(count) | :backward(count) and 3 * count <= @rate_a
  // The suspects are the speeds from 7 to 60 that fit camera A, lowest first.
  claim every speed in 1..=60 {
    @suspects.has(speed) == (speed >= 7 and look_of(@markings, speed, @rate_a) == @look_a)
  }
  claim 5 <= @suspects.size <= 9 and rises(@suspects)
  claim @dial.size == 5 and rises(@dial)
  claim every rate in @dial { rate is 5..=10 | 12 | 14..=16 | 18 | 20 and rate != @rate_a }
  // Exactly one rate on the dial is sure.
  claim @dial.has(@sure_rate)
  claim every rate in @dial { is_sure(@markings, @suspects, rate) == (rate == @sure_rate) }

// The prover asks for an example, to know that those claims can all be met.
pub spec fn some_lineup() -> Lineup {
  Lineup {
    markings: 4,
    rate_a: 9,
    look_a: :forward(1),
    suspects: [7, 16, 25, 34, 43, 52],
    dial: [8, 10, 12, 14, 16],
    sure_rate: 14,
  }
}

pub spec fn rises(numbers: [Int]) -> Bool {
  every later in 0..numbers.size {
    every earlier in 0..later { numbers[earlier] < numbers[later] }
  }
}

pub fn look_of(markings: Markings, speed: Speed, rate: Rate) -> Look {
  Disc { markings, speed }.look(rate)
}

// Returns none unless the rules allow these.
pub fn Lineup.of(markings: Markings, rate_a: Rate, look_a: Look, dial: [Rate]) -> Lineup? {
  claim if result is some(made) {
    made.markings == markings
      and made.rate_a == rate_a
      and made.look_a == look_a
      and made.dial == dial
  }

  suspects = suspects_for(markings, rate_a, look_a)
  sure_rate = try dial.first_where(rate => is_sure(markings, suspects, rate))
  is_allowed = markings >= fewest_markings
    and rate_a >= lowest_rate_a
    and hops_clearly(look_a, rate_a)
    and 5 <= suspects.size <= 9
    and dial.size == dial_size
    and dial.all(rate => dial_rates.has(rate) and rate != rate_a)
    and dial.all(rate => rate == sure_rate or not is_sure(markings, suspects, rate))
  if not is_allowed { return none }
  for place in 1..dial.size {
    if dial[place - 1] >= dial[place] { return none }
  }

  Lineup { markings, rate_a, look_a, suspects, dial, sure_rate }
}

table hops_clearly(look: Look, rate: Rate) -> Bool {
  :forward(count) or :backward(count) | _ => 3 * count <= rate
  :still or :flipping                 | _ => false
}

pub fn suspects_for(markings: Markings, rate_a: Rate, look_a: Look) -> List<Speed> {
  claim every speed: Speed {
    result.has(speed) == (speed >= 7 and look_of(markings, speed, rate_a) == look_a)
  }

  claim rises(result)

  var suspects = List<Speed>()
  for speed in slowest_suspect..=top_speed {
    if look_of(markings, speed, rate_a) == look_a { suspects.push(speed) }
  }

  suspects
}

// Whether every suspect looks different at this rate.
pub fn is_sure(markings: Markings, suspects: [Speed], rate: Rate) -> Bool {
  claim result == every one in suspects {
    every other in suspects {
      one == other or look_of(markings, one, rate) != look_of(markings, other, rate)
    }
  }

  suspects.all(one => {
    look = look_of(markings, one, rate)
    suspects.all(other => one == other or look != look_of(markings, other, rate))
  })
}

// Whether the two have the same disc, camera A and suspects, whatever their dials.
pub fn Lineup.resembles(self, other: Lineup) -> Bool {
  @markings == other.markings and @rate_a == other.rate_a and @look_a == other.look_a
}
