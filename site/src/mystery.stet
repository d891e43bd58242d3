// A lineup with its hidden speed, and how one is dealt. The search here only proposes: `Lineup.of`
// decides.
import random { Rng }
import ./lineup { Lineup, dial_size, fewest_markings, look_of, lowest_rate_a }
import ./motion { Disc, Markings, Rate, Speed }
import ./scene { Scene }

pub type Mystery { pub readonly lineup: Lineup, pub readonly speed: Speed }
  claim @lineup.suspects.has(@speed)

// Returns none unless the rules allow these.
pub fn Mystery.of(disc: Disc, rate_a: Rate, dial: [Rate]) -> Mystery? {
  made = try Lineup.of(disc.markings, rate_a, disc.look(rate_a), dial)
  if not made.suspects.has(disc.speed) { return none }
  Mystery { lineup: made, speed: disc.speed }
}

// The disc, with camera B at this rate.
pub fn Mystery.scene(self, rate_b: Rate) -> Scene {
  disc = Disc { markings: @lineup.markings, speed: @speed }
  Scene { disc, rate_a: @lineup.rate_a, rate_b }
}

// Whether a camera at this rate would have seen the same thing at this speed.
pub fn Mystery.fits(self, speed: Speed, rate: Rate) -> Bool {
  claim result == ((speed - @speed) * @lineup.markings % rate == 0)

  @scene(rate).fits(speed, :b)
}

// Her evidence is camera A and the films at these rates.
pub spec fn fits_evidence(mystery: Mystery, films: [Rate], speed: Speed) -> Bool {
  speed >= 7
    and mystery.fits(speed, mystery.lineup.rate_a)
    and every rate in films { mystery.fits(speed, rate) }
}

// The speed is drawn last, and nothing is thrown back after that, so neither the lineup nor the
// last mystery makes any suspect likelier than another.
pub fn deal(last: Lineup?, edit rng: Rng) -> Mystery {
  claim if last is some(before) { not result.lineup.resembles(before) }

  // Left to chance, the sure rate would seldom come first on the dial.
  place = rng.below(dial_size)
  loop {
    dealt = propose(place, edit rng) else continue
    if last is some(before) and dealt.resembles(before) { continue }
    return Mystery { lineup: dealt, speed: dealt.suspects[rng.below(dealt.suspects.size)] }
  }
}

// Tries one disc and camera A, with the sure rate at this place on the dial.
fn propose(place: Int, edit rng: Rng) -> Lineup? {
  require 0 <= place < dial_size

  markings = Markings(between(fewest_markings, motion.most_markings, edit rng))
  rate_a = Rate(between(lowest_rate_a, motion.highest_rate, edit rng))
  look_a = look_of(markings, between(1, motion.top_speed, edit rng), rate_a)
  suspects = lineup.suspects_for(markings, rate_a, look_a)

  var rates = lineup.dial_rates.filter(rate => rate != rate_a)
  rng.shuffle(edit rates)
  sure_rate = try rates.first_where(rate => lineup.is_sure(markings, suspects, rate))
  rates.retain(rate => not lineup.is_sure(markings, suspects, rate))
  var slower = rates.filter(rate => rate < sure_rate)
  var faster = rates.filter(rate => rate > sure_rate)
  slower.truncate(place)
  faster.truncate(dial_size - 1 - place)
  Lineup.of(markings, rate_a, look_a, (slower + [sure_rate] + faster).sorted())
}

fn between(low: Int, high: Int, edit rng: Rng) -> Int { low + rng.below(high - low + 1) }
