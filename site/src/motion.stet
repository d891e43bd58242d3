// What a camera sees of a spinning disc. It's all counted in whole numbers, so it's exact.

pub const top_speed = 60
pub const most_markings = 6
pub const lowest_rate = 3
pub const highest_rate = 20

// Turns a second. The disc always turns clockwise, which the page calls forward.
pub type Speed = Int where 1 <= it <= top_speed

// Snapshots a second.
pub type Rate = Int where lowest_rate <= it <= highest_rate

// How many identical markings are spaced evenly round the disc.
pub type Markings = Int where 1 <= it <= most_markings

pub data Disc { markings: Markings, speed: Speed }

// How the disc seems to move, in markings a second. It's flipping when each snapshot catches the
// markings exactly halfway between their last places, so that neither direction is the shorter.
pub type Look = still | forward(Int) | backward(Int) | flipping

// What's left of a look when nobody is counting.
pub type Way = still | forward | backward | flipping

pub table Look.way(self) -> Way {
  :still       => :still
  :forward(_)  => :forward
  :backward(_) => :backward
  :flipping    => :flipping
}

// How many markings really pass a fixed point each second.
pub fn Disc.passes(self) -> Int { @speed * @markings }

// How many markings seem to pass a fixed point each second, which is negative for backward. The eye
// pairs each marking with the nearest one in the next snapshot, so whole gaps go unseen.
pub fn Disc.drift(self, rate: Rate) -> Int {
  claim (@speed * @markings - result) % rate == 0
  claim -rate < 2 * result <= rate

  // No slower motion would explain the snapshots.
  claim every other in -rate..=rate {
    if (@speed * @markings - other) % rate == 0 { result.abs() <= other.abs() }
  }

  left_over = @passes() % rate
  if 2 * left_over > rate { left_over - rate } else { left_over }
}

pub fn Disc.look(self, rate: Rate) -> Look {
  claim match result {
    :still => @drift(rate) == 0
    :forward(count) => count == @drift(rate) and 0 < 2 * count < rate
    :backward(count) => count == -@drift(rate) and 0 < 2 * count < rate
    :flipping => 2 * @drift(rate) == rate
  }

  drift = @drift(rate)
  if drift == 0 { return :still }
  if 2 * drift == rate { return :flipping }
  if drift > 0 { :forward(drift) } else { :backward(-drift) }
}

// How far past twelve o'clock the first marking is in a snapshot, in notches. There are `rate`
// notches from one marking to the next. The markings are alike, so this is all that a snapshot
// shows.
pub fn Disc.offset(self, rate: Rate, snapshot: u8) -> Int {
  claim 0 <= result < rate

  (@passes() * snapshot) % rate
}

// Where one particular marking really is in a snapshot, in notches, with every whole turn counted.
// It began `marking` gaps round, and has made speed × snapshot ÷ rate turns since.
spec fn true_place(disc: Disc, rate: Rate, snapshot: u8, marking: Int) -> Int {
  marking * rate + disc.speed * snapshot * disc.markings
}

// A snapshot shows a marking at just those places where the real disc has one.
pub proof fn snapshots_are_true(disc: Disc, rate: Rate, snapshot: u8, place: Int) {
  require 0 <= place < rate * disc.markings
  claim (place % rate == disc.offset(rate, snapshot)) == any marking in 0..disc.markings {
    true_place(disc, rate, snapshot, marking) % (rate * disc.markings) == place
  }

  if place % rate == disc.offset(rate, snapshot) {
    // The marking that's here now began as many gaps back as the disc has turned.
    gaps_back = place / rate - disc.passes() * snapshot / rate
    marking = gaps_back.floor_mod(disc.markings)
    turns = -gaps_back.floor_div(disc.markings)
    prove true_place(disc, rate, snapshot, marking) == turns * (rate * disc.markings) + place
  }
}

// Markings that really moved at the apparent speed would give the same snapshots.
pub proof fn drift_explains_snapshots(disc: Disc, rate: Rate, snapshot: u8) {
  claim disc.offset(rate, snapshot) == (disc.drift(rate) * snapshot).floor_mod(rate)
}

// Two discs have the same look exactly when their markings line up in every snapshot.
pub proof fn same_look_is_same_film(one: Disc, other: Disc, rate: Rate) {
  claim (one.look(rate) == other.look(rate))
    == every snapshot: u8 { one.offset(rate, snapshot) == other.offset(rate, snapshot) }

  if one.look(rate) == other.look(rate) {
    prove every snapshot: u8 { one.offset(rate, snapshot) == other.offset(rate, snapshot) } by {
      // The discs share a drift, and that alone decides each one's snapshots.
      drift_explains_snapshots(one, rate, snapshot)
      drift_explains_snapshots(other, rate, snapshot)
    }
  } else {
    // A difference shows as soon as the second snapshot.
    prove one.offset(rate, 1) != other.offset(rate, 1)
  }
}
