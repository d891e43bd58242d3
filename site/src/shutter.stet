// When each camera takes its snapshots. Speeds and rates are whole numbers, so everything repeats
// each second, and the time within a second is all that has to be kept.
import ./motion { Rate, highest_rate }

pub const second = 1_000_000

// Microseconds into the current second.
pub type Instant = Int where 0 <= it < second

// Which of this second's snapshots a camera is showing. It holds each until the next replaces it.
pub fn snapshot_at(now: Instant, rate: Rate) -> u8 {
  claim result < rate
  claim Int(result) * second <= now * rate < (Int(result) + 1) * second

  u8(now * rate / second)
}

// Moves time on by one frame of the screen. After a slow frame, time falls behind instead: dropping
// a snapshot would amount to filming at another rate, and the disc could seem to go the wrong way.
pub fn advance(now: Instant, microseconds: Int) -> Instant {
  claim if 0 <= microseconds <= 50_000 { result == (now + microseconds) % second }

  (now + microseconds.clamp(0, second / highest_rate)) % second
}

// However the screen stutters, a camera shows its snapshots in order and never skips one.
pub proof fn no_snapshot_is_skipped(now: Instant, microseconds: Int, rate: Rate) {
  spec shown = Int(snapshot_at(now, rate))
  spec next = Int(snapshot_at(advance(now, microseconds), rate))
  claim next == shown or next == (shown + 1) % rate
}

expect snapshot_at(249_999, 4) == 0
expect snapshot_at(250_000, 4) == 1
expect advance(990_000, 16_000) == 6_000
expect advance(0, 3_000_000) == 50_000
