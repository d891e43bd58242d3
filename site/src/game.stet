// The state of the puzzles' screen.
import ./levels { Level }
import ./motion { Speed }
import ./round { Round }

const seed_count = 1_000_000

pub var level = Level.single
pub var attempt = Round(Level.single.deal(Random.below(seed_count)))

pub fn deal(chosen: Level) {
  var puzzle = chosen.deal(Random.below(seed_count))
  while puzzle.scene == @attempt.puzzle.scene { puzzle = chosen.deal(Random.below(seed_count)) }
  @level = chosen
  @attempt = Round(puzzle)
}

// Pressing the level that's already open doesn't throw its puzzle away.
pub fn open(chosen: Level) {
  if chosen != @level { deal(chosen) }
}

pub fn answer(speed: Speed) { _ = @attempt.answer(speed) }

pub fn take_hint() { @attempt.take_hint() }

pub fn toggle_cross(speed: Speed) { @attempt.toggle_cross(speed) }
