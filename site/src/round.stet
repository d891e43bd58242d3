// One attempt at a puzzle. It's answered once, and nothing changes after that.
import ./motion { Speed }
import ./puzzle { Puzzle }

pub type Outcome = solved | solved_with_hint | missed

pub type Round {
  pub readonly puzzle: Puzzle,
  pub readonly pick: Speed? = none,
  pub readonly crossed_out: List<Speed> = [],
  pub readonly has_hint: Bool = false,
}
  claim if @pick is some(speed) { @puzzle.choices.has(speed) }

pub fn Round.new(take puzzle: Puzzle) -> Round { Round { puzzle } }

pub fn Round.is_over(self) -> Bool { @pick is not none }

// Returns none if the round is already over, or if that speed isn't offered.
pub fn Round.answer(edit self, speed: Speed) -> Outcome? {
  claim (result is none) == (old @is_over() or not @puzzle.choices.has(speed))
  claim if result is none { identical(self, old self) } else { @pick == speed }
  claim identical(@puzzle, old @puzzle)

  // The player is marked right just when her speed explains both cameras.
  claim if result is some(outcome) { (outcome != :missed) == @puzzle.scene.fits_both(speed) }
  claim if result == Outcome.solved { not old @has_hint }

  if @is_over() or not @puzzle.choices.has(speed) { return none }
  @pick = speed
  if speed != @puzzle.answer() { return Outcome.missed }
  if @has_hint { Outcome.solved_with_hint } else { Outcome.solved }
}

pub fn Round.take_hint(edit self) {
  if not @is_over() { @has_hint = true }
}

// Crossing out is only the player's own note, and she can take it back.
pub fn Round.toggle_cross(edit self, speed: Speed) {
  if @is_over() { return }
  if @crossed_out.has(speed) {
    @crossed_out.retain(other => other != speed)
  } else {
    @crossed_out.push(speed)
  }
}
