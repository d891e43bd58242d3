// One attempt at a puzzle. It's answered once, and nothing changes after that.
import ./levels { Level }
import ./motion { Speed }
import ./puzzle { Puzzle }
import ./ticket { Ticket }

pub type Outcome = solved | solved_with_hint | missed

// What an answer has earned. Only `Round.answer` makes one, and it can't be copied or dropped, so
// it's cashed exactly once.
pub unique type Receipt { pub readonly level: Level, pub readonly outcome: Outcome } must finish

pub fn Receipt.cash(take self) -> (Level, Outcome) {
  claim result == (old @level, old @outcome)

  Receipt { level, outcome } = take self
  (level, outcome)
}

pub type Round {
  pub readonly ticket: Ticket,
  pub readonly puzzle: Puzzle,
  // A puzzle from a link can be opened again and again, so it doesn't count.
  pub readonly is_practice: Bool,
  pub readonly pick: Speed? = none,
  pub readonly crossed_out: List<Speed> = [],
  pub readonly has_hint: Bool = false,
}
  // The puzzle that's played is the one that its link opens.
  claim @puzzle == @ticket.puzzle()
  claim if @pick is some(speed) { @puzzle.choices.has(speed) }
  // No method swaps the puzzle, makes practice count, forgets a hint, or changes a round that's
  // over.
  claim every method {
    @ticket == old @ticket
      and @is_practice == old @is_practice
      and (@has_hint or not old @has_hint)
      and (old @pick is none or identical(self, old self))
  }

pub fn Round.new(ticket: Ticket, is_practice: Bool = false) -> Round {
  claim result.ticket == ticket and result.pick is none and not result.has_hint
  claim result.is_practice == is_practice

  Round { ticket, puzzle: ticket.puzzle(), is_practice }
}

pub fn Round.is_over(self) -> Bool { @pick is not none }

pub fn Round.accepts(self, speed: Speed) -> Bool { not @is_over() and @puzzle.choices.has(speed) }

// Returns none if the round is already over, if that speed isn't offered, or if it's only practice.
pub fn Round.answer(edit self, speed: Speed) -> Receipt? {
  spec is_refused = old @is_over() or not (old @puzzle).choices.has(speed)
  claim (result is none) == (is_refused or @is_practice)
  claim if is_refused { identical(self, old self) } else { @pick == speed }
  claim identical(@puzzle, old @puzzle)

  // The player is marked right just when her speed explains both cameras.
  claim if result is some(receipt) {
    (receipt.outcome != :missed) == @puzzle.scene.fits_both(speed)
  }

  claim if result is some(receipt) and receipt.outcome != :missed {
    (receipt.outcome == :solved_with_hint) == old @has_hint
  }

  claim if result is some(receipt) { receipt.level == @ticket.level }

  if not @accepts(speed) { return none }
  @pick = speed
  if @is_practice { return none }
  outcome: Outcome = if speed != @puzzle.answer() {
    :missed
  } else if @has_hint {
    :solved_with_hint
  } else {
    :solved
  }

  Receipt { level: @ticket.level, outcome }
}

pub fn Round.take_hint(edit self) {
  claim @has_hint or @is_over()
  claim @pick == old @pick

  if not @is_over() { @has_hint = true }
}

// Crossing out is only the player's own note, and she can take it back.
pub fn Round.toggle_cross(edit self, speed: Speed) {
  // It's neither an answer nor a hint.
  claim @pick == old @pick and @has_hint == old @has_hint

  if @is_over() { return }
  if @crossed_out.has(speed) {
    @crossed_out.retain(other => other != speed)
  } else {
    @crossed_out.push(speed)
  }
}
