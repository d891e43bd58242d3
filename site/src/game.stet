// The state of the puzzles' screen.
import router
import ./levels { Level }
import ./motion { Speed }
import ./round { Receipt, Round }
import ./saved_progress
import ./ticket { Ticket }

pub var attempt = first_round(linked_ticket())

// The wrong speed that's shown beside the real one, once the puzzle is answered.
pub var compared: Speed? = none

// Each pick or press starts the replay afresh, even with the speeds that are already shown.
pub var replay_count = 0

// Whether the answer to this puzzle earned its level's last star.
pub var is_milestone = false

pub live level = @attempt.ticket.level

pub live next_level = if @is_milestone {
  saved_progress.standing.first_unfinished() else @level
} else {
  @level
}

pub fn is_newcomer() -> Bool {
  linked_ticket() is none
    and not saved_progress.standing.has_learned
    and saved_progress.standing.total_stars() == 0
}

// The puzzle that the page's address names, if a friend has sent one.
fn linked_ticket() -> Ticket? { Ticket.read(try router.query("puzzle")) }

// Once a linked puzzle is done with, a reload shouldn't bring it back.
fn forget_link() {
  if router.query("puzzle") is not none { router.replace("/") }
}

fn random_ticket(chosen: Level) -> Ticket {
  Ticket { level: chosen, seed: Random.below(ticket.seed_count) }
}

fn opening_level() -> Level { saved_progress.standing.first_unfinished() else :by_eye }

fn first_round(link: Ticket?) -> Round {
  claim result.is_practice == (link is not none)
  claim if link is some(linked) { result.ticket == linked }

  opening = link else random_ticket(opening_level())
  Round(opening, is_practice: link is not none)
}

fn start_round(chosen: Level) {
  // The puzzle that has just been answered is never asked again at once.
  claim @attempt.puzzle.scene != old @attempt.puzzle.scene
  claim @attempt.ticket.level == chosen and not @attempt.is_over() and not @attempt.is_practice

  last_scene = @attempt.puzzle.scene
  while @attempt.puzzle.scene == last_scene { @attempt = Round(random_ticket(chosen)) }
}

pub fn deal(chosen: Level) {
  start_round(chosen)
  @compared = none
  @is_milestone = false
  forget_link()
}

// Pressing the level that's already open doesn't throw its puzzle away.
pub fn open(chosen: Level) {
  if chosen != @level { deal(chosen) }
}

// Goes to the level that the page would have opened on, had it known of all her stars.
pub fn reopen() {
  if not @attempt.is_practice { open(opening_level()) }
}

fn end_round(speed: Speed) -> Receipt? {
  // There's a receipt just when this ends the round that's on the page, and that round counts.
  claim (result is not none)
    == (not old @attempt.is_over() and @attempt.is_over() and not @attempt.is_practice)
  claim if old @attempt.puzzle.choices.has(speed) { @attempt.is_over() }
  claim if result is some(receipt) {
    (receipt.outcome != :missed) == @attempt.puzzle.scene.fits_both(speed)
  }

  @attempt.answer(speed)
}

pub fn answer(speed: Speed) {
  if not @attempt.accepts(speed) { return }
  if end_round(speed) is some(receipt) { @is_milestone = saved_progress.record(take receipt) }
  @compared = if speed != @attempt.puzzle.answer() {
    speed
  } else {
    @attempt.puzzle.choices.first_where(other => other != speed)
  }

  forget_link()
}

pub fn compare(speed: Speed) {
  @compared = if speed == @attempt.puzzle.answer() { none } else { speed }
  restart_replay()
}

pub fn restart_replay() { @replay_count += 1 }

pub fn take_hint() { @attempt.take_hint() }

pub fn toggle_cross(speed: Speed) { @attempt.toggle_cross(speed) }
