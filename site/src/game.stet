// The state of the puzzles' screen.
import router
import ./levels { Level }
import ./motion { Speed }
import ./round { Round }
import ./saving
import ./ticket { Ticket }

pub var dealt = linked_ticket() else random_ticket(saving.standing.first_unfinished() else :by_eye)
pub var attempt = Round(@dealt.puzzle())

// The wrong speed that's shown beside the real one, once the puzzle is answered.
pub var compared: Speed? = none

// Whether the answer to this puzzle earned its level's last star.
pub var is_milestone = false

pub live level = @dealt.level

pub live next_level = if @is_milestone {
  saving.standing.first_unfinished() else @level
} else {
  @level
}

pub fn is_newcomer() -> Bool {
  linked_ticket() is none and not saving.standing.has_learned and saving.standing.total_stars() == 0
}

// The puzzle that the page's address names, if a friend has sent one.
fn linked_ticket() -> Ticket? { Ticket.read(try router.query("puzzle")) }

// Once a linked puzzle is done with, a reload shouldn't bring it back.
fn forget_link() {
  if router.query("puzzle") is not none { router.replace("/") }
}

fn random_ticket(chosen: Level) -> Ticket {
  Ticket { level: chosen, seed: Random.below(ticket.seed_count) }
}

pub fn deal(chosen: Level) {
  last_scene = @attempt.puzzle.scene
  while @attempt.puzzle.scene == last_scene {
    @dealt = random_ticket(chosen)
    @attempt = Round(@dealt.puzzle())
  }

  @compared = none
  @is_milestone = false
  forget_link()
}

// Pressing the level that's already open doesn't throw its puzzle away.
pub fn open(chosen: Level) {
  if chosen != @level { deal(chosen) }
}

pub fn answer(speed: Speed) {
  outcome = @attempt.answer(speed) else return
  @is_milestone = saving.record(@level, outcome)
  @compared = if outcome == :missed {
    speed
  } else {
    @attempt.puzzle.choices.first_where(other => other != speed)
  }

  forget_link()
}

pub fn compare(speed: Speed) {
  @compared = if speed == @attempt.puzzle.answer() { none } else { speed }
}

pub fn take_hint() { @attempt.take_hint() }

pub fn toggle_cross(speed: Speed) { @attempt.toggle_cross(speed) }
