// The state of the puzzles' screen.
import router
import ./levels { Level }
import ./motion { Speed }
import ./round { Round }
import ./ticket { Ticket }

pub var dealt = linked_ticket() else random_ticket(:single)
pub var attempt = Round(@dealt.puzzle())

pub live level = @dealt.level

// The puzzle that the page's address names, if a friend has sent one.
pub fn linked_ticket() -> Ticket? { Ticket.read(try router.query("puzzle")) }

// Once a linked puzzle is done with, a reload shouldn't bring it back.
fn forget_link() {
  if router.query("puzzle") is not none { router.replace("/") }
}

fn random_ticket(chosen: Level) -> Ticket {
  Ticket { level: chosen, seed: Random.below(ticket.seed_count) }
}

pub fn deal(chosen: Level) {
  last_scene = @attempt.puzzle.scene
  while @attempt.puzzle.scene == last_scene {
    @dealt = random_ticket(chosen)
    @attempt = Round(@dealt.puzzle())
  }

  forget_link()
}

// Pressing the level that's already open doesn't throw its puzzle away.
pub fn open(chosen: Level) {
  if chosen != @level { deal(chosen) }
}

pub fn answer(speed: Speed) {
  _ = @attempt.answer(speed)
  forget_link()
}

pub fn take_hint() { @attempt.take_hint() }

pub fn toggle_cross(speed: Speed) { @attempt.toggle_cross(speed) }
