// The state of the detective's screen.
import random
import router
import ./inquiry { Credit, Inquiry }
import ./lineup { Lineup }
import ./motion { Rate, Speed }
import ./mystery { Mystery }
import ./mystery_code
import ./saving

pub var attempt = first_inquiry(linked_mystery())

// Each press starts the replay afresh.
pub var replay_count = 0

pub live shown = @attempt.lineup()
pub live debrief = @attempt.debrief()

// The mystery that the page's address names, if a friend has sent one.
fn linked_mystery() -> Mystery? { mystery_code.read(try router.query("mystery")) }

pub fn has_link() -> Bool { linked_mystery() is not none }

fn random_mystery(last: Lineup?) -> Mystery {
  var rng = random.new(Random.bytes(8).load_le64(0))
  mystery.deal(last, edit rng)
}

fn first_inquiry(link: Mystery?) -> Inquiry {
  claim result.is_practice == (link is not none) and result.films.is_empty()

  Inquiry(link else random_mystery(none), is_practice: link is not none)
}

pub fn deal() {
  claim not @attempt.lineup().resembles(old @attempt.lineup())
  claim not @attempt.is_over() and not @attempt.is_practice and @attempt.films.is_empty()

  @attempt = Inquiry(random_mystery(@attempt.lineup()))
}

fn end_inquiry(speed: Speed) -> Credit? {
  // There's a credit just when this proves the mystery that's on the page, and that mystery counts.
  claim (result is not none)
    == (not old @attempt.is_over() and @attempt.is_proved() and not @attempt.is_practice)
  claim if result is some(credit) { credit.is_one_film == (@attempt.films.size == 1) }

  @attempt.answer(speed)
}

pub fn answer(speed: Speed) {
  if end_inquiry(speed) is some(credit) { saving.record_proof(take credit) }

  // Once a linked mystery is done with, a reload shouldn't bring it back.
  if router.query("mystery") is not none { router.replace("/") }
}

pub fn restart_replay() { @replay_count += 1 }

pub fn film(rate: Rate) { @attempt.film(rate) }

pub fn toggle_cross(speed: Speed) { @attempt.toggle_cross(speed) }
