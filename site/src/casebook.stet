// The state of the detective's screen.
import random
import router
import storage
import ./inquiry { Credit, Inquiry }
import ./kept_mystery
import ./lineup { Lineup }
import ./motion { Rate, Speed }
import ./mystery { Mystery }
import ./mystery_code
import ./saved_progress
import ./store

pub var attempt = first_inquiry(linked_mystery(), kept_mystery.find())

// Each press starts the replay afresh.
pub var replay_count = 0

pub live shown = @attempt.lineup()
pub live debrief = @attempt.debrief()

live other_tabs = storage.watch(store.mystery_key, on.outside_change: _ = catch_up())

// A mystery is kept from the start, since she may do her sums before she films.
task keep_first_inquiry { kept_mystery.keep(@attempt) }

// The mystery that the page's address names, if a friend has sent one.
fn linked_mystery() -> Mystery? { mystery_code.read(try router.query("mystery")) }

pub fn has_link() -> Bool { linked_mystery() is not none }

fn random_mystery(last: Lineup?) -> Mystery {
  var rng = random.new(Random.bytes(8).load_le64(0))
  mystery.deal(last, edit rng)
}

fn first_inquiry(link: Mystery?, kept: Inquiry?) -> Inquiry {
  claim if link is some(linked) {
    result == Inquiry(linked, is_practice: true)
  } else if kept is some(hers) {
    result == hers
  } else {
    not result.is_practice and result.films.is_empty()
  }

  if link is some(linked) { return Inquiry(linked, is_practice: true) }
  kept else Inquiry(random_mystery(none))
}

fn next_inquiry(take last: Lineup, kept: Inquiry?) -> Inquiry {
  claim if kept is some(hers) {
    result == hers
  } else {
    not result.lineup().resembles(last) and result.films.is_empty()
  }

  kept else Inquiry(random_mystery(last))
}

// Brings back her own mystery if one is waiting, and otherwise deals another.
pub fn move_on() {
  claim not @attempt.is_over() and not @attempt.is_practice

  @attempt = next_inquiry(@attempt.lineup(), kept_mystery.find())
  kept_mystery.keep(@attempt)
}

// Takes in what other tabs have done, and returns whether the same mystery is still on the page. A
// tab that was asleep has heard nothing, so each of her steps begins with this.
pub fn catch_up() -> Bool {
  if not kept_mystery.is_behind() { return true }
  code = @attempt.code()
  move_on()
  @attempt.code() == code
}

fn end_inquiry(speed: Speed) -> Credit? {
  // There's a credit just when this proves the mystery that's on the page, and that mystery counts.
  claim (result is not none)
    == (not old @attempt.is_over() and @attempt.is_proved() and not @attempt.is_practice)
  claim if result is some(credit) { credit.is_one_film == (@attempt.films.size == 1) }

  @attempt.answer(speed)
}

pub fn answer(speed: Speed) {
  if not catch_up() { return }
  earned = end_inquiry(speed)
  kept_mystery.keep(@attempt)
  if take earned is some(credit) { saved_progress.record_proof(take credit) }

  // Once a linked mystery is done with, a reload shouldn't bring it back.
  if router.query("mystery") is not none { router.replace("/") }
}

pub fn restart_replay() { @replay_count += 1 }

pub fn film(rate: Rate) {
  if not catch_up() { return }
  @attempt.film(rate)
  kept_mystery.keep(@attempt)
}

pub fn toggle_cross(speed: Speed) {
  if not catch_up() { return }
  @attempt.toggle_cross(speed)
  kept_mystery.keep(@attempt)
}
