// The player's progress, as the browser keeps it. No other code may save it (app.stet), and each
// change here is one call of a method of Progress, all of which are proved to keep what she has
// won. The only other is a second try at saving, which changes nothing.
import storage
import ./inquiry { Credit }
import ./kept_mystery
import ./progress { Progress }
import ./round { Receipt }

pub const key = "progress"

live slot = storage.slot(key, Progress(), from_text: readable_part)
pub live standing = @slot.value

// Whether some saved progress couldn't be read. The next save mends the text, but this stays true
// until a reload, so that she's still told.
pub var has_dropped = is_damaged()

// Each of this tab's writes is backed up.
pub var write_count = 0

live other_tabs = storage.watch(key, on.outside_change: look_for_damage())

fn readable_part(text: Str) -> Progress? { progress.read(text) }

fn is_damaged() -> Bool {
  Storage.get(:local, key) is some(text) and progress.is_damaged(text)
}

fn look_for_damage() {
  if is_damaged() { @has_dropped = true }
}

pub fn read_again() { @slot.read_again() }

// If the storage is full, what she has won comes before the kept mystery. The slot still holds the
// change that it couldn't save.
fn finish_saving() {
  if @slot.has_failed {
    kept_mystery.make_room_for(() => @slot.change(_ => {}))
  }

  @write_count += 1
}

pub fn finish_lessons() {
  look_for_damage()
  @slot.change(it => it.finish_lessons())
  finish_saving()
}

// Returns whether this earned the level's last star.
pub fn record(take receipt: Receipt) -> Bool {
  (level, outcome) = receipt.cash()
  look_for_damage()
  is_last_star = @slot.change(it => it.record(level, outcome))
  finish_saving()
  is_last_star
}

pub fn record_proof(take credit: Credit) {
  is_one_film = credit.cash()
  look_for_damage()
  @slot.change(it => it.record_proof(is_one_film))
  finish_saving()
}
