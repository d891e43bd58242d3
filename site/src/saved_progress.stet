// The changes that play makes to her saved progress, and the notice of any damage to it. Each
// change is one call of a method of Progress, all of which are proved to keep what she has won.
import storage
import ./inquiry { Credit }
import ./progress { Progress }
import ./round { Receipt }
import ./store

pub live standing = store.standing

// Whether some saved progress couldn't be read. The next save mends the text, but this stays true
// until a reload, so that she's still told.
pub var has_dropped = is_damaged()

live other_tabs = storage.watch(store.progress_key, on.outside_change: look_for_damage())

fn is_damaged() -> Bool {
  store.progress_text() is some(text) and progress.is_damaged(text)
}

fn look_for_damage() {
  if is_damaged() { @has_dropped = true }
}

fn save<R: Owned>(change: pure fn(edit Progress) -> R) -> R {
  look_for_damage()
  store.change_progress(change)
}

pub fn finish_lessons() { save(it => it.finish_lessons()) }

// Returns whether this earned the level's last star.
pub fn record(take receipt: Receipt) -> Bool {
  (level, outcome) = receipt.cash()
  save(it => it.record(level, outcome))
}

pub fn record_proof(take credit: Credit) {
  is_one_film = credit.cash()
  save(it => it.record_proof(is_one_film))
}
