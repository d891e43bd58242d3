// The player's progress, as the browser keeps it. No other code may save (app.stet), and each
// change here is one call of a method of Progress, all of which are proved to keep what she has
// won.
import storage
import ./progress { Progress }
import ./round { Receipt }

live slot = storage.slot("progress", Progress())
pub live standing = @slot.value

pub fn finish_lessons() { @slot.change(it => it.finish_lessons()) }

// Returns whether this earned the level's last star.
pub fn record(take receipt: Receipt) -> Bool {
  (level, outcome) = receipt.cash()
  @slot.change(it => it.record(level, outcome))
}
