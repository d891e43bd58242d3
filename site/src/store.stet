// All that the page stores in the browser, and the only code that writes it. The claims in app.stet
// hold each writer to the callers that are named here.
//
//   Key        What it holds                         Written by         For
//   progress   her lessons, stars, streaks, scores   change_progress    saved_progress
//   mystery    the notes on her unanswered mystery   write_notes        kept_mystery
//   backups    how many backups have been made       count_backup       backup
//   backup     a file, with a copy of those three    write_backup       backup
//
// After a kill, backup calls put_back, which writes the first three as the file has them.
//
// When the storage is full, the mystery is what gives way. Its notes make room for her progress
// (make_room_for), and its older notes go if the newer don't fit (write_notes).
import browser
import storage
import ./kept_mystery
import ./progress { Progress }

pub const progress_key = "progress"
pub const mystery_key = "mystery"
const count_key = "backups"
pub const backup_key = "backup"

// This goes up whenever this tab writes her progress or her mystery, so that each is backed up.
pub var write_count = 0

// Her progress.

live slot = storage.slot(progress_key, Progress(), from_text: readable_part)
pub live standing = @slot.value

fn readable_part(text: Str) -> Progress? { progress.read(text) }

pub fn progress_text() -> Text? { Storage.get(:local, progress_key) }

pub fn change_progress<R: Owned>(change: pure fn(edit Progress) -> R) -> R {
  change_result = @slot.change(change)

  // The slot still holds a change that it couldn't save, so a second try needs no other.
  if @slot.has_failed {
    make_room_for(() => @slot.change(_ => {}))
  }

  @write_count += 1
  change_result
}

pub fn read_progress_again() { @slot.read_again() }

// The kept mystery has a key of its own, so that no damage to it can touch her progress. It isn't
// in a slot, which would keep a copy of damaged text, and would leave an old value saved when a new
// one doesn't fit.

pub fn notes() -> Text? { Storage.get(:local, mystery_key) }

fn set_notes(text: Str?) -> Bool {
  claim before Storage.set(_, written, _) { written == "mystery" }

  Storage.set(:local, mystery_key, text)
}

// If there's no room, the older notes have to go. Otherwise a reload would give her a film back, or
// let her answer their mystery again.
pub fn write_notes(text: Str?) {
  if not set_notes(text) { _ = set_notes(none) }
  @write_count += 1
}

// Gives the notes' room to her progress, and puts them back if they still fit.
fn make_room_for(save_progress: fn()) {
  kept = notes() else return
  _ = set_notes(none)
  save_progress()
  if not set_notes(kept) { kept_mystery.stop_sharing(kept) }
}

// The backup. Its count is stored as text, so a kill that undoes her play undoes that too.

pub fn backup_count() -> u32 {
  u32.of(Storage.get(:local, count_key)?.to_int() else 0) else 0
}

pub fn count_backup() {
  _ = Storage.set(:local, count_key, "{Int(backup_count()) + 1}")
}

pub fn write_backup(text: Str) {
  _ = await Storage.set_file(backup_key, File([text], "backup.json"))
}

// The count goes last, so that a kill in the middle leaves it all to be done again.
pub fn put_back(saved: Str?, kept: Str?, count: u32) {
  write_notes(kept)
  if not Storage.set(:local, progress_key, saved) {
    make_room_for(() => _ = Storage.set(:local, progress_key, saved))
  }

  _ = Storage.set(:local, count_key, "{count}")
}
