// Keeps the dealt mystery that she hasn't answered, through reloads and across the browser's tabs.
//
// A mystery is either kept, and shared by all the tabs, or belongs to just one of them. A tab that
// takes it out of the storage has it to itself, and the others give it up. So it counts only once.
import ./inquiry { Inquiry }
import ./store

// The notes on the page's mystery, as this tab last kept them. It's none if that one isn't kept.
var shared: Text? = none

pub fn find() -> Inquiry? {
  claim if result is some(kept) { not kept.is_practice and not kept.is_over() }

  inquiry.resume(try store.notes())
}

// Whether another tab has played on with the page's mystery, or has taken it away. Damage is no
// reason to stop her, and her next step mends it.
pub fn is_behind() -> Bool {
  notes = store.notes()
  @shared is not none and notes != @shared and (notes is none or find() is not none)
}

// Brings the browser up to date with the mystery on the page, and forgets one that's answered.
pub fn keep(attempt: Inquiry) {
  // Hers waits while a linked one is on the page.
  claim if attempt.is_practice { Storage.set never called }

  if attempt.is_practice { return }

  // One that couldn't be kept doesn't push out another that has been kept since.
  @shared = none
  kept = find()
  if kept is some(other) and other.code() != attempt.code() { return }

  if kept != attempt { store.write_notes(attempt.notes()) }
  @shared = store.notes()
}

// This tab has taken these notes out to make room. If they're the page's mystery, it plays on
// alone.
pub fn stop_sharing(notes: Str) {
  if @shared == notes { @shared = none }
}
