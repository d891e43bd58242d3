// The dealt mystery that she hasn't answered, as the browser keeps it. It has a key of its own, so
// that no damage to it can touch her progress. It isn't in a slot, which would keep a copy of
// damaged text, and would leave an old value saved when a new one doesn't fit.
//
// A mystery is either kept, and shared by all the tabs, or belongs to just one of them. A tab that
// takes it out of the storage has it to itself, and the others give it up. So it counts only once.
import ./inquiry { Inquiry }

pub const key = "mystery"

// The notes on the page's mystery, as this tab last kept them. It's none if that one isn't kept.
var shared: Text? = none

// Each of this tab's writes is backed up.
pub var write_count = 0

fn stored() -> Text? { Storage.get(:local, key) }

fn store(text: Str?) -> Bool {
  claim before Storage.set(_, written, _) { written == "mystery" }

  Storage.set(:local, key, text)
}

pub fn find() -> Inquiry? {
  claim if result is some(kept) { not kept.is_practice and not kept.is_over() }

  inquiry.resume(try stored())
}

// Whether another tab has played on with the page's mystery, or has taken it away. Damage is no
// reason to stop her, and her next step mends it.
pub fn is_behind() -> Bool {
  @shared is not none and stored() != @shared and (stored() is none or find() is not none)
}

// Brings the browser up to date with the mystery on the page, and forgets one that's answered.
pub fn keep(attempt: Inquiry) {
  // Hers waits while a linked one is on the page.
  claim if attempt.is_practice { store never called }

  if attempt.is_practice { return }

  // One that couldn't be kept doesn't push out another that has been kept since.
  @shared = none
  kept = find()
  if kept is some(other) and other.code() != attempt.code() { return }

  if kept != attempt {
    // If there's no room, the older notes have to go, or a reload would give her a film back.
    if not store(attempt.notes()) { _ = store(none) }
    @write_count += 1
  }

  @shared = stored()
}

// Gives the kept mystery's room to something that matters more, and puts it back if it still fits.
pub fn make_room_for(save: fn()) {
  notes = stored() else return
  _ = store(none)
  save()
  if not store(notes) and @shared == notes { @shared = none }
}
