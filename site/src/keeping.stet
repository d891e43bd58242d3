// The dealt mystery that she hasn't answered, as the browser keeps it. It has a key of its own, so
// that no damage to it can touch her progress. It isn't in a slot, which would keep a copy of
// damaged text, and would leave an old value saved when a new one doesn't fit.
import ./inquiry { Inquiry }

const key = "mystery"

fn stored() -> Text? { Storage.get(:local, key) }

fn store(text: Str?) -> Bool {
  claim before Storage.set(_, written, _) { written == "mystery" }

  Storage.set(:local, key, text)
}

pub fn find() -> Inquiry? {
  claim if result is some(kept) { not kept.is_practice and not kept.is_over() }

  inquiry.resume(try stored())
}

// Brings the browser up to date with the mystery on the page, and forgets one that's answered.
pub fn keep(attempt: Inquiry) {
  // Hers waits while a linked one is on the page.
  claim if attempt.is_practice { store never called }

  if attempt.is_practice { return }
  notes = attempt.notes()

  // If there's no room, the older notes have to go, or a reload would give her a film back.
  if notes != stored() and not store(notes) { _ = store(none) }
}
