// A browser that's killed can lose its last minute of stored text, but not a file. So her progress
// and the kept mystery are copied to one, together, and a later visit puts both back if the text
// has fallen behind. Since they're always from the same moment, a mystery can't count twice.
import browser
import json { Json }
import ./kept_mystery
import ./saved_progress

const file_key = "backup"

// The count of copies is stored beside the text, so a kill that undoes her play undoes that too.
const count_key = "backups"

data Backup { count: u32 = 0, progress: Text? = none, mystery: Text? = none }

Backup is Json { is_saved = true }

var at_opening = stored()

// Nothing is copied until the file has been read, since it may hold play that the text has lost.
var has_read_file = false

// The copy that this tab last read or wrote.
var latest = Backup {}

fn stored() -> Backup {
  Backup {
    count: u32.of(Storage.get(:local, count_key)?.to_int() else 0) else 0,
    progress: Storage.get(:local, saved_progress.key),
    mystery: Storage.get(:local, kept_mystery.key),
  }
}

// This runs once her whole step is over, so a copy never has an answer without its score.
task keep_up {
  run while @has_read_file
  restart on saved_progress.write_count, kept_mystery.write_count

  if stored() != @latest { await write_file() }
}

fn write_file() {
  claim before Storage.set(_, written, _) { written == "backups" }

  _ = Storage.set(:local, count_key, "{Int(stored().count) + 1}")
  @latest = stored()
  _ = await Storage.set_file(file_key, File([json.encode(@latest)], "backup.json"))
}

fn read_file() -> Backup {
  match await Storage.get_file(file_key) {
    :found(file) => json.try_decode<Backup>(await Files.read_text(file) else "") else Backup {}
    :missing => Backup {}
    // It may be read next time, so it isn't replaced until she plays on.
    :failed(_) => stored()
  }
}

// Returns whether the page opened with less than she had played.
pub fn recover() -> Bool {
  found = await read_file()
  was_behind = @at_opening.count < found.count

  // Another tab may have put it back already, and played on.
  if was_behind and stored().count <= found.count { put_back(found) }
  @latest = found
  @has_read_file = true
  was_behind
}

// The count goes last, so that a kill in the middle leaves it all to be done again.
fn put_back(found: Backup) {
  // If there's no room, the older notes have to go, or she could answer their mystery again.
  if not Storage.set(:local, kept_mystery.key, found.mystery) {
    _ = Storage.set(:local, kept_mystery.key, none)
  }

  progress = found.progress else @at_opening.progress
  if not Storage.set(:local, saved_progress.key, progress) {
    kept_mystery.make_room_for(() => _ = Storage.set(:local, saved_progress.key, progress))
  }

  _ = Storage.set(:local, count_key, "{found.count}")
}
