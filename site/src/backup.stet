// A browser that's killed can lose its last minute of stored text, but not a file. So her progress
// and the kept mystery are copied to one, together, and a later visit puts both back if the text
// has fallen behind. Since they're always from the same moment, a mystery can't count twice.
import json { Json }
import ./store

data Backup { count: u32 = 0, progress: Text? = none, mystery: Text? = none }

Backup is Json { is_saved = true }

var at_opening = stored()

// Nothing is copied until the file has been read, since it may hold play that the text has lost.
var has_read_file = false

// The copy that this tab last read or wrote.
var latest = Backup {}

fn stored() -> Backup {
  Backup { count: store.backup_count(), progress: store.progress_text(), mystery: store.notes() }
}

// This runs once her whole step is over, so a copy never has an answer without its score.
task keep_up {
  run while @has_read_file
  restart on store.write_count

  if stored() != @latest { await write_file() }
}

fn write_file() {
  claim before Storage.set(_, written, _) { written == "backups" }

  store.count_backup()
  @latest = stored()
  await store.write_backup(json.encode(@latest))
}

fn read_file() -> Backup {
  match await Storage.get_file(store.backup_key) {
    :found(file) => json.try_decode<Backup>(await Files.read_text(file) else "") else Backup {}
    :missing => Backup {}
    // It may be read next time, so it isn't replaced until she plays on.
    :failed(_) => stored()
  }
}

// Returns whether the page opened with less than she had played.
pub fn recover() -> Bool {
  found = await read_file()
  was_behind = @at_opening.count < found.count

  // Another tab may have put it back already, and played on.
  if was_behind and stored().count <= found.count {
    store.put_back(found.progress else @at_opening.progress, found.mystery, found.count)
  }

  @latest = found
  @has_read_file = true
  was_behind
}
