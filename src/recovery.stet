// Loads a database by replaying its journal, which may need recovery.
part of database

// Reads the journal, and recovers it if the run that last added to it was interrupted.
fn load(take folder: io.Folder, take lock: io.Lock, min_entry_bytes: Size) -> Database {
  // If the frames that it reads stand for an engine, it has that engine's records and limit.
  claim if succeeds {
    any frames.decode(_) returned found {
      every original: Engine {
        if stands_for(found.first, found.rest, original) {
          result.state.engine.has_records_of(original) and result.is_saved()
        }
      }
    }
  }

  // What it found is on the disk before anything is answered from it, or added to it.
  claim if succeeds {
    journal.replace_with returned _ or io.Appender.sync returned _
  }

  // The user is told of a torn end while it's still there, so no failure can drop it in silence.
  claim before journal.replace_with(_, _) {
    any frames.decode(_) returned found { not found.has_torn_end or Log.line called }
  }

  file = folder.read(journal.file_name) catch io.Error { reason: :missing, .. } {
    fail Unusable.missing
  }

  found = frames.decode(file) catch damage { fail Unusable.damaged(damage.at) }
  engine = replay(found.first, found.rest) else fail Unusable.unreadable
  prove every original: Engine {
    if stands_for(found.first, found.rest, original) { stands_for(found.first, found.rest, engine) }
  }

  // Damage can pass for a torn write, and only the user knows which commits were answered.
  if found.has_torn_end {
    Log.line("later: dropped the journal's unfinished end, after transaction {engine.committed}")
  }

  opened = if needs_recovery(folder, found, file.size) {
    journal.replace_with(folder, encode(engine))
  } else {
    journal.reopen(folder, found)
  }

  Database { journal: opened, state: State { engine, folder, min_entry_bytes }, lock }
}

// What an interrupted run wrote may read back without being on the disk, so nothing may be built on
// it. Recovery saves it afresh, as a snapshot.
fn needs_recovery(folder: io.Folder, found: Frames, file_size: Size) -> Bool {
  is_on_disk = found.rest.is_empty() or vouching.is_vouched_for(folder, found.salt, file_size)
  found.has_torn_end or not is_on_disk
}

// Returns none if this isn't something that `run` could have written.
fn replay(snapshot: [u8], entries: [[u8]]) -> Engine? {
  claim every original: Engine {
    if stands_for(snapshot, entries, original) and result is some(engine) {
      engine.has_records_of(original)
    }
  }

  var engine = try decode(snapshot)
  if not catch_up(edit engine, entries) { return none }
  engine
}

// Returns false if an entry isn't one that `run` could have added. The engine is then of no use.
fn catch_up(edit engine: Engine, entries: [[u8]]) -> Bool {
  claim if entries.is_empty() { identical(engine, old engine) }
  claim every stages: Stages {
    if result and stages.lead_from(old engine, entries) {
      engine.has_records_of(stages.engines[entries.size])
    }
  }

  for at, entry in entries {
    invariant every stages: Stages {
      if stages.lead_from(old engine, entries) { engine.has_records_of(stages.engines[at]) }
    }

    if not replay_entry(edit engine, entry) { return false }
  }

  true
}

fn replay_entry(edit engine: Engine, entry: [u8]) -> Bool {
  claim every before: Engine {
    every after: Engine {
      if result and is_entry_between(entry, before, after) and (old engine).has_records_of(before) {
        engine.has_records_of(after)
      }
    }
  }

  changes = bytes.try_decode<List<Request>>(entry) else return false
  proof history_begins(engine, engine)
  for at, request in changes {
    invariant engine.follows_all(old engine, transactions_in(changes[..at]))

    spec previous = engine
    if not requests.answer(edit engine, request).is_change() { return false }
    proof history_goes_on(previous, engine, old engine, changes[..at], request)
    prove changes[..at] + [request] == changes[..at + 1]
  }

  prove every before: Engine {
    every after: Engine {
      if is_entry_between(entry, before, after) and (old engine).has_records_of(before) {
        engine.has_records_of(after)
      }
    }
  } by {
    same_history_same_records(engine, old engine, after, before, transactions_in(changes))
  }

  true
}
