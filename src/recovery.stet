// Turns an engine into a snapshot's bytes, and a journal's frames back into an engine.
part of database

fn encode(engine: Engine) -> List<u8> {
  claim stands_for(result, [], engine) and is_sound_snapshot(result)

  snapshot = bytes.encode(engine.snapshot())
  proof journal_begins(snapshot, engine)
  snapshot
}

fn decode(snapshot: [u8]) -> Engine? {
  claim if is_sound_snapshot(snapshot) { result is not none }
  claim every original: Engine {
    if is_snapshot_of(snapshot, original) and result is some(engine) {
      engine.has_records_of(original)
    }
  }

  decoded = try bytes.try_decode<Snapshot>(snapshot)
  prove every original: Engine {
    every saved: Snapshot {
      if bytes.spells(snapshot, saved) and saved.has_records_of(original) {
        decoded.has_records_of(original)
      }
    }
  } by {
    a_copy_is_as_good(decoded, saved, original)
  }

  prove every saved: Snapshot {
    if bytes.spells(snapshot, saved) and saved.is_sound() { decoded.is_sound() }
  } by {
    a_copy_is_as_sound(decoded, saved)
  }

  Engine.restore(decoded)
}

// Returns none if this isn't something that `run` could have written.
fn replay(snapshot: [u8], entries: [[u8]]) -> Engine? {
  claim every original: Engine {
    if stands_for(snapshot, entries, original) and result is some(engine) {
      engine.has_records_of(original)
    }
  }

  var engine = try decode(snapshot)
  if not catch_up(edit engine, entries) { return none }
  engine
}

// Returns false if an entry isn't one that `run` could have added. The engine is then of no use.
fn catch_up(edit engine: Engine, entries: [[u8]]) -> Bool {
  claim if entries.is_empty() { identical(engine, old engine) }
  claim every stages: Stages {
    if result and stages.lead_from(old engine, entries) {
      engine.has_records_of(stages.engines[entries.size])
    }
  }

  for at, entry in entries {
    invariant every stages: Stages {
      if stages.lead_from(old engine, entries) { engine.has_records_of(stages.engines[at]) }
    }

    if not replay_entry(edit engine, entry) { return false }
  }

  true
}

fn replay_entry(edit engine: Engine, entry: [u8]) -> Bool {
  claim every before: Engine {
    every after: Engine {
      if result and is_entry_between(entry, before, after) and (old engine).has_records_of(before) {
        engine.has_records_of(after)
      }
    }
  }

  changes = bytes.try_decode<List<Request>>(entry) else return false
  proof history_begins(engine, engine)
  for at, request in changes {
    invariant engine.follows_all(old engine, transactions_in(changes[..at]))

    spec previous = engine
    if not requests.answer(edit engine, request).is_change() { return false }
    proof history_goes_on(previous, engine, old engine, changes[..at], request)
    prove changes[..at] + [request] == changes[..at + 1]
  }

  prove every before: Engine {
    every after: Engine {
      if is_entry_between(entry, before, after) and (old engine).has_records_of(before) {
        engine.has_records_of(after)
      }
    }
  } by {
    same_history_same_records(engine, old engine, after, before, transactions_in(changes))
  }

  true
}
