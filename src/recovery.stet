// Turns an engine into a snapshot's bytes, and a journal's frames back into an engine.
part of database

fn encode(engine: Engine) -> List<u8> {
  claim stands_for(result, [], engine) and is_sound_snapshot(result)

  snapshot = bytes.encode(engine.snapshot())
  proof journal_begins(snapshot, engine)
  snapshot
}

fn decode(snapshot: [u8]) -> Engine? {
  claim if is_sound_snapshot(snapshot) { result is not none }
  claim every original: Engine {
    if is_snapshot_of(snapshot, original) and result is some(engine) {
      engine.has_records_of(original)
    }
  }

  decoded = try bytes.try_decode<Snapshot>(snapshot)
  prove every original: Engine {
    every saved: Snapshot {
      if bytes.spells(snapshot, saved) and saved.has_records_of(original) {
        decoded.has_records_of(original)
      }
    }
  } by {
    a_copy_is_as_good(decoded, saved, original)
  }

  prove every saved: Snapshot {
    if bytes.spells(snapshot, saved) and saved.is_sound() { decoded.is_sound() }
  } by {
    a_copy_is_as_sound(decoded, saved)
  }

  Engine.restore(decoded)
}

// Returns none if this isn't something that `run` could have written.
fn replay(snapshot: [u8], records: [[u8]]) -> Engine? {
  claim every original: Engine {
    if stands_for(snapshot, records, original) and result is some(engine) {
      engine.has_records_of(original)
    }
  }

  var engine = try decode(snapshot)
  for at, record in records {
    invariant every original: Engine {
      every stages: Stages {
        if stages.explain(snapshot, records, original) { engine.has_records_of(stages.engines[at]) }
      }
    }

    if not replay_record(edit engine, record) { return none }
  }

  engine
}

fn catch_up(edit engine: Engine, records: [List<u8>]) -> Bool {
  claim if records.is_empty() { identical(engine, old engine) }
  claim every stages: Stages {
    if result and stages.lead_from(old engine, records) {
      engine.has_records_of(stages.engines[records.size])
    }
  }

  for at, record in records {
    invariant every stages: Stages {
      if stages.lead_from(old engine, records) { engine.has_records_of(stages.engines[at]) }
    }

    if not replay_record(edit engine, record) { return false }
  }

  true
}

fn replay_record(edit engine: Engine, record: [u8]) -> Bool {
  claim every before: Engine {
    every after: Engine {
      if result and is_record_of(record, before, after) and (old engine).has_records_of(before) {
        engine.has_records_of(after)
      }
    }
  }

  changes = bytes.try_decode<List<Request>>(record) else return false
  proof history_begins(engine, engine)
  for at, request in changes {
    invariant engine.follows_all(old engine, transactions_in(changes[..at]))

    spec previous = engine
    if not requests.answer(edit engine, request).is_change() { return false }
    proof history_goes_on(previous, engine, old engine, changes[..at], request)
    prove changes[..at] + [request] == changes[..at + 1]
  }

  prove every before: Engine {
    every after: Engine {
      if is_record_of(record, before, after) and (old engine).has_records_of(before) {
        engine.has_records_of(after)
      }
    }
  } by {
    same_history_same_records(engine, old engine, after, before, transactions_in(changes))
  }

  true
}
