// Turns an engine into a snapshot's bytes, and back.
part of database

fn encode(engine: Engine) -> List<u8> {
  claim stands_for(result, [], engine) and is_sound_snapshot(result)

  snapshot = bytes.encode(engine.snapshot())
  proof journal_begins(snapshot, engine)
  snapshot
}

fn decode(snapshot: [u8]) -> Engine? {
  claim if is_sound_snapshot(snapshot) { result is not none }
  claim every original: Engine {
    if is_snapshot_of(snapshot, original) and result is some(engine) {
      engine.has_records_of(original)
    }
  }

  decoded = try bytes.try_decode<Snapshot>(snapshot)
  prove every original: Engine {
    every saved: Snapshot {
      if bytes.spells(snapshot, saved) and saved.has_records_of(original) {
        decoded.has_records_of(original)
      }
    }
  } by {
    a_copy_is_as_good(decoded, saved, original)
  }

  prove every saved: Snapshot {
    if bytes.spells(snapshot, saved) and saved.is_sound() { decoded.is_sound() }
  } by {
    a_copy_is_as_sound(decoded, saved)
  }

  Engine.restore(decoded)
}
