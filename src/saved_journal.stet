// What a journal stands for. Only claims use this.
part of database

// Whether a journal with this snapshot and these entries stands for the engine.
spec fn stands_for(snapshot: [u8], entries: [[u8]], engine: Engine) -> Bool {
  opaque

  any stages: Stages { stages.explain(snapshot, entries, engine) }
}

// The engine as it was at the snapshot, and after each entry.
spec data Stages { engines: List<Engine> }

spec fn Stages.explain(self, snapshot: [u8], entries: [[u8]], engine: Engine) -> Bool {
  @engines.size == entries.size + 1
    and is_snapshot_of(snapshot, @engines[0])
    and (every at in 0..entries.size {
      is_entry_between(entries[at], @engines[at], @engines[at + 1])
    })
    and engine.has_records_of(@engines[entries.size])
}

// Whether these are the stages that the entries take `start` through.
spec fn Stages.lead_from(self, start: Engine, entries: [[u8]]) -> Bool {
  @engines.size == entries.size + 1
    and start.has_records_of(@engines[0])
    and every at in 0..entries.size {
      is_entry_between(entries[at], @engines[at], @engines[at + 1])
    }
}

spec fn is_snapshot_of(snapshot: [u8], engine: Engine) -> Bool {
  opaque

  any saved: Snapshot {
    bytes.spells(snapshot, saved) and saved.has_records_of(engine)
  }
}

spec fn is_sound_snapshot(snapshot: [u8]) -> Bool {
  opaque

  any saved: Snapshot { bytes.spells(snapshot, saved) and saved.is_sound() }
}

spec fn is_entry_between(entry: [u8], before: Engine, after: Engine) -> Bool {
  opaque

  any changes: List<Request> {
    bytes.spells(entry, changes) and after.follows_all(before, transactions_in(changes))
  }
}

// Whether what has been written to the journal stands for the engine as it is now.
spec fn Database.is_saved(self) -> Bool {
  stands_for(@journal.contents.snapshot, @journal.contents.entries, @state.engine)
}

spec fn Paused.is_saved(self) -> Bool {
  stands_for(@bookmark.contents.snapshot, @bookmark.contents.entries, @state.engine)
}

// Whether its journal has gained just these entries since the pause, and its engine their changes.
spec fn Database.has_caught_up_from(self, paused: Paused, added: [List<u8>]) -> Bool {
  @journal.contents.snapshot == paused.bookmark.contents.snapshot
    and @journal.contents.entries == paused.bookmark.contents.entries + added
    and (added.size > 0 or identical(@state.engine, paused.state.engine))
    and every stages: Stages {
      if stages.lead_from(paused.state.engine, added) {
        @state.engine.has_records_of(stages.engines[added.size])
          and (@is_saved() or not paused.is_saved())
      }
    }
}

proof fn journal_begins(snapshot: [u8], engine: Engine) {
  require is_snapshot_of(snapshot, engine)
  claim stands_for(snapshot, [], engine)

  name_stages(Stages { engines: [engine] }, snapshot, [], engine)
}

proof fn journal_grows(
  snapshot: [u8],
  entries: [[u8]],
  entry: [u8],
  before: Engine,
  after: Engine,
) {
  require is_entry_between(entry, before, after)
  claim if stands_for(snapshot, entries, before) { stands_for(snapshot, entries + [entry], after) }

  prove every stages: Stages {
    if stages.explain(snapshot, entries, before) { stands_for(snapshot, entries + [entry], after) }
  } by {
    last = stages.engines[entries.size]
    prove every changes: List<Request> {
      if after.follows_all(before, transactions_in(changes)) {
        after.follows_all(last, transactions_in(changes))
      }
    } by {
      same_records_same_start(after, before, last, transactions_in(changes))
    }

    name_stages(Stages { engines: stages.engines + [after] }, snapshot, entries + [entry], after)
  }
}

// If a paused run's journal stood for its engine, it still does once both have the added entries.
proof fn catching_up_stays_saved(paused: Paused, added: [List<u8>], caught_up: Engine) {
  spec written = paused.bookmark.contents
  claim every stages: Stages {
    if paused.is_saved()
        and stages.lead_from(paused.state.engine, added)
        and caught_up.has_records_of(stages.engines[added.size]) {
      stands_for(written.snapshot, written.entries + added, caught_up)
    }
  } by {
    journal_catches_up(
      written.snapshot, written.entries, added, paused.state.engine, stages, added.size,
    )
    journal_stays(written.snapshot, written.entries + added, stages.engines[added.size], caught_up)
  }
}

proof fn journal_catches_up(
  snapshot: [u8],
  entries: [[u8]],
  added: [[u8]],
  before: Engine,
  stages: Stages,
  count: Int,
) {
  require stands_for(snapshot, entries, before), stages.lead_from(before, added)
  require 0 <= count <= added.size
  decreases count
  claim stands_for(snapshot, entries + added[..count], stages.engines[count])

  if count == 0 {
    journal_stays(snapshot, entries, before, stages.engines[0])
  } else {
    last = count - 1
    journal_catches_up(snapshot, entries, added, before, stages, last)
    journal_grows(
      snapshot,
      entries + added[..last],
      added[last],
      stages.engines[last],
      stages.engines[count],
    )
  }
}

proof fn journal_stays(snapshot: [u8], entries: [[u8]], before: Engine, after: Engine) {
  claim if stands_for(snapshot, entries, before) and after.has_records_of(before) {
    stands_for(snapshot, entries, after)
  }
}

proof fn name_stages(stages: Stages, snapshot: [u8], entries: [[u8]], engine: Engine) {
  require stages.explain(snapshot, entries, engine)
  claim stands_for(snapshot, entries, engine)
}
