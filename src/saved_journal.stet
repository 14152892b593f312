// What a journal stands for. Only claims use this.
part of database

// Whether a journal with this snapshot and these records stands for the engine.
spec fn stands_for(snapshot: [u8], records: [[u8]], engine: Engine) -> Bool {
  opaque

  any stages: Stages { stages.explain(snapshot, records, engine) }
}

// The engine as it was at the snapshot, and after each record.
spec data Stages { engines: List<Engine> }

spec fn Stages.explain(self, snapshot: [u8], records: [[u8]], engine: Engine) -> Bool {
  @engines.size == records.size + 1
    and is_snapshot_of(snapshot, @engines[0])
    and (every at in 0..records.size { is_record_of(records[at], @engines[at], @engines[at + 1]) })
    and engine.has_records_of(@engines[records.size])
}

// Whether these are the stages that the records take `start` through.
spec fn Stages.lead_from(self, start: Engine, records: [[u8]]) -> Bool {
  @engines.size == records.size + 1
    and start.has_records_of(@engines[0])
    and every at in 0..records.size { is_record_of(records[at], @engines[at], @engines[at + 1]) }
}

spec fn is_snapshot_of(snapshot: [u8], engine: Engine) -> Bool {
  opaque

  any saved: Snapshot {
    bytes.spells(snapshot, saved) and saved.has_records_of(engine)
  }
}

spec fn is_sound_snapshot(snapshot: [u8]) -> Bool {
  opaque

  any saved: Snapshot { bytes.spells(snapshot, saved) and saved.is_sound() }
}

spec fn is_record_of(record: [u8], before: Engine, after: Engine) -> Bool {
  opaque

  any changes: List<Request> {
    bytes.spells(record, changes) and after.follows_all(before, transactions_in(changes))
  }
}

// Whether what has been written to the journal stands for the engine as it is now.
spec fn Database.is_saved(self) -> Bool { stands_for(@journal.snapshot, @journal.records, @engine) }

spec fn Paused.is_saved(self) -> Bool { stands_for(@journal.snapshot, @journal.records, @engine) }

// Whether its journal has gained just these records since the pause, and its engine their changes.
spec fn Database.has_caught_up_from(self, paused: Paused, added: [List<u8>]) -> Bool {
  @journal.snapshot == paused.journal.snapshot
    and @journal.records == paused.journal.records + added
    and (added.size > 0 or identical(@engine, paused.engine))
    and every stages: Stages {
      if stages.lead_from(paused.engine, added) {
        @engine.has_records_of(stages.engines[added.size])
          and (@is_saved() or not paused.is_saved())
      }
    }
}

proof fn journal_begins(snapshot: [u8], engine: Engine) {
  require is_snapshot_of(snapshot, engine)
  claim stands_for(snapshot, [], engine)

  name_stages(Stages { engines: [engine] }, snapshot, [], engine)
}

proof fn journal_grows(
  snapshot: [u8],
  records: [[u8]],
  record: [u8],
  before: Engine,
  after: Engine,
) {
  require is_record_of(record, before, after)
  claim if stands_for(snapshot, records, before) { stands_for(snapshot, records + [record], after) }

  prove every stages: Stages {
    if stages.explain(snapshot, records, before) { stands_for(snapshot, records + [record], after) }
  } by {
    last = stages.engines[records.size]
    prove every changes: List<Request> {
      if after.follows_all(before, transactions_in(changes)) {
        after.follows_all(last, transactions_in(changes))
      }
    } by {
      same_records_same_start(after, before, last, transactions_in(changes))
    }

    name_stages(Stages { engines: stages.engines + [after] }, snapshot, records + [record], after)
  }
}

proof fn journal_catches_up(
  snapshot: [u8],
  records: [[u8]],
  added: [[u8]],
  before: Engine,
  stages: Stages,
  count: Int,
) {
  require stands_for(snapshot, records, before), stages.lead_from(before, added)
  require 0 <= count <= added.size
  decreases count
  claim stands_for(snapshot, records + added[..count], stages.engines[count])

  if count == 0 {
    journal_stays(snapshot, records, before, stages.engines[0])
  } else {
    last = count - 1
    journal_catches_up(snapshot, records, added, before, stages, last)
    journal_grows(
      snapshot,
      records + added[..last],
      added[last],
      stages.engines[last],
      stages.engines[count],
    )
  }
}

proof fn journal_stays(snapshot: [u8], records: [[u8]], before: Engine, after: Engine) {
  claim if stands_for(snapshot, records, before) and after.has_records_of(before) {
    stands_for(snapshot, records, after)
  }
}

proof fn name_stages(stages: Stages, snapshot: [u8], records: [[u8]], engine: Engine) {
  require stages.explain(snapshot, records, engine)
  claim stands_for(snapshot, records, engine)
}
