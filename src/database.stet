// An engine that's kept in a folder.
//
// The journal records requests, not their results. The engine is deterministic, so replaying them
// after a kill rebuilds the same placeholders, under the same depth limit. A run that ends normally
// leaves only a snapshot, so the next one evaluates nothing in order to start.
import bytes
import io
import ./engine { Engine, Snapshot }
import ./frames
import ./graph { DepthLimit }
import ./journal { Journal }
import ./requests { Answer, Request }

pub const default_min_record_bytes = 4 << 20

pub unique type Database {
  engine: Engine,
  journal: Journal,
  path: Path,
  min_record_bytes: Size,
  lock: io.Lock,
  pub readonly dropped_torn_end: Bool,  // whether opening it left out the end of the journal
}

pub type Unusable = missing | exists | damaged(at: Size) | unreadable

pub fn create(folder: Path, depth_limit: DepthLimit) {
  io.make_folders(folder)
  _lock = io.lock("{folder}/")
  journal.create(
    "{folder}/journal",
    encode(Engine(depth_limit)),
  ) catch io.Error { reason: :exists, .. } {
    fail Unusable.exists
  }
}

// Waits for any other run to close the database, and recovers it if the last one didn't.
pub fn open(folder: Path, min_record_bytes: Size = default_min_record_bytes) -> Database {
  path: Path = "{folder}/journal"
  lock = io.lock("{folder}/") catch io.Error { reason: :missing, .. } { fail Unusable.missing }
  file = io.read(path) catch io.Error { reason: :missing, .. } { fail Unusable.missing }
  found = frames.decode(file) catch damage { fail Unusable.damaged(damage.at) }
  engine = replay(found.first, found.rest) else fail Unusable.unreadable

  // What an interrupted run wrote may read back without being on the disk, so don't build on it.
  opened = if found.has_torn_end or not found.rest.is_empty() {
    journal.replace_with(path, encode(engine))
  } else {
    journal.reopen(path, found.salt)
  }

  Database {
    engine,
    journal: opened,
    path,
    min_record_bytes,
    lock,
    dropped_torn_end: found.has_torn_end,
  }
}

fn encode(engine: Engine) -> List<u8> { bytes.encode(engine.snapshot()) }

// Returns none if this isn't something that `run` could have written.
fn replay(snapshot: [u8], records: [[u8]]) -> Engine? {
  var engine = try Engine.restore(try bytes.try_decode<Snapshot>(snapshot))
  for record in records {
    for request in try bytes.try_decode<List<Request>>(record) {
      if not requests.answer(edit engine, request).is_change() { return none }
    }
  }

  engine
}

// Answers the requests in order. What they changed is on the disk, by one sync, when this returns.
// After a failure the engine may be ahead of its journal, so drop the database without closing it.
pub fn Database.run(edit self, batch: [Request]) -> List<Answer> {
  claim if succeeds and result.any(answer => answer.is_change()) { Journal.append returned _ }

  if @journal.is_due_for_snapshot(@min_record_bytes) { @save_snapshot() }

  var answers = List<Answer>(), changes = List<Request>()
  for request in batch {
    answer = requests.answer(edit @engine, request)
    if answer.is_change() { changes.push(request) }
    answers.push(answer)
  }

  if not changes.is_empty() { @journal.append(bytes.encode(changes)) }
  answers
}

pub fn Database.committed(self) -> Size { @engine.committed }

pub fn Database.close(take self) {
  if @journal.has_records() { @save_snapshot() }
}

fn Database.save_snapshot(edit self) { @journal = journal.replace_with(@path, encode(@engine)) }
