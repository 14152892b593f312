// An engine that's kept in a folder.
//
// The journal holds requests, not their results. The engine is deterministic, so replaying them
// after a kill rebuilds the same placeholders, under the same depth limits. A run that ends
// normally leaves only a snapshot, so the next one evaluates nothing in order to start.
part batches, encoding, recovery, saved_journal

import bytes
import io
import ./engine {
  Engine, Snapshot, Transaction, a_copy_is_as_good, a_copy_is_as_sound, history_begins,
  history_grows, same_history_same_records, same_records_same_history, same_records_same_start,
}
import ./frames { Frames }
import ./graph { DepthLimit }
import ./journal { Bookmark, Journal }
import ./requests { Answer, Request }
import ./vouching
import ./waiting

pub const default_min_entry_bytes = 4 << 20

// One command's turn. The others wait until it's paused, closed or dropped.
pub unique type Database { journal: Journal, state: State, lock: io.Lock }

// A database between two turns, which holds no lock.
pub unique type Paused { bookmark: Bookmark, state: State }

// What a run keeps from one turn to the next.
unique type State {
  engine: Engine,
  folder: io.Folder,  // It's kept open, since its path may come to lead to another database.
  min_entry_bytes: Size,
}

pub type Unusable = missing | exists | damaged(at: Size) | unreadable

pub fn create(path: Path, depth_limit: DepthLimit) {
  // What's saved is an empty engine with this limit.
  claim if succeeds { journal.create returned _ }
  claim before journal.create(_, snapshot) {
    any engine: Engine {
      engine.is_new(depth_limit) and stands_for(snapshot, [], engine)
    }
  }

  folder = io.Folder.open_or_create(path)
  _lock = take_turn(folder)
  journal.create(folder, encode(Engine(depth_limit))) catch io.Error { reason: :exists, .. } {
    fail Unusable.exists
  }
}

fn take_turn(folder: io.Folder) -> io.Lock { waiting.for_lock(wait => folder.lock(wait)) }

// Waits for a turn.
pub fn open(path: Path, min_entry_bytes: Size = default_min_entry_bytes) -> Database {
  claim if succeeds {
    any load returned loaded { identical(result, loaded) }
  }

  folder = io.Folder.open_to_edit(path) catch io.Error { reason: :missing, .. } {
    fail Unusable.missing
  }

  lock = take_turn(folder)
  load(folder, lock, min_entry_bytes)
}

// Ends the turn. It takes no snapshot, since that would cost time that grows with the database.
pub fn Database.pause(take self) -> Paused {
  claim identical(result.state.engine, old @state.engine)
  claim if (old self).is_saved() { result.is_saved() }

  Database { journal: opened, state, lock } = take self
  paused = Paused { bookmark: opened.pause(state.folder), state }
  _ = take lock
  paused
}

// Waits for another turn, and replays what other paused runs have added to the journal. After any
// other change to that, it loads the database again.
pub fn Paused.resume(take self) -> Database {
  // Unless it loads, it has the records and limit of any engine that the added entries lead to.
  claim if succeeds {
    (any load returned loaded { identical(result, loaded) })
      or any added: List<List<u8>> { result.has_caught_up_from(old self, added) }
  }

  var state = take @state
  lock = take_turn(state.folder)
  if @bookmark.resume(state.folder) is some((opened, added))
      and catch_up(edit state.engine, added.map(entry => entry[..])) {
    proof catching_up_stays_saved(old self, added, state.engine)
    return Database { journal: opened, state, lock }
  }

  _ = take state.engine  // This frees its memory for the new one.
  load(state.folder, lock, state.min_entry_bytes)
}

// Answers the requests in order. What they changed is on the disk, by one sync, when this returns.
// After a failure the engine may be ahead of its journal, so drop the database without closing it.
pub fn Database.run(edit self, batch: [Request]) -> List<Answer> {
  // Every request is answered as if the commits before it had run at once.
  claim if succeeds {
    result.size == batch.size
      and are_right(result, batch, old @state.engine)
      and @state.engine.follows_all(old @state.engine, transactions_in(changes_in(batch, result)))
  }

  // The only work that's done for reads is what the answers say.
  claim if succeeds {
    @state.engine.work().done_for_reads
      == old @state.engine.work().done_for_reads + evaluated_in(result)
  }

  // One entry is added and synced, and it holds just the batch's changes, in order.
  claim Journal.append.calls.size <= 1
  claim if succeeds and changes_in(batch, result).size > 0 {
    any Journal.append(_, entry) returned _ {
      any changes: List<Request> {
        bytes.spells(entry, changes) and changes == changes_in(batch, result)
      }
    }
  }

  // So the journal still stands for the engine.
  claim if succeeds and (old self).is_saved() { @is_saved() }

  if @journal.is_due_for_snapshot(@state.min_entry_bytes) { @save_snapshot() }

  (answers, changes) = answer_all(edit @state.engine, batch)
  spec written = @journal.contents
  proof journal_stays(written.snapshot, written.entries, old @state.engine, @state.engine)
  if not changes.is_empty() {
    entry = bytes.encode(changes)
    proof journal_grows(written.snapshot, written.entries, entry, old @state.engine, @state.engine)
    @journal.append(entry)
  }

  answers
}

// Also returns the requests that changed the engine.
fn answer_all(edit engine: Engine, batch: [Request]) -> (List<Answer>, List<Request>) {
  claim result.0.size == batch.size and are_right(result.0, batch, old engine)
  claim result.1 == changes_in(batch, result.0)
  claim engine.follows_all(old engine, transactions_in(result.1))
  claim engine.work().done_for_reads == old engine.work().done_for_reads + evaluated_in(result.0)

  var answers = List<Answer>(), changes = List<Request>()
  proof history_begins(engine, engine)
  for at, request in batch {
    invariant answers.size == at and changes == changes_in(batch, answers)
    invariant engine.follows_all(old engine, transactions_in(changes))

    spec before = engine
    answer = requests.answer(edit engine, request)
    proof history_goes_on(before, engine, old engine, changes, request)
    if answer.is_change() { changes.push(request) }
    answers.push(answer)
  }

  (answers, changes)
}

pub fn Database.close(take self) {
  claim before journal.replace_with(_, snapshot) { stands_for(snapshot, [], old @state.engine) }

  if @journal.has_entries() { @save_snapshot() }
}

fn Database.save_snapshot(edit self) {
  claim before journal.replace_with(_, snapshot) { stands_for(snapshot, [], old @state.engine) }
  claim identical(@state.engine, old @state.engine)
  claim if succeeds { @is_saved() }

  encoded = encode(@state.engine)
  @journal.fail_if_changed()
  @journal = journal.replace_with(@state.folder, encoded)
}
