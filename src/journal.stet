// The database's one file: a snapshot, followed by an entry for each batch of changes since then.
import io
import ./frames { Frames }
import ./vouching
import ./waiting

pub const file_name = "journal"

// A journal during a turn.
pub unique type Journal { file: io.Appender, pub readonly contents: Contents }

// Where a run left off, while others may use the file.
pub unique type Bookmark { position: io.Bookmark?, pub readonly contents: Contents }

// What a run knows of the file's frames.
pub type Contents {
  salt: u64,
  snapshot_end: Size,
  pub readonly snapshot: ProofOnly<List<u8>>,
  pub readonly entries: ProofOnly<List<List<u8>>>,
}

fn Contents.new(salt: u64, snapshot: [u8], entries: [[u8]]) -> Contents {
  Contents {
    salt,
    snapshot_end: frames.frame_size(snapshot),
    snapshot: proof_only(snapshot),
    entries: proof_only(entries),
  }
}

// Saves a new journal, and fails if there's one already.
pub fn create(folder: io.Folder, snapshot: [u8]) {
  claim if succeeds {
    any io.Folder.save_new(parent, to, data, _, durable) returned _ {
      parent.name == folder.name
        and to == file_name
        and durable
        and any salt: u64 { data == frames.encode(salt, snapshot) }
    }
  }

  folder.save_new(file_name, frames.encode(new_salt(), snapshot))
}

// Replaces the journal with one that has only this snapshot. A crash leaves one or the other.
pub fn replace_with(folder: io.Folder, snapshot: [u8]) -> Journal {
  claim if succeeds {
    result.contents.snapshot == snapshot and result.contents.entries.size == 0
  }

  claim if succeeds {
    any io.Folder.save(parent, to, data, _, durable) returned _ {
      parent.name == folder.name
        and to == file_name
        and durable
        and data == frames.encode(result.contents.salt, snapshot)
    }
  }

  salt = new_salt()
  folder.save(file_name, frames.encode(salt, snapshot))
  Journal { file: open_file(folder), contents: Contents(salt, snapshot, []) }
}

// Opens a journal that has just these frames. Any entries among them have to be vouched for.
pub fn reopen(folder: io.Folder, found: Frames) -> Journal {
  var file = open_file(folder)

  // The last run may have ended before it synced the file's name, or the removal of a failed write.
  file.sync()
  Journal { file, contents: Contents(found.salt, found.first, found.rest) }
}

// The file has its own lock, which a command on a copy that's made with hard links may be holding.
fn open_file(folder: io.Folder, take bookmark: io.Bookmark? = none) -> io.Appender {
  waiting.for_lock(wait => folder.open_appender(file_name, bookmark.take(), wait))
}

fn new_salt() -> u64 { Random.bytes(8).load_le64(0) }

// The entry is on the disk when this returns.
pub fn Journal.append(edit self, entry: [u8]) {
  claim if succeeds {
    @file.synced_size == @file.size
      and io.Appender.add returned _
      and @file.added == old @file.added + frames.encode(@contents.salt, entry)
  }

  claim if succeeds {
    @contents.snapshot == old @contents.snapshot
      and @contents.entries == old @contents.entries + [entry]
  }

  @file.add(frames.encode(@contents.salt, entry))
  @file.sync()
  @contents.entries = proof_only(@contents.entries + [entry])
}

// Fails if another program has replaced the file, or changed its size. Any call of an Appender
// checks that, and this one has nothing to write.
pub fn Journal.fail_if_changed(edit self) { @file.sync() }

pub fn Journal.has_entries(self) -> Bool { @file.size > @contents.snapshot_end }

// Waiting until the entries outweigh the snapshot keeps the cost of snapshots in proportion.
pub fn Journal.is_due_for_snapshot(self, min_entry_bytes: Size) -> Bool {
  @file.size - @contents.snapshot_end >= max(@contents.snapshot_end, min_entry_bytes)
}

pub fn Journal.pause(take self, folder: io.Folder) -> Bookmark {
  Journal { file, contents } = take self
  vouching.vouch(folder, contents.salt, file.synced_size)
  Bookmark { position: file.into_bookmark(), contents }
}

// Also returns the entries that other runs have added. Returns none if nobody vouches for those, or
// if the file has changed in any other way.
pub fn Bookmark.resume(take self, folder: io.Folder) -> (Journal, List<List<u8>>)? {
  claim if succeeds and result is some((resumed, added)) {
    resumed.contents.snapshot == old @contents.snapshot
      and resumed.contents.entries == old @contents.entries + added
  }

  // Opening an Appender would create it.
  if not folder.exists(file_name) { return none }

  Bookmark { position, contents } = take self
  var file = open_file(folder, position)

  // Another journal can have the same inode, size and time, but it has its own salt.
  if frames.salt_of(try file.file.read_exact(0, frames.header_size)) != contents.salt {
    return none
  }

  added: List<List<u8>> = match file.change {
    :same => []
    :grown(from) if vouching.is_vouched_for(folder, contents.salt, file.size) => {
      file.sync()  // As in `reopen`, a failed write may have been removed since.
      try entries_from(file, from, contents.salt)
    }
    :grown(_) | :other => return none
  }

  grown = Contents { ..contents, entries: proof_only(contents.entries + added) }
  (Journal { file, contents: grown }, added)
}

// Returns none unless the rest of the file is whole frames.
fn entries_from(file: io.Appender, from: Size, salt: u64) -> List<List<u8>>? {
  bytes = try file.file.read_exact(from, file.size - from)
  (entries, end) = frames.payloads_from(bytes, 0, salt)
  if end < bytes.size { return none }
  entries.map(entry => copy entry)
}
