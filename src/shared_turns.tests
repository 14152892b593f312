// These tests pause and resume runs that share a database.
import system { FakeDisk }
import ./database { Paused, ask, create, open, entry_count }
import ./frames
import ./model { SmallLimit, Step }

with Fs, Disk, FileInfo, FileControl = FakeDisk.new()

test "answers match the model's, whichever of two runs takes each turn" (
  limit: SmallLimit,
  steps: List<Step>,
  switches: List<Bool>,
) {
  create("db", limit)
  var next = open("db", min_entry_bytes: 1).pause(), other = open("db").pause()
  for at, exchange in model.exchanges(limit, steps) {
    if switches.get(at) == true { swap(edit next, edit other) }
    var database = next.resume()
    expect ask(edit database, exchange.line) == exchange.answer
    next = database.pause()
  }
}

test "a run that's alone neither loads nor takes a snapshot for a pause" {
  create("db", 10)
  var database = open("db")
  for number in 1..=5 {
    expect ask(edit database, "install m{number} north 0") == "committed {number}\n"
    database = database.pause().resume()
    expect entry_count() == number  // Either would have folded the entries away.
  }
}

type RunId = Int where 0 <= it <= 2

fn bytes_read() -> Int {
  Fs.read.calls.sum(call => if call.result is :ok(whole) { whole.size } else { 0 })
    + Disk.read_at.calls.sum(call => if call.result is :ok(count) { count } else { 0 })
    + Disk.read_at_yielding.calls.sum(call => if call.result is :ok(count) { count } else { 0 })
}

fn journal_salt() -> u64? { frames.salt_of(Fs.files["db/journal"]) }

test "runs that share a script take only a lone run's snapshots, and read only what's new" (
  turns: List<(RunId, u8)>,
) {
  create("db", 10)
  create("alone", 10)
  var alone = open("alone", min_entry_bytes: 1), runs = Map<RunId, Paused>()
  var seen_sizes = Map<(RunId, u64?), Int>()
  for at, (id, length) in turns {
    size_before = Fs.files["db/journal"].size
    seen = seen_sizes.get((id, journal_salt())) else 0
    read_before = bytes_read()
    var database = match runs.swap_remove(id) {
      some(paused) => paused.resume()
      none => open("db", min_entry_bytes: 1)
    }

    line = "install m{at} n{"n".repeat(Int(length) * 10)} 0"
    expect ask(edit database, line) == ask(edit alone, line)
    runs[id] = database.pause()
    seen_sizes[(id, journal_salt())] = Fs.files["db/journal"].size
    expect entry_count() == frames.decode(Fs.files["alone/journal"]).rest.size

    // An Appender reads new bytes too, for its checksum. If the whole file was new to it, it reads
    // all of that once more as the turn ends.
    if entry_count() > 1 {
      again = if seen == 0 { Fs.files["db/journal"].size } else { 0 }
      expect bytes_read() - read_before <= frames.header_size + 2 * (size_before - seen) + again
    }
  }
}
