import codec
import file_details
import sim
import system { FakeDisk }
import ./model { SmallLimit, Step }
import ./script

with Fs, Disk, FileInfo, FileControl = FakeDisk.new()

fn Database.ask(edit self, line: Str) -> Text {
  request = script.parse(line) else panic("the line isn't blank")
  @run([request])[0].text()
}

// Leaves a journal with two records, as a kill would.
fn abandon_database() {
  create("db", 10)
  var database = open("db")
  expect database.ask("install ann north 0") == "committed 1\n"
  expect database.ask("update ann 7") == "committed 2\n"
}

fn record_count() -> Int { frames.decode(Fs.files["db/journal"]).rest.size }

type Ending = close | kill | power_cut

test "answers match the model's, however each run ends" (
  limit: SmallLimit,
  steps: List<Step>,
  runs: List<(u8, Ending)>,
) {
  create("db", limit)
  var script_left = model.exchanges(limit, steps)
  for (length, ending) in runs + [(255, :close)] {
    var database = open("db", min_record_bytes: 1)
    later = script_left.split_off(min(Int(length), script_left.size))
    for exchange in script_left { expect database.ask(exchange.line) == exchange.answer }
    script_left = later
    if ending == :close { database.close() } else { _ = take database }
    if ending == :power_cut { Disk.restart(Sim.below(9)) }
  }
}

test "a refusal, a report and a read that evaluates nothing aren't written" {
  abandon_database()
  var database = open("db")
  _ = database.ask("read usage ann")
  before = copy Fs.files["db/journal"]
  _ = database.ask(each("update ann 6", "report", "read usage ann"))
  expect Fs.files["db/journal"] == before
}

test "the work of reading a closed period is written once, and outlasts a kill" {
  abandon_database()
  expect open("db").ask("close north jan") == "committed 3\n"
  line = each("read total north jan", "read usage ann jan", "read bills north jan")
  first = open("db").ask(line)
  expect first.ends_with("jan 7 (evaluated 1)\n")
  expect open("db").ask(line) == first.replace("evaluated 1", "evaluated 0")
  expect record_count() == 0
}

test "a long run folds its records into a snapshot, and so does closing" {
  create("db", 10)
  var database = open("db", min_record_bytes: 500)
  _ = database.ask("install ann north 0")
  for reading in 0..200 {
    _ = database.ask("update ann {reading}")
    expect 1 <= record_count() <= 20
  }

  database.close()
  expect record_count() == 0
}

test "a torn record is dropped, and new ones can follow" {
  abandon_database()
  Fs.files["db/journal"].truncate(Fs.files["db/journal"].size - 1)
  expect open("db").ask("update ann 3") == "committed 2\n"
  expect open("db").ask("read usage ann") == "usage ann 3 (evaluated 1)\n"
}

test "a damaged journal is refused, and left as it is" {
  abandon_database()
  Fs.files["db/journal"][20] ^= 1
  damaged = copy Fs.files["db/journal"]
  expect open("db") fails Unusable.damaged(0)
  expect Fs.files["db/journal"] == damaged
}

// Leaves ten answered batches of one line each, as a kill would. Returns where the sixth begins.
fn abandon_ten_batches() -> Size {
  create("db", 10)
  var database = open("db"), starts = List<Size>()
  for number in 1..=10 {
    starts.push(Fs.files["db/journal"].size)
    expect database.ask("install m{number} north 1") == "committed {number}\n"
  }

  starts[5]
}

fn overwrite_journal(from: Size, filler: u8) {
  for edit byte in Fs.files["db/journal"][from..] { byte = filler }
}

test "damage from inside a batch to the end is refused, if that batch's header is left" {
  sixth = abandon_ten_batches()
  overwrite_journal(sixth + each(16..30), each(0, 0xff))
  damaged = copy Fs.files["db/journal"]
  expect open("db") fails Unusable.damaged(at) and at == sixth
  expect Fs.files["db/journal"] == damaged
}

// This is the limit that NOTES.md gives. One large batch could have been torn in just these ways.
test "damage that takes the header too, or cuts the journal short, passes for a torn write" {
  sixth = abandon_ten_batches()
  if each(true, false) {
    overwrite_journal(sixth + each(0..4), each(0, 0xff))
  } else {
    size = sixth + each(0..30)
    Fs.files["db/journal"].truncate(size)
  }

  expect open("db").ask("report").starts_with("transactions: 5\n")
}

test "a power cut that tears a large batch is never taken for damage" {
  create("db", 10)
  var database = open("db")

  // The name's length puts the large batch's header on either side of a sector's end, or across it.
  _ = database.ask("install ann {"n".repeat(each(405..435))} 0")
  Fs.garbles_torn_writes = each(false, true)
  Fs.power_loss_after = 1
  expect database.run(List.filled(200, Request.commit(:update("ann", 1)))) fails _
  _ = take database
  Disk.restart(each(1..6))

  report = open("db").ask("report")
  expect report.starts_with("transactions: 1\n") or report.starts_with("transactions: 201\n")
}

test "a full disk, and then a power cut in the next run, leave a database that opens" {
  create("db", 10)
  Fs.free_bytes = 5000
  expect open("db").ask("install ann {"n".repeat(20_000)} 0") fails io.Error { reason: :full, .. }
  Fs.free_bytes = 1_000_000

  var database = open("db")
  Fs.power_loss_after = 1
  expect database.ask("install bo {"n".repeat(1000)} 0") fails _
  _ = take database
  Disk.restart(each(0..30))
  expect open("db").ask("install ann north 0").starts_with("committed")
}

test "a batch that a report has shown to be lost doesn't come back after a power cut" {
  create("db", 10)
  var database = open("db")
  Fs.failing_changes = [0]
  expect database.ask("install ann north 0") fails _
  _ = take database

  expect open("db").ask("report").starts_with("transactions: 0\n")
  Disk.restart(each(0..30))
  expect open("db").ask("report").starts_with("transactions: 0\n")
}

// How many commits there may be, going by what the runs so far have seen and been told.
type Known { fewest: Int = 0, most: Int = 0 }

fn Known.check(edit self, database: Database) {
  expect @fewest <= database.engine.committed <= @most
  self = Known { fewest: database.engine.committed, most: database.engine.committed }
}

fn Known.commit_one(edit self, place: Str) {
  var database = open("db")
  @check(database)
  @most += 1
  answer = database.ask("install m{@most} {place} 0")
  expect answer == "committed {@most}\n"
  @fewest = @most
  database.close()
}

test "what a run has seen stands, wherever one run's disk fails and the next one's power is cut" {
  set_time_limit(120s)
  create("db", 10)
  var known = Known {}
  Fs.failing_changes = [each(0..10)]
  known.commit_one("n".repeat(each(1, 5000))) catch io.Error(_) {}

  Fs.failing_changes = []
  Fs.power_loss_after = each(0..10)
  known.commit_one("n".repeat(each(1, 1000))) catch io.Error(_) {}

  Disk.restart(each(0..12))
  known.check(open("db"))
}

test "a whole record that makes no sense is refused" {
  abandon_database()
  refused: List<Request> = [:commit(:reset("south"))]
  record = each(bytes.encode(refused), copy "nonsense".bytes)
  salt = frames.decode(Fs.files["db/journal"]).salt
  Fs.files["db/journal"].append(frames.encode(salt, record))
  expect open("db") fails Unusable.unreadable
}

test "a run that closes doesn't overwrite a new database in its folder's place" {
  create("db", 10)
  var earlier = open("db")
  expect earlier.ask("install cy south 0") == "committed 1\n"
  io.rename("db", "archive")
  abandon_database()

  earlier.close()
  expect open("db").ask("read usage ann") == "usage ann 7 (evaluated 1)\n"
  expect open("archive").ask("read usage cy") == "usage cy 0 (evaluated 0)\n"
}

type Swap = move_folder | remove_folder | rename_over_journal | copy_into_journal

fn put_other_in_place(swap: Swap) {
  match swap {
    :move_folder => io.rename("db", "archive")
    :remove_folder => io.remove_tree("db")
    :rename_over_journal => io.rename("other/journal", "db/journal")
    :copy_into_journal => {
      file = io.open_to_write("db/journal")
      file.resize(0)
      file.add(io.read("other/journal"))
    }
  }

  if not io.exists("db") { io.rename("other", "db") }
}

test "a run writes only to its own journal, however another takes its place" {
  create("db", 10)
  create("other", 20)

  // With no minimum size, this long name makes the next batch begin with a snapshot.
  var database = open("db", min_record_bytes: each(1, default_min_record_bytes))
  _ = database.ask("install ann {"n".repeat(100)} 0")
  other = io.read("other/journal")
  swap = each(Swap.all)
  put_other_in_place(swap)

  updates = each(0..3)
  went_on = {
    for _ in 0..updates { _ = database.ask("update ann 7") }
    database.close()
    true
  } catch io.Error(_) {
    false
  }

  expect io.read("db/journal") == other
  expect went_on == (swap == :move_folder)
  if went_on { expect open("archive").engine.committed == 1 + updates }
}

test "answers match the model's, whichever of two runs takes each turn" (
  limit: SmallLimit,
  steps: List<Step>,
  switches: List<Bool>,
) {
  create("db", limit)
  var next = open("db", min_record_bytes: 1).pause(), other = open("db").pause()
  for at, exchange in model.exchanges(limit, steps) {
    if switches.get(at) == true { swap(edit next, edit other) }
    var database = next.resume()
    expect database.ask(exchange.line) == exchange.answer
    next = database.pause()
  }
}

test "a run that's alone neither loads nor takes a snapshot for a pause" {
  create("db", 10)
  var database = open("db")
  for number in 1..=5 {
    expect database.ask("install m{number} north 0") == "committed {number}\n"
    database = database.pause().resume()
    expect record_count() == number  // Either would have folded the records away.
  }
}

type RunId = Int where 0 <= it <= 2

fn bytes_read() -> Int {
  Fs.read.calls.sum(call => if call.result is :ok(whole) { whole.size } else { 0 })
    + Disk.read_at.calls.sum(call => if call.result is :ok(count) { count } else { 0 })
    + Disk.read_at_yielding.calls.sum(call => if call.result is :ok(count) { count } else { 0 })
}

fn journal_salt() -> u64? { frames.salt_of(Fs.files["db/journal"]) }

test "runs that share a script take only a lone run's snapshots, and read only what's new" (
  turns: List<(RunId, u8)>,
) {
  create("db", 10)
  create("alone", 10)
  var alone = open("alone", min_record_bytes: 1), runs = Map<RunId, Paused>()
  var seen_sizes = Map<(RunId, u64?), Int>()
  for at, (id, length) in turns {
    size_before = Fs.files["db/journal"].size
    seen = seen_sizes.get((id, journal_salt())) else 0
    read_before = bytes_read()
    var database = match runs.swap_remove(id) {
      some(paused) => paused.resume()
      none => open("db", min_record_bytes: 1)
    }

    line = "install m{at} n{"n".repeat(Int(length) * 10)} 0"
    expect database.ask(line) == alone.ask(line)
    runs[id] = database.pause()
    seen_sizes[(id, journal_salt())] = Fs.files["db/journal"].size
    expect record_count() == frames.decode(Fs.files["alone/journal"]).rest.size

    // An Appender reads new bytes too, for its checksum. If the whole file was new to it, it reads
    // all of that once more as the turn ends.
    if record_count() > 1 {
      again = if seen == 0 { Fs.files["db/journal"].size } else { 0 }
      expect bytes_read() - read_before <= frames.header_size + 2 * (size_before - seen) + again
    }
  }
}

test "a paused run goes on from whichever journal is in the folder that it opened" {
  create("db", 10)
  create("other", 20)
  paused = open("db").pause()
  swap = each(Swap.all)
  put_other_in_place(swap)
  match swap {
    :remove_folder => expect paused.resume() fails Unusable.missing
    :move_folder => expect paused.resume().ask("report").ends_with("depth limit: 10\n")
    :rename_over_journal | :copy_into_journal =>
      expect paused.resume().ask("report").ends_with("depth limit: 20\n")
  }
}

test "a paused run notices another journal that has the same inode, size and time" {
  create("db", 10)
  create("other", 20)
  paused = open("db").pause()
  before = io.open("db/journal").stat()
  put_other_in_place(:copy_into_journal)
  file_details.set_times("db/journal", before.modified, before.modified)
  expect io.stat("db/journal") == before
  expect paused.resume().ask("report").ends_with("depth limit: 20\n")
}

test "a paused run whose journal is gone doesn't make another" {
  abandon_database()
  paused = open("db").pause()
  io.remove("db/journal")
  expect paused.resume() fails Unusable.missing
  expect io.list_names("db").is_empty()
}

test "what a paused run goes on to see stands, wherever another run's disk failed meanwhile" {
  create("db", 10)
  var known = Known {}, database = open("db")
  if each(false, true) {
    expect database.ask("install m1 north 0") == "committed 1\n"
    known = Known { fewest: 1, most: 1 }
  }

  paused = database.pause()
  Fs.failing_changes = [each(0..20)]
  known.commit_one("n".repeat(each(1, 5000))) catch io.Error(_) {}

  Fs.failing_changes = []
  known.check(paused.resume())
  Disk.restart(each(0..12))
  known.check(open("db"))
}

// Leaves a record that reads back and isn't on the disk, as a kill just after a failed sync would.
fn add_lost_record() {
  changes: List<Request> = [:commit(:install("cy", "n".repeat(10_000), 0))]
  file = io.open_to_write("db/journal")
  file.add(frames.encode(frames.decode(Fs.files["db/journal"]).salt, bytes.encode(changes)))
  Fs.failing_syncs = 1
  expect file.sync() fails _
}

test "nobody builds on a record that isn't on the disk, even beside runs that are paused" {
  create("db", 10)
  var runs = List<Paused>()
  for meter in ["ann", "bo"] {
    var database = open("db")
    _ = database.ask("install {meter} north 0")
    runs.push(database.pause())
  }

  add_lost_record()
  which = each(0..3)
  var next = if which < runs.size { runs.remove(which).resume() } else { open("db") }
  expect next.ask("update ann 7") == "committed 4\n"
  _ = take next
  _ = take runs
  Disk.restart(each(0..5))
  expect open("db").ask("read usage ann") == "usage ann 7 (evaluated 1)\n"
}

test "a database is created once, and only on request" {
  expect open("db") fails Unusable.missing
  io.make_folders("db")
  expect open("db") fails Unusable.missing
  abandon_database()
  expect create("db", 10) fails Unusable.exists
  expect open("db").ask("read usage ann") == "usage ann 7 (evaluated 1)\n"
}

// A killed run of the first version left this. It has a snapshot with four placeholders, and then a
// record with each kind of change that there was.
const first_version_journal = """
  f2e543809e4e3e3d8d0000000000000084b66ddc973fbfa7f90462456e6f7274680683f812864ef88967c1c43e00c1c4
  3e00c1c43e00c1915ac3b154011864186ec1915ac3b154001864186ec1915ac3b1540219f40119fb01c1915ac3b15404
  19f40119fb01038456450462e7c9a1dd040000006443616e6e83fb601167c57903456e6f727468186e42626f83fb6011
  67c57905456e6f72746819fb01cedb080df2e543809e4e3e3d560000000000000067c1b7e3c3c36542637945736f7574
  6800c1b7e3c27bbc42637904c11a6dc12d9645736f757468c1b7e3c1cd5645736f757468c11a6dc1fb6042626fc1b7e3
  c2128f42626f02c1b7e3c25f1843616e6e45736f757468a0200d4b
  """

fn open_journal(hex: Str) -> Database {
  create("db", 10)
  Fs.files["db/journal"] = codec.from_hex(hex.replace("\n", "")) else panic("it's hex")
  open("db")
}

test "a journal of the first version opens, with its placeholders unevaluated" {
  var database = open_journal(first_version_journal)
  expect database.ask("report") == """
    transactions: 9
    placeholders: 9
      done for reads: 2
      done for the depth limit: 3
      postponed: 3
      made unnecessary: 1
    longest chain: 2
    depth limit: 3

    """
  expect database.ask("read usage ann") == "usage ann 10 (evaluated 1)\n"
  expect database.ask("read total north") == "total north 2 (evaluated 1)\n"
  expect database.ask("read total south") == "total south 10 (evaluated 1)\n"
  expect database.ask("read periods north") == "periods north\n"
}

// A killed run of the second version left this. It has a snapshot with two closed periods, and then
// a record with each kind of change that came with them.
const second_version_journal = """
  f1de25ff53bd30b3ba00000000000000858e0eb66ddc973fbfa7f962456e6f72746864436a616e832d96adc755fd0562
  43616e6e040443666562832d96adc755fd096243616e6e08060662456e6f7274680a83f812864ef8896cc1c43e00c1c4
  3e00c1915ac3b154010001c1915ac3b154000001c1915ac3b154020103c1915ac3b154030103c1c43e00c1c43e00c191
  5ac3b154070306c1915ac3b154060306c1c43e00c1c43e00048456450462e7c9a1dd060000006243616e6e83fb601167
  c5790b456e6f7274680698515871f1de25ff53bd30b35f0000000000000067c1b7e3c27bbc43616e6e0ac1b7e3c2e81c
  456e6f727468436d6172c223e143616e6e436d6172c11a6dc2d8c4456e6f727468436d6172c2adc7456e6f7274684366
  6562c1b7e3c24019456e6f72746843666562c1b7e3c27bbc43616e6e0f1db9527d
  """

test "a journal of the second version opens, with its limit and its periods" {
  var database = open_journal(second_version_journal)
  expect database.ask("report") == """
    transactions: 10
    placeholders: 10
      done for reads: 4
      done for the depth limit: 0
      postponed: 6
      made unnecessary: 0
    longest chain: 2
    depth limit: 4

    """
  expect database.ask("read periods north") == "periods north jan mar\n"
  expect database.ask("read bills north jan")
    == "bill ann jan 3 (evaluated 2)\ntotal north jan 3 (evaluated 2)\n"
  expect database.ask("read total north") == "total north 5 (evaluated 1)\n"
}
