// These tests fail the disk in one run, and cut the power in a later one.
import bytes
import io
import system { FakeDisk }
import ./database { Database, Paused, ask, ask_once, commit_count, create, open }
import ./frames
import ./requests { Request }

with Fs, Disk, FileInfo, FileControl = FakeDisk.new()

test "a full disk, and then a power cut in the next run, leave a database that opens" {
  create("db", 10)
  Fs.free_bytes = 5000
  expect ask_once(open("db"), "install ann {"n".repeat(20_000)} 0") fails io.Error {
    reason: :full,
    ..,
  }

  Fs.free_bytes = 1_000_000

  var database = open("db")
  Fs.power_loss_after = 1
  expect ask(edit database, "install bo {"n".repeat(1000)} 0") fails _
  _ = take database
  Disk.restart(each(0..30))
  expect ask_once(open("db"), "install ann north 0").starts_with("committed")
}

test "a batch that a report has shown to be lost doesn't come back after a power cut" {
  create("db", 10)
  var database = open("db")
  Fs.failing_changes = [0]
  expect ask(edit database, "install ann north 0") fails _
  _ = take database

  expect ask_once(open("db"), "report").starts_with("transactions: 0\n")
  Disk.restart(each(0..30))
  expect ask_once(open("db"), "report").starts_with("transactions: 0\n")
}

// How many commits there may be, going by what the runs so far have seen and been told.
type Known { fewest: Int = 0, most: Int = 0 }

fn Known.check(edit self, database: Database) {
  expect @fewest <= commit_count(database) <= @most
  self = Known { fewest: commit_count(database), most: commit_count(database) }
}

fn Known.commit_one(edit self, neighborhood: Str) {
  var database = open("db")
  @check(database)
  @most += 1
  answer = ask(edit database, "install m{@most} {neighborhood} 0")
  expect answer == "committed {@most}\n"
  @fewest = @most
  database.close()
}

test "what a run has seen stands, wherever one run's disk fails and the next one's power is cut" {
  set_time_limit(120s)
  create("db", 10)
  var known = Known {}
  Fs.failing_changes = [each(0..10)]
  known.commit_one("n".repeat(each(1, 5000))) catch io.Error(_) {}

  Fs.failing_changes = []
  Fs.power_loss_after = each(0..10)
  known.commit_one("n".repeat(each(1, 1000))) catch io.Error(_) {}

  Disk.restart(each(0..12))
  known.check(open("db"))
}

test "what a paused run goes on to see stands, wherever another run's disk failed meanwhile" {
  create("db", 10)
  var known = Known {}, database = open("db")
  if each(false, true) {
    expect ask(edit database, "install m1 north 0") == "committed 1\n"
    known = Known { fewest: 1, most: 1 }
  }

  paused = database.pause()
  Fs.failing_changes = [each(0..20)]
  known.commit_one("n".repeat(each(1, 5000))) catch io.Error(_) {}

  Fs.failing_changes = []
  known.check(paused.resume())
  Disk.restart(each(0..12))
  known.check(open("db"))
}

// Leaves an entry that reads back and isn't on the disk, as a kill just after a failed sync would.
fn add_lost_entry() {
  changes: List<Request> = [:commit(:install("cy", "n".repeat(10_000), 0))]
  file = io.open_to_write("db/journal")
  file.add(frames.encode(frames.decode(Fs.files["db/journal"]).salt, bytes.encode(changes)))
  Fs.failing_syncs = 1
  expect file.sync() fails _
}

test "nobody builds on an entry that isn't on the disk, even beside runs that are paused" {
  create("db", 10)
  var runs = List<Paused>()
  for meter in ["ann", "bo"] {
    var database = open("db")
    _ = ask(edit database, "install {meter} north 0")
    runs.push(database.pause())
  }

  add_lost_entry()
  which = each(0..3)
  var next = if which < runs.size { runs.remove(which).resume() } else { open("db") }
  expect ask(edit next, "update ann 7") == "committed 4\n"
  _ = take next
  _ = take runs
  Disk.restart(each(0..5))
  expect ask_once(open("db"), "read usage ann") == "usage ann 7 (evaluated 1)\n"
}
