// These tests create, open and close a database. The helpers are for its other tests too.
import sim
import system { FakeDisk }
import ./model { SmallLimit, Step }
import ./script

with Fs, Disk, FileInfo, FileControl = FakeDisk.new()

pub fn ask(edit database: Database, line: Str) -> Text {
  request = script.parse(line) else panic("the line isn't blank")
  database.run([request])[0].text()
}

// Asks, and then drops the database without closing it, as a kill would.
pub fn ask_once(take database: Database, line: Str) -> Text { ask(edit database, line) }

pub fn commit_count(database: Database) -> Int { database.state.engine.committed }

// Leaves a journal with two entries, as a kill would.
pub fn abandon_database() {
  create("db", 10)
  var database = open("db")
  expect ask(edit database, "install ann north 0") == "committed 1\n"
  expect ask(edit database, "update ann 7") == "committed 2\n"
}

pub fn entry_count() -> Int { frames.decode(Fs.files["db/journal"]).rest.size }

test "a database is created once, and only on request" {
  expect open("db") fails Unusable.missing
  io.make_folders("db")
  expect open("db") fails Unusable.missing
  abandon_database()
  expect create("db", 10) fails Unusable.exists
  expect ask_once(open("db"), "read usage ann") == "usage ann 7 (evaluated 1)\n"
}

type Ending = close | kill | power_cut

test "answers match the model's, however each run ends" (
  limit: SmallLimit,
  steps: List<Step>,
  runs: List<(u8, Ending)>,
) {
  create("db", limit)
  var script_left = model.exchanges(limit, steps)
  for (length, ending) in runs + [(255, :close)] {
    var database = open("db", min_entry_bytes: 1)
    later = script_left.split_off(min(Int(length), script_left.size))
    for exchange in script_left { expect ask(edit database, exchange.line) == exchange.answer }
    script_left = later
    if ending == :close { database.close() } else { _ = take database }
    if ending == :power_cut { Disk.restart(Sim.below(9)) }
  }
}

test "a refusal, a report and a read that evaluates nothing aren't written" {
  abandon_database()
  var database = open("db")
  _ = ask(edit database, "read usage ann")
  before = copy Fs.files["db/journal"]
  _ = ask(edit database, each("update ann 6", "report", "read usage ann"))
  expect Fs.files["db/journal"] == before
}

test "the work of reading a closed period is written once, and outlasts a kill" {
  abandon_database()
  expect ask_once(open("db"), "close north jan") == "committed 3\n"
  line = each("read total north jan", "read usage ann jan", "read bills north jan")
  first = ask_once(open("db"), line)
  expect first.ends_with("jan 7 (evaluated 1)\n")
  expect ask_once(open("db"), line) == first.replace("evaluated 1", "evaluated 0")
  expect entry_count() == 0
}

test "a long run folds its entries into a snapshot, and so does closing" {
  create("db", 10)
  var database = open("db", min_entry_bytes: 500)
  _ = ask(edit database, "install ann north 0")
  for reading in 0..200 {
    _ = ask(edit database, "update ann {reading}")
    expect 1 <= entry_count() <= 20
  }

  database.close()
  expect entry_count() == 0
}
