// These tests remove a run's journal, or put another in its place.
import file_details
import io
import system { FakeDisk }
import ./database {
  Unusable, abandon_database, ask, ask_once, commit_count, create, default_min_entry_bytes, open,
}

with Fs, Disk, FileInfo, FileControl = FakeDisk.new()

test "a run that closes doesn't overwrite a new database in its folder's place" {
  create("db", 10)
  var earlier = open("db")
  expect ask(edit earlier, "install cy south 0") == "committed 1\n"
  io.rename("db", "archive")
  abandon_database()

  earlier.close()
  expect ask_once(open("db"), "read usage ann") == "usage ann 7 (evaluated 1)\n"
  expect ask_once(open("archive"), "read usage cy") == "usage cy 0 (evaluated 0)\n"
}

type Swap = move_folder | remove_folder | rename_over_journal | copy_into_journal

fn put_other_in_place(swap: Swap) {
  match swap {
    :move_folder => io.rename("db", "archive")
    :remove_folder => io.remove_tree("db")
    :rename_over_journal => io.rename("other/journal", "db/journal")
    :copy_into_journal => {
      file = io.open_to_write("db/journal")
      file.resize(0)
      file.add(io.read("other/journal"))
    }
  }

  if not io.exists("db") { io.rename("other", "db") }
}

test "a run writes only to its own journal, however another takes its place" {
  create("db", 10)
  create("other", 20)

  // With no minimum size, this long name makes the next batch begin with a snapshot.
  var database = open("db", min_entry_bytes: each(1, default_min_entry_bytes))
  _ = ask(edit database, "install ann {"n".repeat(100)} 0")
  other = io.read("other/journal")
  swap = each(Swap.all)
  put_other_in_place(swap)

  updates = each(0..3)
  went_on = {
    for _ in 0..updates { _ = ask(edit database, "update ann 7") }
    database.close()
    true
  } catch io.Error(_) {
    false
  }

  expect io.read("db/journal") == other
  expect went_on == (swap == :move_folder)
  if went_on { expect commit_count(open("archive")) == 1 + updates }
}

test "a paused run goes on from whichever journal is in the folder that it opened" {
  create("db", 10)
  create("other", 20)
  paused = open("db").pause()
  swap = each(Swap.all)
  put_other_in_place(swap)
  match swap {
    :remove_folder => expect paused.resume() fails Unusable.missing
    :move_folder => expect ask_once(paused.resume(), "report").ends_with("depth limit: 10\n")
    :rename_over_journal | :copy_into_journal =>
      expect ask_once(paused.resume(), "report").ends_with("depth limit: 20\n")
  }
}

test "a paused run notices another journal that has the same inode, size and time" {
  create("db", 10)
  create("other", 20)
  paused = open("db").pause()
  before = io.open("db/journal").stat()
  put_other_in_place(:copy_into_journal)
  file_details.set_times("db/journal", before.modified, before.modified)
  expect io.stat("db/journal") == before
  expect ask_once(paused.resume(), "report").ends_with("depth limit: 20\n")
}

test "a paused run whose journal is gone doesn't make another" {
  abandon_database()
  paused = open("db").pause()
  io.remove("db/journal")
  expect paused.resume() fails Unusable.missing
  expect io.list_names("db").is_empty()
}
