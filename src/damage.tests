// These tests open a journal that's torn or damaged.
import bytes
import system { FakeDisk }
import ./database { Unusable, abandon_database, ask, ask_once, create, open }
import ./frames
import ./requests { Request }

with Fs, Disk, FileInfo, FileControl = FakeDisk.new()

test "a torn entry is dropped, and new ones can follow" {
  abandon_database()
  Fs.files["db/journal"].truncate(Fs.files["db/journal"].size - 1)
  expect ask_once(open("db"), "update ann 3") == "committed 2\n"
  expect ask_once(open("db"), "read usage ann") == "usage ann 3 (evaluated 1)\n"
}

test "a damaged journal is refused, and left as it is" {
  abandon_database()
  Fs.files["db/journal"][20] ^= 1
  damaged = copy Fs.files["db/journal"]
  expect open("db") fails Unusable.damaged(0)
  expect Fs.files["db/journal"] == damaged
}

// Leaves ten answered batches of one line each, as a kill would. Returns where the sixth begins.
fn abandon_ten_batches() -> Size {
  create("db", 10)
  var database = open("db"), starts = List<Size>()
  for number in 1..=10 {
    starts.push(Fs.files["db/journal"].size)
    expect ask(edit database, "install m{number} north 1") == "committed {number}\n"
  }

  starts[5]
}

fn overwrite_journal(from: Size, filler: u8) {
  for edit byte in Fs.files["db/journal"][from..] { byte = filler }
}

test "damage from inside a batch to the end is refused, if that batch's header is left" {
  sixth = abandon_ten_batches()
  overwrite_journal(sixth + each(16..30), each(0, 0xff))
  damaged = copy Fs.files["db/journal"]
  expect open("db") fails Unusable.damaged(at) and at == sixth
  expect Fs.files["db/journal"] == damaged
}

// This is the limit that NOTES.md gives. One large batch could have been torn in just these ways.
test "damage that takes the header too, or cuts the journal short, passes for a torn write" {
  sixth = abandon_ten_batches()
  if each(true, false) {
    overwrite_journal(sixth + each(0..4), each(0, 0xff))
  } else {
    size = sixth + each(0..30)
    Fs.files["db/journal"].truncate(size)
  }

  expect ask_once(open("db"), "report").starts_with("transactions: 5\n")
}

test "a power cut that tears a large batch is never taken for damage" {
  create("db", 10)
  var database = open("db")

  // The name's length puts the large batch's header on either side of a sector's end, or across it.
  _ = ask(edit database, "install ann {"n".repeat(each(405..435))} 0")
  Fs.garbles_torn_writes = each(false, true)
  Fs.power_loss_after = 1
  expect database.run(List.filled(200, Request.commit(:update("ann", 1)))) fails _
  _ = take database
  Disk.restart(each(1..6))

  report = ask_once(open("db"), "report")
  expect report.starts_with("transactions: 1\n") or report.starts_with("transactions: 201\n")
}

test "a whole entry that makes no sense is refused" {
  abandon_database()
  refused: List<Request> = [:commit(:reset("south"))]
  entry = each(bytes.encode(refused), copy "nonsense".bytes)
  salt = frames.decode(Fs.files["db/journal"]).salt
  Fs.files["db/journal"].append(frames.encode(salt, entry))
  expect open("db") fails Unusable.unreadable
}
