// Takes the turns that a command needs, and passes on its answers.
import io
import ./database { Database, Paused, default_min_entry_bytes }
import ./engine { Refusal }
import ./output { Output }
import ./requests { Request }
import ./script { BadLine, Script }
import ./script_files

// Runs the named script, or standard input. Returns the line that stopped it, if one did.
pub fn run_script(folder: Path, path: Path?, min_entry_bytes: Size) -> BadLine? {
  // A file may change during the wait for a turn, and a feed's source may have to create the
  // database first.
  claim before database.open(_, _) {
    script_files.read returned some(_) or io.Reader.fill returned _
  }

  if script_files.read(path) is some(file) {
    return in_one_turn(
      folder,
      min_entry_bytes,
      (opened, edit out) => run_file(file, opened, edit out),
    )
  }

  var input = io.reader_or_stdin(path)
  _ = input.fill(1)
  run_feed(edit input, database.open(folder, min_entry_bytes))
}

// A refusal is returned, and not printed.
pub fn read(folder: Path, request: Request) -> Refusal? {
  in_one_turn(folder, (take opened, edit out) => {
    answers = opened.run([request])
    if answers[0] is :refused(reason) { return reason }
    out.add(answers)

    // A read that evaluates something adds an entry, which the next command would have to recover.
    opened.close()
    none
  })
}

// A report adds no entry, so it doesn't close the database. Any entries there are a live feed's,
// and folding them into a snapshot would make that feed load everything again.
pub fn report(folder: Path) {
  in_one_turn(folder, (take opened, edit out) => run_batch(edit opened, [:report], edit out))
}

// `work` owns the database, so the turn is over when it returns.
fn in_one_turn<T: Owned, E>(
  folder: Path,
  min_entry_bytes: Size = default_min_entry_bytes,
  work: fn(take Database, edit Output) -> T fails E | io.Error,
) -> T {
  output.around_turn((edit out) => work(database.open(folder, min_entry_bytes), edit out))
}

// Lets nothing come between the script's lines.
fn run_file(file: [u8], take opened: Database, edit out: Output) -> BadLine? {
  claim Database.pause never called

  var script = Script(), at: Size = 0
  while script.next_file_batch(file, edit at) is some(batch) {
    run_batch(edit opened, batch, edit out)
  }

  opened.close()
  script.bad_line
}

fn run_batch(edit opened: Database, batch: [Request], edit out: Output) {
  claim before Output.add { Database.run returned _ }
  claim before io.write_stdout(_) { Database.run returned _ }

  out.add(opened.run(batch))
}

// Takes a turn for each batch.
pub fn run_feed(edit input: io.Reader, take opened: Database) -> BadLine? {
  // Whoever writes the input, or reads the answers, may be waiting for the database.
  claim before io.Reader.read_until { has_given_up_turn() }
  claim before io.write_stdout(_) { has_given_up_turn() and Database.run returned _ }

  var script = Script(), paused = opened.pause()
  while script.next_feed_batch(edit input) is some(batch) {
    var resumed = paused.resume()
    answers = resumed.run(batch)
    paused = resumed.pause()
    output.print_between_turns(answers)
  }

  paused.resume().close()
  script.bad_line
}

spec fn has_given_up_turn() -> Bool { Database.pause.calls.size == Paused.resume.calls.size + 1 }
