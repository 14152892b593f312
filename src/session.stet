// Runs a script against a database, a batch at a time.
import io
import ./database { Database, Paused }
import ./output { Output }
import ./requests { Request }
import ./script { Script }

// Lets nothing come between the script's lines.
pub fn run_in_one_turn(edit script: Script, file: [u8], take database: Database, edit out: Output) {
  claim Database.pause never called

  var at: Size = 0
  while script.next_file_batch(file, edit at) is some(batch) {
    run_batch(edit database, batch, edit out)
  }

  database.close()
}

// Takes a turn for each batch.
pub fn run_as_feed(edit script: Script, edit input: io.Reader, take database: Database) {
  // Whoever writes the input, or reads the answers, may be waiting for the database.
  claim before io.Reader.read_until { has_given_up_turn() }
  claim before io.write_stdout(_) { has_given_up_turn() and Database.run returned _ }

  var paused = database.pause()
  while script.next_feed_batch(edit input) is some(batch) {
    var resumed = paused.resume()
    answers = resumed.run(batch)
    paused = resumed.pause()
    output.print(answers)
  }

  paused.resume().close()
}

spec fn has_given_up_turn() -> Bool { Database.pause.calls.size == Paused.resume.calls.size + 1 }

pub fn run_batch(edit database: Database, batch: [Request], edit out: Output) {
  claim before Output.add { Database.run returned _ }
  claim before io.write_stdout(_) { Database.run returned _ }

  out.add(database.run(batch))
}
