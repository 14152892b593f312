// Runs a script against a database, a batch at a time.
import io
import ./database { Database, Paused }
import ./output { Output }
import ./requests { Request }
import ./script { Mistake }

const byte_order_mark = "\u{feff}"

// A file's batches start small, so that its first answers come soon, and grow, to share syncs.
const first_batch_bytes = 4 << 10
const max_batch_bytes = 64 << 10

pub data BadLine { number: Int, mistake: Mistake }

// How far a script has been read. It stops at the first bad line.
pub type Script { lines_read: Int = 0, pub readonly bad_line: BadLine? = none }

pub fn Script.new() -> Script { Script {} }

// Parses the script's next line, and adds any request in it to the batch.
fn Script.add_line(edit self, edit batch: List<Request>, line: [u8], has_newline: Bool) {
  @lines_read += 1
  unmarked = if @lines_read == 1 { line.strip_prefix(byte_order_mark) else line } else { line }
  request = parse_line(unmarked, has_newline) catch mistake {
    @bad_line = BadLine { number: @lines_read, mistake }
    return
  }

  if request is some(next) { batch.push(next) }
}

// Waits for a line, and takes those that arrived with it too. So they share a sync, and no answer
// waits for more input. Returns none once the script has ended or stopped.
fn Script.next_feed_batch(edit self, edit input: io.Reader) -> List<Request>? {
  if @bad_line is not none { return none }

  var batch = List<Request>()
  loop {
    start = input.position()
    line = try input.read_until('\n')
    @add_line(edit batch, line, has_newline: input.position() > start + line.size)
    if @bad_line is not none or not input.buffered().has('\n') { return batch }
  }
}

// Takes some lines from `at`, and moves it past them. Returns none once the script has ended or
// stopped.
fn Script.next_file_batch(edit self, file: [u8], edit at: Size) -> List<Request>? {
  if @bad_line is not none or at >= file.size { return none }

  end = min(at + min(at + first_batch_bytes, max_batch_bytes), file.size)
  var batch = List<Request>()
  while @bad_line is none and at < end {
    (line, rest) = file[at..].cut('\n')
    @add_line(edit batch, line, has_newline: rest is not none)
    at += line.size + 1
  }

  batch
}

// A writer that dies can leave half a line, and half of "correct ann 1234" would still parse.
fn parse_line(line: [u8], has_newline: Bool) -> Request? {
  request = script.parse(line)
  if request is some(:commit(_)) and not has_newline { fail Mistake.unfinished }
  request
}

// Lets nothing come between the script's lines.
pub fn Script.run_in_one_turn(edit self, file: [u8], take database: Database, edit out: Output) {
  claim Database.pause never called

  var at: Size = 0
  while @next_file_batch(file, edit at) is some(batch) { run_batch(edit database, batch, edit out) }
  database.close()
}

// Takes a turn for each batch.
pub fn Script.run_as_feed(edit self, edit input: io.Reader, take database: Database) {
  // Whoever writes the input, or reads the answers, may be waiting for the database.
  claim before io.Reader.read_until { has_given_up_turn() }
  claim before io.write_stdout(_) { has_given_up_turn() and Database.run returned _ }

  var paused = database.pause()
  while @next_feed_batch(edit input) is some(batch) {
    var resumed = paused.resume()
    answers = resumed.run(batch)
    paused = resumed.pause()
    output.print(answers)
  }

  paused.resume().close()
}

spec fn has_given_up_turn() -> Bool { Database.pause.calls.size == Paused.resume.calls.size + 1 }

pub fn run_batch(edit database: Database, batch: [Request], edit out: Output) {
  claim before Output.add { Database.run returned _ }
  claim before io.write_stdout(_) { Database.run returned _ }

  out.add(database.run(batch))
}
