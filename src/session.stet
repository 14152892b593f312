// Runs a script against a database, a batch at a time.
import io
import ./database { Database, Paused }
import ./requests { Answer, Request }
import ./script { Mistake }

const byte_order_mark = "\u{feff}"

pub data BadLine { number: Int, mistake: Mistake }

// A script that's being read. It stops at the first bad line.
pub unique type Script {
  input: io.Reader,
  lines_read: Int = 0,
  pub readonly bad_line: BadLine? = none,
}

pub fn Script.new(take input: io.Reader) -> Script { Script { input } }

// Waits for a line, and takes those that arrived with it too. So they share a sync, and no answer
// waits for more input. Returns none once the script has ended or stopped.
fn Script.next_batch(edit self) -> List<Request>? {
  if @bad_line is not none { return none }

  var batch = List<Request>()
  loop {
    start = @input.position()
    line = try @input.read_until('\n')
    @lines_read += 1
    has_newline = @input.position() > start + line.size
    unmarked = if @lines_read == 1 {
      line.strip_prefix(byte_order_mark) else line
    } else {
      line[..]
    }

    request = parse_line(unmarked, has_newline) catch mistake {
      @bad_line = BadLine { number: @lines_read, mistake }
      return batch
    }

    if request is some(next) { batch.push(next) }
    if not @input.buffered().has('\n') { return batch }
  }
}

// A writer that dies can leave half a line, and half of "correct ann 1234" would still parse.
fn parse_line(line: [u8], has_newline: Bool) -> Request? {
  request = script.parse(line)
  if request is some(:commit(_)) and not has_newline { fail Mistake.unfinished }
  request
}

// Lets nothing come between the script's lines.
pub fn Script.run_in_one_turn(edit self, take database: Database) {
  claim Database.pause never called

  while @next_batch() is some(batch) { run_batch(edit database, batch) }
  database.close()
}

// Takes a turn for each batch.
pub fn Script.run_as_feed(edit self, take database: Database) {
  // Whoever writes the input, or reads the answers, may be waiting for the database.
  claim before io.Reader.read_until { has_given_up_turn() }
  claim before io.write_stdout(_) { has_given_up_turn() and Database.run returned _ }

  var paused = database.pause()
  while @next_batch() is some(batch) {
    var resumed = paused.resume()
    answers = resumed.run(batch)
    paused = resumed.pause()
    print_answers(answers)
  }

  paused.resume().close()
}

spec fn has_given_up_turn() -> Bool { Database.pause.calls.size == Paused.resume.calls.size + 1 }

pub fn run_batch(edit database: Database, batch: [Request]) {
  claim before io.write_stdout(_) { Database.run returned _ }

  print_answers(database.run(batch))
}

fn print_answers(answers: [Answer]) {
  io.write_stdout(answers.map(answer => answer.text()).join(""))
}
