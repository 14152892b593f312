// Runs a script against a database, a batch at a time.
import io
import ./database { Database }
import ./requests { Request }
import ./script { Mistake }

const byte_order_mark = "\u{feff}"

pub data BadLine { number: Int, mistake: Mistake }

// Stops at the first bad line and returns it, after answering the lines before it.
pub fn run_script(edit database: Database, edit input: io.Reader) -> BadLine? {
  var batch = List<Request>(), number = 0
  loop {
    start = input.position()
    line = input.read_until('\n') else return none
    number += 1
    has_newline = input.position() > start + line.size
    unmarked = if number == 1 { line.strip_prefix(byte_order_mark) else line } else { line[..] }
    request = parse_line(unmarked, has_newline) catch mistake {
      run_batch(edit database, batch)
      return BadLine { number, mistake }
    }

    if request is some(next) { batch.push(next) }

    // Lines that arrive together share a sync, and no answer waits for more input.
    if not input.buffered().has('\n') {
      run_batch(edit database, batch)
      batch.clear()
    }
  }
}

// A writer that dies can leave half a line, and half of "correct ann 1234" would still parse.
fn parse_line(line: [u8], has_newline: Bool) -> Request? {
  request = script.parse(line)
  if request is some(:commit(_)) and not has_newline { fail Mistake.unfinished }
  request
}

pub fn run_batch(edit database: Database, batch: [Request]) {
  claim before io.write_stdout(_) { Database.run returned _ }

  answers = database.run(batch)
  io.write_stdout(answers.map(answer => answer.text()).join(""))
}
