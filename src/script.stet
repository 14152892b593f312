// Cuts a script into batches, and parses its lines.
import io
import ./formula { Figure }
import ./graph { DepthLimit }
import ./requests { Request }

const byte_order_mark = "\u{feff}"
const first_batch_bytes = 4 << 10
const max_batch_bytes = 64 << 10

pub table Mistake | message: LogLine {
  not_utf8        | "the line isn't UTF-8"
  unprintable     | "the line has a control character"
  stray_cr        | "a CR may only be the last character of its line"
  unknown_command | "expected install, update, correct, move, reset, close, forget, limit, read or report"
  bad_figure      | "expected a whole number from 0 to 9223372036854775807"
  bad_install     | "expected install METER NEIGHBORHOOD READING"
  bad_update      | "expected update METER READING"
  bad_correct     | "expected correct METER USAGE"
  bad_move        | "expected move METER NEIGHBORHOOD"
  bad_reset       | "expected reset NEIGHBORHOOD"
  bad_close       | "expected close NEIGHBORHOOD PERIOD"
  bad_forget      | "expected forget NEIGHBORHOOD PERIOD"
  bad_limit       | "expected limit N, a whole number from 1 to 9223372036854775807"
  bad_read        | "expected usage, total, bills or periods after read"
  bad_usage       | "expected read usage METER [PERIOD]"
  bad_total       | "expected read total NEIGHBORHOOD [PERIOD]"
  bad_bills       | "expected read bills NEIGHBORHOOD PERIOD"
  bad_periods     | "expected read periods NEIGHBORHOOD"
  bad_report      | "expected nothing after report"
  unfinished      | "a transaction has to end with a newline, or it may be cut short"
}

pub data BadLine { number: Int, mistake: Mistake }

// How far a script has been read. It stops at the first bad line.
pub type Script { lines_read: Int = 0, pub readonly bad_line: BadLine? = none }

pub fn Script.new() -> Script { Script {} }

// Parses the script's next line, and adds any request in it to the batch.
fn Script.add_line(edit self, edit batch: List<Request>, line: [u8], has_newline: Bool) {
  @lines_read += 1
  unmarked = if @lines_read == 1 { line.strip_prefix(byte_order_mark) else line } else { line }
  request = parse_unless_cut_short(unmarked, has_newline) catch mistake {
    @bad_line = BadLine { number: @lines_read, mistake }
    return
  }

  if request is some(next) { batch.push(next) }
}

// Waits for a line, and takes those that arrived with it too. So they share a sync, and no answer
// waits for more input. Returns none once the script has ended or stopped.
pub fn Script.next_feed_batch(edit self, edit input: io.Reader) -> List<Request>? {
  if @bad_line is not none { return none }

  var batch = List<Request>()
  loop {
    start = input.position()
    line = try input.read_until('\n')
    @add_line(edit batch, line, has_newline: input.position() > start + line.size)
    if @bad_line is not none or not input.buffered().has('\n') { return batch }
  }
}

// Takes some lines from `at`, and moves it past them. Returns none once the script has ended or
// stopped.
pub fn Script.next_file_batch(edit self, file: [u8], edit at: Size) -> List<Request>? {
  if @bad_line is not none or at >= file.size { return none }

  end = min(at + next_batch_bytes(bytes_done: at), file.size)
  var batch = List<Request>()
  while @bad_line is none and at < end {
    (line, rest) = file[at..].cut('\n')
    @add_line(edit batch, line, has_newline: rest is not none)
    at += line.size + 1
  }

  batch
}

// A file's batches start small, so that its first answers come soon. Each is a little larger than
// all before it together, so they double in size, to share syncs.
fn next_batch_bytes(bytes_done: Size) -> Int {
  min(bytes_done + first_batch_bytes, max_batch_bytes)
}

// A writer that dies can leave half a line, and half of "correct ann 1234" would still parse.
fn parse_unless_cut_short(line: [u8], has_newline: Bool) -> Request? {
  request = parse(line)
  if request is some(:commit(_)) and not has_newline { fail Mistake.unfinished }
  request
}

// Returns none for a line that's blank, or only a comment.
pub fn parse(line: [u8]) -> Request? {
  // An editor may show what follows a CR as another line, which a comment here would swallow.
  if line.find('\r') is some(at) and at < line.size - 1 { fail Mistake.stray_cr }

  match words_of(line) {
    [] => none
    ["install", meter, neighborhood, reading] =>
      :commit(:install(meter, neighborhood, parse_figure(reading)))
    ["update", meter, reading] => :commit(:update(meter, parse_figure(reading)))
    ["correct", meter, usage] => :commit(:correct(meter, parse_figure(usage)))
    ["move", meter, neighborhood] => :commit(:move(meter, neighborhood))
    ["reset", neighborhood] => :commit(:reset(neighborhood))
    ["close", neighborhood, period] => :commit(:close(neighborhood, period))
    ["forget", neighborhood, period] => :commit(:forget(neighborhood, period))
    ["limit", limit] => :commit(:limit(parse_limit(limit)))
    ["read", "usage", meter] => :read(:usage(meter))
    ["read", "usage", meter, period] => :closed_usage(meter, period)
    ["read", "total", neighborhood] => :read(:total(neighborhood))
    ["read", "total", neighborhood, period] => :read(:closed_total(neighborhood, period))
    ["read", "bills", neighborhood, period] => :bills(neighborhood, period)
    ["read", "periods", neighborhood] => :periods(neighborhood)
    ["report"] => :report
    ["read", kind, ..] => fail misuse_of_read(kind)
    [command, ..] => fail misuse_of(command)
  }
}

table misuse_of(command: Str) -> Mistake {
  "install" => :bad_install
  "update"  => :bad_update
  "correct" => :bad_correct
  "move"    => :bad_move
  "reset"   => :bad_reset
  "close"   => :bad_close
  "forget"  => :bad_forget
  "limit"   => :bad_limit
  "read"    => :bad_read
  "report"  => :bad_report
  else      => :unknown_command
}

table misuse_of_read(kind: Str) -> Mistake {
  "usage"   => :bad_usage
  "total"   => :bad_total
  "bills"   => :bad_bills
  "periods" => :bad_periods
  else      => :bad_read
}

// A comment begins at a word that starts with #, so a name such as flat#2 is read whole.
fn words_of(line: [u8]) -> List<Str> {
  text = line.utf8() else fail Mistake.not_utf8
  var words = List<Str>()
  for word in text.words() {
    if word.starts_with("#") { break }

    // Answers repeat names, so a name mustn't be able to steer a terminal.
    if word.chars.any(char => char.is_unsafe_to_print()) { fail Mistake.unprintable }
    words.push(word)
  }

  words
}

fn parse_figure(word: Str) -> Figure {
  digits = word.parse_digits(10) else fail Mistake.bad_figure
  Figure.of(digits) else fail Mistake.bad_figure
}

fn parse_limit(word: Str) -> DepthLimit {
  digits = word.parse_digits(10) else fail Mistake.bad_limit
  DepthLimit.of(digits) else fail Mistake.bad_limit
}
