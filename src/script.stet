// Reads the lines of a script.
import ./formula { Figure }
import ./graph { DepthLimit }
import ./requests { Request }

pub table Mistake | message: LogLine {
  not_utf8        | "the line isn't UTF-8"
  unprintable     | "the line has a control character"
  stray_cr        | "a CR may only be the last character of its line"
  unknown_command | "expected install, update, correct, move, reset, close, forget, limit, read or report"
  bad_figure      | "expected a whole number from 0 to 9223372036854775807"
  bad_install     | "expected install METER NEIGHBORHOOD READING"
  bad_update      | "expected update METER READING"
  bad_correct     | "expected correct METER USAGE"
  bad_move        | "expected move METER NEIGHBORHOOD"
  bad_reset       | "expected reset NEIGHBORHOOD"
  bad_close       | "expected close NEIGHBORHOOD PERIOD"
  bad_forget      | "expected forget NEIGHBORHOOD PERIOD"
  bad_limit       | "expected limit N, a whole number from 1 to 9223372036854775807"
  bad_read        | "expected usage, total, bills or periods after read"
  bad_usage       | "expected read usage METER [PERIOD]"
  bad_total       | "expected read total NEIGHBORHOOD [PERIOD]"
  bad_bills       | "expected read bills NEIGHBORHOOD PERIOD"
  bad_periods     | "expected read periods NEIGHBORHOOD"
  bad_report      | "expected nothing after report"
  unfinished      | "a transaction has to end with a newline, or it may be cut short"
}

// Returns none for a line that's blank, or only a comment.
pub fn parse(line: [u8]) -> Request? {
  // An editor may show what follows a CR as another line, which a comment here would swallow.
  if line.find('\r') is some(at) and at < line.size - 1 { fail Mistake.stray_cr }

  match words_of(line) {
    [] => none
    ["install", meter, neighborhood, reading] =>
      :commit(:install(meter, neighborhood, parse_figure(reading)))
    ["update", meter, reading] => :commit(:update(meter, parse_figure(reading)))
    ["correct", meter, usage] => :commit(:correct(meter, parse_figure(usage)))
    ["move", meter, neighborhood] => :commit(:move(meter, neighborhood))
    ["reset", neighborhood] => :commit(:reset(neighborhood))
    ["close", neighborhood, period] => :commit(:close(neighborhood, period))
    ["forget", neighborhood, period] => :commit(:forget(neighborhood, period))
    ["limit", limit] => :commit(:limit(parse_limit(limit)))
    ["read", "usage", meter] => :read(:usage(meter))
    ["read", "usage", meter, period] => :closed_usage(meter, period)
    ["read", "total", neighborhood] => :read(:total(neighborhood))
    ["read", "total", neighborhood, period] => :read(:closed_total(neighborhood, period))
    ["read", "bills", neighborhood, period] => :bills(neighborhood, period)
    ["read", "periods", neighborhood] => :periods(neighborhood)
    ["report"] => :report
    ["read", kind, ..] => fail misuse_of_read(kind)
    [command, ..] => fail misuse_of(command)
  }
}

table misuse_of(command: Str) -> Mistake {
  "install" => :bad_install
  "update"  => :bad_update
  "correct" => :bad_correct
  "move"    => :bad_move
  "reset"   => :bad_reset
  "close"   => :bad_close
  "forget"  => :bad_forget
  "limit"   => :bad_limit
  "read"    => :bad_read
  "report"  => :bad_report
  else      => :unknown_command
}

table misuse_of_read(kind: Str) -> Mistake {
  "usage"   => :bad_usage
  "total"   => :bad_total
  "bills"   => :bad_bills
  "periods" => :bad_periods
  else      => :bad_read
}

// A comment begins at a word that starts with #, so a name such as flat#2 is read whole.
fn words_of(line: [u8]) -> List<Str> {
  text = line.utf8() else fail Mistake.not_utf8
  var words = List<Str>()
  for word in text.words() {
    if word.starts_with("#") { break }

    // Answers repeat names, so a name mustn't be able to steer a terminal.
    if word.chars.any(char => char.is_unsafe_to_print()) { fail Mistake.unprintable }
    words.push(word)
  }

  words
}

fn parse_figure(word: Str) -> Figure {
  digits = word.parse_digits(10) else fail Mistake.bad_figure
  Figure.of(digits) else fail Mistake.bad_figure
}

fn parse_limit(word: Str) -> DepthLimit {
  digits = word.parse_digits(10) else fail Mistake.bad_limit
  DepthLimit.of(digits) else fail Mistake.bad_limit
}
