// Prints a turn's answers. A pipe's reader may be waiting for the database, so answers that are
// bound for one are held until the turn is over.
import io
import ./requests { Answer }

pub unique type Output { must_hold: Bool, held: List<Text> = [] }

// Calls `turn`, which has to take its turn and end it, and then prints what was held. It does so
// even if `turn` fails, since the answers that it added are on the disk.
pub fn around_turn<T: Owned, E>(turn: fn(edit Output) -> T fails E | io.Error) -> T {
  var output = Output { must_hold: not is_file_or_device() }
  outcome = turn(edit output) catch failure {
    output.print_held() catch _ {}  // The first failure is the one to report.
    fail failure
  }

  output.print_held()
  outcome
}

fn is_file_or_device() -> Bool {
  kind = io.stat("/dev/stdout")?.kind catch _ { none }
  kind is some(:file | :char_device) or Terminal.is_terminal(:output)
}

// This is for use during a turn. A file or a device gets the answers at once.
pub fn Output.add(edit self, answers: [Answer]) {
  text = text_of(answers)
  if @must_hold { @held.push(text) } else { io.write_stdout(text) }
}

fn Output.print_held(self) {
  for text in @held { io.write_stdout(text) }
}

// This holds nothing back, so it may wait for a pipe's reader.
pub fn print_between_turns(answers: [Answer]) { io.write_stdout(text_of(answers)) }

fn text_of(answers: [Answer]) -> Text { answers.map(answer => answer.text()).join("") }
