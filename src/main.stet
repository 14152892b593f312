// The command that drives the engine.
import cli
import io
import system
import ./database { default_min_entry_bytes }
import ./engine { Refusal }
import ./graph { DepthLimit }
import ./output
import ./requests { Request }
import ./script { Script }
import ./script_files
import ./session

// Commits meter updates first, and calculates usage and totals when they're read.
type Command =
  | init(folder: cli.File, Init)              // create an empty database
  | run(folder: cli.File, script: cli.File?)  // run a script, or standard input
  // print a meter's usage, or a neighborhood's total, bills or periods
  | read(folder: cli.File, kind: Kind, name: Text, period: Text?)
  | report(folder: cli.File)  // print the work done, postponed and made unnecessary

data Init {
  depth_limit: DepthLimit = 100,  // the most placeholders that may wait in one chain
}

type Kind = usage | total | bills | periods

Command is cli.Cli

// Only a feed prints for itself, and it does that between its turns.
claim never uses io.write_stdout except [session.run_as_feed, output.around_turn, output.Output.add]

// A wait that has no time limit prints the library's advice, which is to end the other run.
claim before io.Folder.lock(_, wait, _) { wait < forever }
claim before io.Folder.open_appender(_, _, _, wait, _, _) { wait < forever }

fn run_script(folder: Path, path: Path?, min_entry_bytes: Size) -> u8 {
  // A file may change during the wait for a turn, and a feed's source may have to create the
  // database first.
  claim before database.open(_, _) {
    script_files.read returned some(_) or io.Reader.fill returned _
  }

  var script = Script()
  if script_files.read(path) is some(file) {
    output.around_turn((edit out) => {
      session.run_in_one_turn(edit script, file, database.open(folder, min_entry_bytes), edit out)
    })
  } else {
    var input = io.reader_or_stdin(path)
    _ = input.fill(1)
    session.run_as_feed(edit script, edit input, database.open(folder, min_entry_bytes))
  }

  bad = script.bad_line else return 0
  io.report(1, "later: line {bad.number}: {bad.mistake.message}")
}

fn read(folder: Path, kind: Kind, name: Text, closed: Text?) -> u8 {
  request: Request = match (kind, closed) {
    (:usage, none) => :read(:usage(name))
    (:usage, some(period)) => :closed_usage(name, period)
    (:total, none) => :read(:total(name))
    (:total, some(period)) => :read(:closed_total(name, period))
    (:bills, none) => return cli.report(cli.invalid("later", "bills needs a PERIOD"))
    (:bills, some(period)) => :bills(name, period)
    (:periods, none) => :periods(name)
    (:periods, some(_)) => return cli.report(cli.invalid("later", "periods takes no PERIOD"))
  }

  refusal: Refusal? = output.around_turn((edit out) => {
    var opened = database.open(folder)
    answers = opened.run([request])
    if answers[0] is :refused(reason) { return reason }
    out.add(answers)
    opened.close()
    none
  })

  reason = refusal else return 0
  io.report(1, "later: {system.unquoted_line(requests.refusal_text(reason))}")
}

fn perform(command: Command, min_entry_bytes: Size) -> u8 {
  match command {
    :init(folder, options) => database.create(folder.path(), options.depth_limit)
    :run(folder, script) => return run_script(folder.path(), script?.path(), min_entry_bytes)
    :read(folder, kind, name, period) => return read(folder.path(), kind, name, period)
    :report(folder) => output.around_turn((edit out) => {
      var opened = database.open(folder.path())
      session.run_batch(edit opened, [:report], edit out)
    })
  }

  0
}

fn explain(problem: database.Unusable) -> LogLine {
  match problem {
    :missing => "there's no database in that folder; `later init` creates one"
    :exists => "there's already a database in that folder"
    :damaged(at) => "the journal is damaged, in the frame at byte {at}"
    :unreadable => "the journal holds something that this version can't read"
  }
}

// Tests lower the size, so that a short script takes snapshots as it runs.
pub fn run(min_entry_bytes: Size) -> u8 {
  command = cli.read<Command>("later") catch e { return cli.report(e) }
  perform(command, min_entry_bytes) catch e {
    match e {
      database.Unusable(problem) => io.report(3, "later: {explain(problem)}")
      io.Error(reason) => io.report(3, "later: {reason}")
    }
  }
}

fn main() -> u8 { run(default_min_entry_bytes) }
