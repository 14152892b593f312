// The command that drives the engine.
import cli
import io
import system
import ./database { default_min_entry_bytes }
import ./graph { DepthLimit }
import ./output
import ./requests { Request }
import ./session

// Commits meter updates first, and calculates usage and totals when they're read.
type Command =
  | init(folder: cli.File, Init)              // create an empty database
  | run(folder: cli.File, script: cli.File?)  // run a script, or standard input
  // print a meter's usage, or a neighborhood's total, bills or periods
  | read(folder: cli.File, kind: Kind, name: Text, period: Text?)
  | report(folder: cli.File)  // print the work done, postponed and made unnecessary

data Init {
  depth_limit: DepthLimit = 100,  // the most placeholders that may wait in one chain
}

type Kind = usage | total | bills | periods

Command is cli.Cli

// Only a feed prints for itself, and it does that between its turns.
claim never uses io.write_stdout except [session.run_feed, output.around_turn, output.Output.add]

// A wait that has no time limit prints the library's advice, which is to end the other run.
claim before io.Folder.lock(_, wait, _) { wait < forever }
claim before io.Folder.open_appender(_, _, _, wait, _, _) { wait < forever }

fn run_script(folder: Path, path: Path?, min_entry_bytes: Size) -> u8 {
  bad = session.run_script(folder, path, min_entry_bytes) else return 0
  io.report(1, "later: line {bad.number}: {bad.mistake.message}")
}

fn read(folder: Path, kind: Kind, name: Text, given_period: Text?) -> u8 {
  request: Request = match (kind, given_period) {
    (:usage, none) => :read(:usage(name))
    (:usage, some(period)) => :closed_usage(name, period)
    (:total, none) => :read(:total(name))
    (:total, some(period)) => :read(:closed_total(name, period))
    (:bills, none) => return cli.report(cli.invalid("later", "bills needs a PERIOD"))
    (:bills, some(period)) => :bills(name, period)
    (:periods, none) => :periods(name)
    (:periods, some(_)) => return cli.report(cli.invalid("later", "periods takes no PERIOD"))
  }

  reason = session.read(folder, request) else return 0
  io.report(1, "later: {system.unquoted_line(requests.refusal_text(reason))}")
}

fn perform(command: Command, min_entry_bytes: Size) -> u8 {
  match command {
    :init(folder, options) => database.create(folder.path(), options.depth_limit)
    :run(folder, script) => return run_script(folder.path(), script?.path(), min_entry_bytes)
    :read(folder, kind, name, period) => return read(folder.path(), kind, name, period)
    :report(folder) => session.report(folder.path())
  }

  0
}

fn explain(problem: database.Unusable) -> LogLine {
  match problem {
    :missing => "there's no database in that folder; `later init` creates one"
    :exists => "there's already a database in that folder"
    :damaged(at) => "the journal is damaged, in the frame at byte {at}"
    :unreadable => "the journal holds something that this version can't read"
  }
}

// Tests lower the size, so that a short script takes snapshots as it runs.
pub fn run(min_entry_bytes: Size) -> u8 {
  command = cli.read<Command>("later") catch e { return cli.report(e) }
  perform(command, min_entry_bytes) catch e {
    match e {
      database.Unusable(problem) => io.report(3, "later: {explain(problem)}")
      io.Error(reason) => io.report(3, "later: {reason}")
    }
  }
}

fn main() -> u8 { run(default_min_entry_bytes) }
