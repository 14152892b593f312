// Helpers for the tests that run the real main on a simulated machine.
import server/scenarios { CommandResult, run_command, write_file }
import ./main
import ./rival

// Short scripts reach this depth limit.
pub const low_limit = 3

// Runs the scene on a machine that has a new database, `db`.
pub fn with_database(depth_limit: Int = low_limit, min_entry_bytes: Size? = none, scene: fn()) {
  scenarios.run(
    () => if min_entry_bytes is some(size) { main.run(size) } else { main.main() },
    autostart: false,
    other_programs: _ => rival.hold_lock(),
    () => {
      expect run_command("init db --depth-limit {depth_limit}") == CommandResult {}
      scene()
    },
  )
}

pub fn failure(exit_code: Int, message: Str, stdout: Str = "") -> CommandResult {
  CommandResult { exit_code, stdout, stderr: "later: {message}\n" }
}

pub type Source = feed | file

pub fn run_as(source: Source, script: Str) -> CommandResult {
  match source {
    :feed => run_command("run db", input: script)
    :file => {
      write_file("script", script)
      run_command("run db script")
    }
  }
}

// Each row has a line of a script, or none, and then a bar and a line of its output.
pub fn script_and_output(rows: Str) -> (Text, Text) {
  var script = "", output = ""
  for row in rows.lines() {
    (line, some(answer)) = row.cut_text("| ") else panic("a row has a bar")
    if not line.is_blank() { script.add("{line.trim()}\n") }
    output.add("{answer}\n")
  }

  (script, output)
}

pub fn expect_run(source: Source, rows: Str) {
  (script, stdout) = script_and_output(rows)
  expect run_as(source, script) == CommandResult { stdout }
}
