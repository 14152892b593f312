// Lets a test show a script beside its output.
import server/scenarios { CommandResult, run_command }

// Each row has a line of a script, or none, and then a bar and a line of its output.
pub fn script_and_output(rows: Str) -> (Text, Text) {
  var script = "", output = ""
  for row in rows.lines() {
    (line, some(answer)) = row.cut_text("| ") else panic("a row has a bar")
    if not line.is_blank() { script.add("{line.trim()}\n") }
    output.add("{answer}\n")
  }

  (script, output)
}

pub fn expect_run(rows: Str) {
  (script, stdout) = script_and_output(rows)
  expect run_command("run db", input: script) == CommandResult { stdout }
}
