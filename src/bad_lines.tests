// These tests give the real main a script that has a malformed line.
import server/scenarios { CommandResult, run_command }
import ./commands { Source, failure, run_as, script_and_output, with_database }

with scenarios

const unfinished = "a transaction has to end with a newline, or it may be cut short"
const bad_limit = "expected limit N, a whole number from 1 to 9223372036854775807"

test "a bad line stops the script, and the lines before it stand" {
  (rest, message) = each(
    ("update ann\nupdate ann 5\n", "expected update METER READING"),
    ("limit 0\nlimit 7\n", bad_limit),
    ("limit 9223372036854775808\n", bad_limit),
  )
  with_database(() => {
    expect run_as(each(Source.all), "install ann north 0\n{rest}")
      == failure(1, "line 2: {message}", stdout: "committed 1\n")
    report = run_command("report db").stdout
    expect report.starts_with("transactions: 1\n") and report.ends_with("depth limit: 3\n")
  })
}

test "a transaction on a line that may be cut short isn't committed" {
  source = each(Source.all)
  with_database(() => {
    expect run_as(source, "install ann north 12") == failure(1, "line 1: {unfinished}")
    expect run_as(source, "read usage ann")
      == CommandResult { stdout: "refused: there's no meter ann\n" }
  })
}

test "the commits and refusals before a line that may be cut short are answered" {
  (script, stdout) = script_and_output("""
    install ann north 0 | committed 1
    close north jan     | committed 2
    close north jan     | refused: north has already closed jan
    """)
  with_database(() => {
    expect run_as(each(Source.all), script + each("forget north jan", "limit 50"))
      == failure(1, "line 4: {unfinished}", stdout)
    report = run_command("report db").stdout
    expect report.starts_with("transactions: 2\n") and report.ends_with("depth limit: 3\n")
  })
}

test "files that stop at bad lines leave just the corrections before those lines" {
  with_database(() => {
    expect run_as(:file, "install ann north 100\ninstall bo north 500\n").exit_code == 0
    expect run_as(:file, "correct ann 19999\nread usage ann\ncorrect bo\ncorrect bo 19999\n")
      == failure(
        1,
        "line 3: expected correct METER USAGE",
        stdout: "committed 3\nusage ann 19999 (evaluated 0)\n",
      )
    expect run_as(:file, "correct bo 20000\ncorrect ann 20")
      == failure(1, "line 2: {unfinished}", stdout: "committed 4\n")

    (script, stdout) = script_and_output("""
      read usage ann   | usage ann 19999 (evaluated 0)
      read usage bo    | usage bo 20000 (evaluated 0)
      read total north | total north 39999 (evaluated 2)
      report           | transactions: 4
                       | placeholders: 2
                       |   done for reads: 2
                       |   done for the depth limit: 0
                       |   postponed: 0
                       |   made unnecessary: 0
                       | longest chain: 0
                       | depth limit: 3
      """)
    expect run_as(:file, script.trim_end()) == CommandResult { stdout }
  })
}
