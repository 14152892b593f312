// These tests change the depth limit, through the real main.
import server/scenarios { CommandResult, run_command }
import ./main
import ./transcripts { expect_run }

with scenarios

test "the limit goes up and down, and stays from one command to the next" {
  scenarios.run(main.main, autostart: false, () => {
    expect run_command("init db --depth-limit 2") == CommandResult {}
    raise_and_repeat()
    go_to_both_extremes()
    check_malformed_lines()
  })
}

fn raise_and_repeat() {
  expect_run("""
    install ann north 100 | committed 1
    update ann 110        | committed 2
    update ann 120        | committed 3
    limit 4               | committed 4
    update ann 130        | committed 5
    update ann 140        | committed 6
    report                | transactions: 6
                          | placeholders: 8
                          |   done for reads: 0
                          |   done for the depth limit: 0
                          |   postponed: 8
                          |   made unnecessary: 0
                          | longest chain: 4
                          | depth limit: 4
    """)

  expect_run("""
    update ann 150   | committed 7
    limit 4          | committed 8
    report           | transactions: 8
                     | placeholders: 10
                     |   done for reads: 0
                     |   done for the depth limit: 8
                     |   postponed: 2
                     |   made unnecessary: 0
                     | longest chain: 1
                     | depth limit: 4
    read usage ann   | usage ann 50 (evaluated 1)
    read total north | total north 50 (evaluated 1)
    """)
}

fn go_to_both_extremes() {
  expect_run("""
    limit 1                   | committed 9
    update ann 155            | committed 10
    update ann 157            | committed 11
    limit 9223372036854775807 | committed 12
    update ann 160            | committed 13
    close north jan           | committed 14
    report                    | transactions: 14
                              | placeholders: 16
                              |   done for reads: 2
                              |   done for the depth limit: 10
                              |   postponed: 4
                              |   made unnecessary: 0
                              | longest chain: 2
                              | depth limit: 9223372036854775807
    read bills north jan      | bill ann jan 60 (evaluated 2)
                              | total north jan 60 (evaluated 2)
    limit 3                   | committed 15
    """)
}

fn stopped_at_second_line(stdout: Str, message: Str) -> CommandResult {
  CommandResult { exit_code: 1, stdout, stderr: "later: line 2: {message}\n" }
}

fn check_malformed_lines() {
  bad_limit = "expected limit N, a whole number from 1 to 9223372036854775807"
  unfinished = "a transaction has to end with a newline, or it may be cut short"
  expect run_command("run db", input: "install limit north 0\nlimit 0\nlimit 7\n")
    == stopped_at_second_line("committed 16\n", bad_limit)
  expect run_command("run db", input: "limit 5\nlimit 9223372036854775808\n")
    == stopped_at_second_line("committed 17\n", bad_limit)
  expect run_command("run db", input: "update limit 6\nlimit 50")
    == stopped_at_second_line("committed 18\n", unfinished)

  stdout = """
    transactions: 18
    placeholders: 18
      done for reads: 6
      done for the depth limit: 10
      postponed: 2
      made unnecessary: 0
    longest chain: 1
    depth limit: 5

    """
  expect run_command("report db") == CommandResult { stdout }
}
