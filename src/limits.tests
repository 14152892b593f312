// These tests change the depth limit, through the real main.
import server/scenarios { CommandResult, run_command }
import ./commands { expect_run, failure, with_database }

with scenarios

test "the limit goes up and down, and stays from one command to the next" {
  with_database(depth_limit: 2, () => {
    raise_and_repeat()
    go_to_both_extremes()
    check_malformed_lines()
  })
}

fn raise_and_repeat() {
  expect_run(:feed, """
    install ann north 100 | committed 1
    update ann 110        | committed 2
    update ann 120        | committed 3
    limit 4               | committed 4
    update ann 130        | committed 5
    update ann 140        | committed 6
    report                | transactions: 6
                          | placeholders: 8
                          |   done for reads: 0
                          |   done for the depth limit: 0
                          |   postponed: 8
                          |   made unnecessary: 0
                          | longest chain: 4
                          | depth limit: 4
    """)

  expect_run(:feed, """
    update ann 150   | committed 7
    limit 4          | committed 8
    report           | transactions: 8
                     | placeholders: 10
                     |   done for reads: 0
                     |   done for the depth limit: 8
                     |   postponed: 2
                     |   made unnecessary: 0
                     | longest chain: 1
                     | depth limit: 4
    read usage ann   | usage ann 50 (evaluated 1)
    read total north | total north 50 (evaluated 1)
    """)
}

fn go_to_both_extremes() {
  expect_run(:feed, """
    limit 1                   | committed 9
    update ann 155            | committed 10
    update ann 157            | committed 11
    limit 9223372036854775807 | committed 12
    update ann 160            | committed 13
    close north jan           | committed 14
    report                    | transactions: 14
                              | placeholders: 16
                              |   done for reads: 2
                              |   done for the depth limit: 10
                              |   postponed: 4
                              |   made unnecessary: 0
                              | longest chain: 2
                              | depth limit: 9223372036854775807
    read bills north jan      | bill ann jan 60 (evaluated 2)
                              | total north jan 60 (evaluated 2)
    limit 3                   | committed 15
    """)
}

fn check_malformed_lines() {
  bad_limit = "expected limit N, a whole number from 1 to 9223372036854775807"
  unfinished = "a transaction has to end with a newline, or it may be cut short"
  expect run_command("run db", input: "install limit north 0\nlimit 0\nlimit 7\n")
    == failure(1, "line 2: {bad_limit}", stdout: "committed 16\n")
  expect run_command("run db", input: "limit 5\nlimit 9223372036854775808\n")
    == failure(1, "line 2: {bad_limit}", stdout: "committed 17\n")
  expect run_command("run db", input: "update limit 6\nlimit 50")
    == failure(1, "line 2: {unfinished}", stdout: "committed 18\n")

  stdout = """
    transactions: 18
    placeholders: 18
      done for reads: 6
      done for the depth limit: 10
      postponed: 2
      made unnecessary: 0
    longest chain: 1
    depth limit: 5

    """
  expect run_command("report db") == CommandResult { stdout }
}
