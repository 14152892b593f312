// These tests forget periods in several orders, by files and by a feed, through the real main.
import server/scenarios { CommandResult, run_command, write_file }
import ./commands { expect_run, run_as, script_and_output, with_database }

with scenarios

test "a meter that left and came back has just its kept bills, from one script to the next" {
  with_database(() => {
    close_hours()
    forget_oldest_first()
    forget_newest_first()
    correct_until_a_bad_line()
  })
}

fn close_hours() {
  expect_run(:file, """
    install ann north 100 | committed 1
    install bo north 500  | committed 2
    update ann 110        | committed 3
    update bo 501         | committed 4
    close north h1        | committed 5
    update ann 130        | committed 6
    close north h2        | committed 7
    move ann south        | committed 8
    update ann 134        | committed 9
    close south h2        | committed 10
    close north h3        | committed 11
    move ann north        | committed 12
    update ann 141        | committed 13
    close north h4        | committed 14
    read periods north    | periods north h1 h2 h3 h4
    """)
}

fn forget_oldest_first() {
  expect_run(:file, """
    forget north h1    | committed 15
    read usage ann h1  | refused: ann has no period h1
    read usage ann h2  | usage ann h2 24 (evaluated 2)
    read usage ann h3  | refused: ann has no period h3
    forget north h2    | committed 16
    read usage ann h2  | usage ann h2 4 (evaluated 0)
    read usage ann h4  | usage ann h4 7 (evaluated 1)
    read periods north | periods north h3 h4
    """)
}

fn forget_newest_first() {
  expect_run(:feed, """
    forget north h4     | committed 17
    read usage ann h4   | refused: ann has no period h4
    read usage bo h3    | usage bo h3 0 (evaluated 0)
    update ann 150      | committed 18
    close north h1      | committed 19
    forget north h3     | committed 20
    read usage ann h1   | usage ann h1 9 (evaluated 1)
    forget south h2     | committed 21
    read usage ann h2   | refused: ann has no period h2
    read bills north h1 | bill ann h1 9 (evaluated 0)
                        | bill bo h1 0 (evaluated 0)
                        | total north h1 9 (evaluated 1)
    """)
}

fn correct_until_a_bad_line() {
  expect run_as(:file, "correct ann 19999\nread usage ann\ncorrect bo\ncorrect bo 19999\n")
    == CommandResult {
      exit_code: 1,
      stdout: "committed 22\nusage ann 19999 (evaluated 0)\n",
      stderr: "later: line 3: expected correct METER USAGE\n",
    }

  expect run_as(:file, "correct bo 20000\ncorrect ann 20") == CommandResult {
    exit_code: 1,
    stdout: "committed 23\n",
    stderr: "later: line 2: a transaction has to end with a newline, or it may be cut short\n",
  }

  (script, stdout) = script_and_output("""
    read usage ann   | usage ann 19999 (evaluated 0)
    read usage bo    | usage bo 20000 (evaluated 0)
    read total north | total north 39999 (evaluated 2)
    report           | transactions: 23
                     | placeholders: 18
                     |   done for reads: 7
                     |   done for the depth limit: 0
                     |   postponed: 1
                     |   made unnecessary: 10
                     | longest chain: 1
                     | depth limit: 3
    """)
  expect run_as(:file, script.trim_end()) == CommandResult { stdout }
}
