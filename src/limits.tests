// These tests change the depth limit, through the real main.
import server/scenarios { CommandResult, run_command }
import ./commands { expect_run, with_database }

with scenarios

test "a higher limit calculates nothing, and lets chains grow" {
  with_database(depth_limit: 2, () => {
    expect_run(:feed, """
      install ann north 100 | committed 1
      update ann 110        | committed 2
      update ann 120        | committed 3
      limit 4               | committed 4
      update ann 130        | committed 5
      update ann 140        | committed 6
      report                | transactions: 6
                            | placeholders: 8
                            |   done for reads: 0
                            |   done for the depth limit: 0
                            |   postponed: 8
                            |   made unnecessary: 0
                            | longest chain: 4
                            | depth limit: 4
      """)
  })
}

test "a new limit holds in the next command, and setting the same one again commits" {
  with_database(depth_limit: 2, () => {
    expect_run(:feed, """
      install ann north 100 | committed 1
      limit 4               | committed 2
      update ann 110        | committed 3
      update ann 120        | committed 4
      update ann 130        | committed 5
      update ann 140        | committed 6
      """)

    expect_run(:feed, """
      update ann 150   | committed 7
      limit 4          | committed 8
      report           | transactions: 8
                       | placeholders: 10
                       |   done for reads: 0
                       |   done for the depth limit: 8
                       |   postponed: 2
                       |   made unnecessary: 0
                       | longest chain: 1
                       | depth limit: 4
      read usage ann   | usage ann 50 (evaluated 1)
      read total north | total north 50 (evaluated 1)
      """)
  })
}

test "the limit can go to both extremes" {
  with_database(depth_limit: 4, () => {
    expect_run(:feed, """
      install ann north 100     | committed 1
      limit 1                   | committed 2
      update ann 155            | committed 3
      update ann 157            | committed 4
      limit 9223372036854775807 | committed 5
      update ann 160            | committed 6
      close north jan           | committed 7
      report                    | transactions: 7
                                | placeholders: 6
                                |   done for reads: 0
                                |   done for the depth limit: 2
                                |   postponed: 4
                                |   made unnecessary: 0
                                | longest chain: 2
                                | depth limit: 9223372036854775807
      read bills north jan      | bill ann jan 60 (evaluated 2)
                                | total north jan 60 (evaluated 2)
      limit 3                   | committed 8
      """)
  })
}

test "a meter that's named limit has nothing to do with the depth limit" {
  with_database(() => {
    expect_run(:feed, """
      install limit north 0 | committed 1
      limit 5               | committed 2
      update limit 6        | committed 3
      """)

    stdout = """
      transactions: 3
      placeholders: 2
        done for reads: 0
        done for the depth limit: 0
        postponed: 2
        made unnecessary: 0
      longest chain: 1
      depth limit: 5

      """
    expect run_command("report db") == CommandResult { stdout }
  })
}
