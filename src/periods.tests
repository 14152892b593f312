// These tests close periods and read them, through the real main.
import server/scenarios { CommandResult, run_command }
import ./commands { expect_run, failure, with_database }

with scenarios

test "a close calculates nothing, and what follows it counts toward the next period" {
  with_database(() => {
    expect_run(:feed, """
      install bo north 500  | committed 1
      install ann north 100 | committed 2
      install Zed north 9   | committed 3
      install cy south 0    | committed 4
      update ann 110        | committed 5
      update ann 130        | committed 6
      update bo 507         | committed 7
      close north jan       | committed 8
      update ann 135        | committed 9
      correct bo 2          | committed 10
      report                | transactions: 10
                            | placeholders: 9
                            |   done for reads: 0
                            |   done for the depth limit: 0
                            |   postponed: 9
                            |   made unnecessary: 0
                            | longest chain: 3
                            | depth limit: 3
      read usage ann jan    | usage ann jan 30 (evaluated 2)
      read usage ann        | usage ann 5 (evaluated 1)
      """)

    stdout = """
      bill Zed jan 0 (evaluated 0)
      bill ann jan 30 (evaluated 0)
      bill bo jan 7 (evaluated 1)
      total north jan 37 (evaluated 3)

      """
    expect run_command("read db bills north jan") == CommandResult { stdout }
  })
}

test "a meter that moved has a bill from each neighborhood, until that one forgets it" {
  with_database(() => {
    expect_run(:feed, """
      install ann north 100 | committed 1
      install bo north 500  | committed 2
      install cy south 0    | committed 3
      update ann 130        | committed 4
      update bo 507         | committed 5
      close north jan       | committed 6
      update ann 135        | committed 7
      correct bo 2          | committed 8
      read usage ann        | usage ann 5 (evaluated 1)
      read bills north jan  | bill ann jan 30 (evaluated 1)
                            | bill bo jan 7 (evaluated 1)
                            | total north jan 37 (evaluated 2)
      """)

    expect_run(:feed, """
      update ann 139       | committed 9
      move ann south       | committed 10
      update cy 20         | committed 11
      close south jan      | committed 12
      update ann 140       | committed 13
      reset south          | committed 14
      read usage ann jan   | usage ann jan 39 (evaluated 1)
      read bills south jan | bill ann jan 9 (evaluated 0)
                           | bill cy jan 20 (evaluated 1)
                           | total south jan 29 (evaluated 2)
      read bills north jan | bill ann jan 30 (evaluated 0)
                           | bill bo jan 7 (evaluated 0)
                           | total north jan 37 (evaluated 0)
      forget north jan     | committed 15
      read usage ann jan   | usage ann jan 9 (evaluated 0)
      read usage bo jan    | refused: bo has no period jan
      read total north     | total north 2 (evaluated 1)
      """)

    expect run_command("read db total south jan")
      == CommandResult { stdout: "total south jan 29 (evaluated 0)\n" }
  })
}

test "bills and their total can pass the largest reading" {
  with_database(depth_limit: 2, () => {
    expect_run(:file, """
      install flat#2 north 100       | committed 1
      update flat#2 130              | committed 2
      update flat#2 130              | committed 3
      read usage flat#2              | usage flat#2 30 (evaluated 2)
      install é north 0              | committed 4
      install m9 north 0             | committed 5
      install m10 north 0            | committed 6
      correct m9 9223372036854775807 | committed 7
      update m9 9223372036854775807  | committed 8
      update m10 9223372036854775807 | committed 9
      close north jan                | committed 10
      read bills north jan           | bill flat#2 jan 30 (evaluated 0)
                                     | bill m10 jan 9223372036854775807 (evaluated 1)
                                     | bill m9 jan 18446744073709551614 (evaluated 1)
                                     | bill é jan 0 (evaluated 0)
                                     | total north jan 27670116110564327451 (evaluated 1)
      """)

    expect run_command("read db periods north") == CommandResult { stdout: "periods north jan\n" }
    stdout = """
      transactions: 10
      placeholders: 9
        done for reads: 5
        done for the depth limit: 4
        postponed: 0
        made unnecessary: 0
      longest chain: 0
      depth limit: 2

      """
    expect run_command("report db") == CommandResult { stdout }
  })
}

test "periods are listed in the order of their closing, and a forgotten name is free again" {
  with_database(() => {
    expect_run(:feed, """
      install bo north 500 | committed 1
      close north mar      | committed 2
      close north feb      | committed 3
      read periods north   | periods north mar feb
      forget north mar     | committed 4
      close north mar      | committed 5
      read periods north   | periods north feb mar
      """)
  })
}

test "a neighborhood that its last meter has left can close a period, which has no bills" {
  with_database(() => {
    expect_run(:feed, """
      install bo west 500 | committed 1
      correct bo 6        | committed 2
      move bo south       | committed 3
      close west mar      | committed 4
      read bills west mar | total west mar 0 (evaluated 2)
      forget west mar     | committed 5
      read periods west   | periods west
      report              | transactions: 5
                          | placeholders: 3
                          |   done for reads: 2
                          |   done for the depth limit: 0
                          |   postponed: 1
                          |   made unnecessary: 0
                          | longest chain: 1
                          | depth limit: 3
      """)
  })
}

test "a refusal about a period comes after one for an unknown meter or neighborhood" {
  with_database(() => {
    expect_run(:feed, """
      install bo north 500 | committed 1
      install cy south 0   | committed 2
      close north jan      | committed 3
      close north feb      | committed 4
      close south jan      | committed 5
      forget north jan     | committed 6
      """)

    expect_run(:feed, """
      close east jan       | refused: there's no neighborhood east
      close south jan      | refused: south has already closed jan
      forget east jan      | refused: there's no neighborhood east
      forget south Jan     | refused: south has no period Jan
      read total north jan | refused: north has no period jan
      read bills north jan | refused: north has no period jan
      read periods east    | refused: there's no neighborhood east
      read usage dee jan   | refused: there's no meter dee
      install dee south 0  | committed 7
      read usage dee jan   | refused: dee has no period jan
      """)

    expect run_command("read db usage dee jan") == failure(1, "dee has no period jan")
  })
}
