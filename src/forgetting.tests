// These tests forget periods, by files and by feeds, through the real main.
import server/scenarios
import ./commands { expect_run, with_database }

with scenarios

test "forgetting a period makes unnecessary only the work that no other period waits on" {
  with_database(() => {
    expect_run(:feed, """
      install bo north 500 | committed 1
      update bo 510        | committed 2
      update bo 511        | committed 3
      move bo west         | committed 4
      close north mar      | committed 5
      close west mar       | committed 6
      close north feb      | committed 7
      forget west mar      | committed 8
      report               | transactions: 8
                           | placeholders: 6
                           |   done for reads: 0
                           |   done for the depth limit: 0
                           |   postponed: 5
                           |   made unnecessary: 1
                           | longest chain: 3
                           | depth limit: 3
      read total north mar | total north mar 0 (evaluated 5)
      """)
  })
}

// Runs the scene on four closed hours of the north. Ann was in the south for the third.
fn with_closed_hours(scene: fn()) {
  with_database(() => {
    expect_run(:file, """
      install ann north 100 | committed 1
      install bo north 500  | committed 2
      update ann 110        | committed 3
      update bo 501         | committed 4
      close north h1        | committed 5
      update ann 130        | committed 6
      close north h2        | committed 7
      move ann south        | committed 8
      update ann 134        | committed 9
      close south h2        | committed 10
      close north h3        | committed 11
      move ann north        | committed 12
      update ann 141        | committed 13
      close north h4        | committed 14
      """)

    scene()
  })
}

test "a meter that left and came back has just its kept bills, as the oldest are forgotten" {
  with_closed_hours(() => {
    expect_run(each(:file, :feed), """
      read periods north | periods north h1 h2 h3 h4
      forget north h1    | committed 15
      read usage ann h1  | refused: ann has no period h1
      read usage ann h2  | usage ann h2 24 (evaluated 2)
      read usage ann h3  | refused: ann has no period h3
      forget north h2    | committed 16
      read usage ann h2  | usage ann h2 4 (evaluated 0)
      read usage ann h4  | usage ann h4 7 (evaluated 1)
      read periods north | periods north h3 h4
      """)
  })
}

test "a meter that left and came back has just its kept bills, as the newest are forgotten" {
  with_closed_hours(() => {
    expect_run(each(:file, :feed), """
      forget north h4   | committed 15
      read usage ann h4 | refused: ann has no period h4
      read usage bo h3  | usage bo h3 0 (evaluated 0)
      forget north h3   | committed 16
      forget south h2   | committed 17
      read usage ann h2 | usage ann h2 20 (evaluated 1)
      forget north h2   | committed 18
      read usage ann h2 | refused: ann has no period h2
      """)
  })
}

test "a neighborhood that has forgotten all of a meter's bills can bill it again" {
  with_closed_hours(() => {
    expect_run(:file, """
      forget north h1 | committed 15
      forget north h2 | committed 16
      """)

    expect_run(:feed, """
      forget north h4     | committed 17
      update ann 150      | committed 18
      close north h1      | committed 19
      forget north h3     | committed 20
      read usage ann h1   | usage ann h1 9 (evaluated 1)
      forget south h2     | committed 21
      read usage ann h2   | refused: ann has no period h2
      read bills north h1 | bill ann h1 9 (evaluated 0)
                          | bill bo h1 0 (evaluated 0)
                          | total north h1 9 (evaluated 1)
      report              | transactions: 21
                          | placeholders: 16
                          |   done for reads: 2
                          |   done for the depth limit: 0
                          |   postponed: 1
                          |   made unnecessary: 13
                          | longest chain: 1
                          | depth limit: 3
      """)
  })
}
