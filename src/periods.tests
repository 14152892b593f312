// These tests close periods and read them, through the real main.
import server/scenarios { CommandResult, run_command }
import ./commands { expect_run, script_and_output, with_database }

with scenarios

test "periods are closed, read and forgotten, from one command to the next" {
  with_database(() => {
    close_and_bill()
    bill_a_meter_that_moved()
    forget_and_reuse_names()
    check_refusals()
  })
}

fn close_and_bill() {
  expect_run(:feed, """
    install bo north 500  | committed 1
    install ann north 100 | committed 2
    install Zed north 9   | committed 3
    install cy south 0    | committed 4
    update ann 110        | committed 5
    update ann 130        | committed 6
    update bo 507         | committed 7
    close north jan       | committed 8
    update ann 135        | committed 9
    correct bo 2          | committed 10
    report                | transactions: 10
                          | placeholders: 9
                          |   done for reads: 0
                          |   done for the depth limit: 0
                          |   postponed: 9
                          |   made unnecessary: 0
                          | longest chain: 3
                          | depth limit: 3
    read usage ann jan    | usage ann jan 30 (evaluated 2)
    read usage ann        | usage ann 5 (evaluated 1)
    """)

  stdout = """
    bill Zed jan 0 (evaluated 0)
    bill ann jan 30 (evaluated 0)
    bill bo jan 7 (evaluated 1)
    total north jan 37 (evaluated 3)

    """
  expect run_command("read db bills north jan") == CommandResult { stdout }
}

fn bill_a_meter_that_moved() {
  expect_run(:feed, """
    update ann 139        | committed 11
    move ann south        | committed 12
    update cy 20          | committed 13
    close south jan       | committed 14
    update ann 140        | committed 15
    reset south           | committed 16
    read usage ann jan    | usage ann jan 39 (evaluated 1)
    read bills south jan  | bill ann jan 9 (evaluated 0)
                          | bill cy jan 20 (evaluated 1)
                          | total south jan 29 (evaluated 2)
    read bills north jan  | bill Zed jan 0 (evaluated 0)
                          | bill ann jan 30 (evaluated 0)
                          | bill bo jan 7 (evaluated 0)
                          | total north jan 37 (evaluated 0)
    forget north jan      | committed 17
    read usage ann jan    | usage ann jan 9 (evaluated 0)
    read usage bo jan     | refused: bo has no period jan
    read total north      | total north 2 (evaluated 1)
    """)
}

fn forget_and_reuse_names() {
  expect_run(:feed, """
    update bo 510         | committed 18
    update bo 511         | committed 19
    move bo west          | committed 20
    close north mar       | committed 21
    close west mar        | committed 22
    close north feb       | committed 23
    forget west mar       | committed 24
    report                | transactions: 24
                          | placeholders: 23
                          |   done for reads: 12
                          |   done for the depth limit: 3
                          |   postponed: 5
                          |   made unnecessary: 3
                          | longest chain: 3
                          | depth limit: 3
    read total north mar  | total north mar 0 (evaluated 5)
    read periods north    | periods north mar feb
    forget north mar      | committed 25
    close north mar       | committed 26
    read periods north    | periods north feb mar
    move bo south         | committed 27
    close west mar        | committed 28
    read bills west mar   | total west mar 0 (evaluated 1)
    forget west mar       | committed 29
    read periods west     | periods west
    report                | transactions: 29
                          | placeholders: 25
                          |   done for reads: 18
                          |   done for the depth limit: 3
                          |   postponed: 1
                          |   made unnecessary: 3
                          | longest chain: 1
                          | depth limit: 3
    """)
}

fn check_refusals() {
  (script, stdout) = script_and_output("""
    close east jan        | refused: there's no neighborhood east
    close south jan       | refused: south has already closed jan
    forget east jan       | refused: there's no neighborhood east
    forget south Jan      | refused: south has no period Jan
    read total north jan  | refused: north has no period jan
    read bills north jan  | refused: north has no period jan
    read periods east     | refused: there's no neighborhood east
    read usage dee jan    | refused: there's no meter dee
    install dee south 0   | committed 30
    read usage dee jan    | refused: dee has no period jan
    """)
  stderr = "later: line 11: a transaction has to end with a newline, or it may be cut short\n"
  expect run_command("run db", input: "{script}forget south jan")
    == CommandResult { exit_code: 1, stdout, stderr }
  expect run_command("read db usage dee jan")
    == CommandResult { exit_code: 1, stderr: "later: dee has no period jan\n" }
  expect run_command("read db total south jan")
    == CommandResult { stdout: "total south jan 29 (evaluated 0)\n" }
}
