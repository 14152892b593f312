// These tests run the real main on a simulated machine.
import server/scenarios {
  CommandResult, becomes_true, kill, main_host, read_file_bytes, run_command, start_command, wait,
  write_file,
}
import ./commands { expect_run, failure, with_database }
import ./model { SmallLimit, Step, answers_of, script_of }

with scenarios

test "placeholders outlast the run that committed them, and a read's work isn't repeated" {
  with_database(100, () => {
    write_file("script", "install ann north 10\n\n# Two readings.\nupdate ann 15\nupdate ann 17\n")
    expect run_command("run db script")
      == CommandResult { stdout: "committed 1\ncommitted 2\ncommitted 3\n" }
    expect run_command("report db").stdout.contains("postponed: 4\n")
    expect run_command("read db usage ann")
      == CommandResult { stdout: "usage ann 7 (evaluated 2)\n" }
    expect run_command("read db usage ann").stdout == "usage ann 7 (evaluated 0)\n"
    expect run_command("read db total north").stdout == "total north 7 (evaluated 2)\n"
  })
}

test "a script's output matches the model's" (limit: SmallLimit, steps: List<Step>) {
  exchanges = model.exchanges(limit, steps)
  with_database(limit, () => {
    expect run_command("run db", input: script_of(exchanges))
      == CommandResult { stdout: answers_of(exchanges) }
  })
}

test "a script goes on after comments, blank lines and refusals, and takes names as they're spelled" {
  with_database(2, () => {
    expect run_command("run db", input: "install flat#2 north 100 # upstairs\n\n")
      == CommandResult { stdout: "committed 1\n" }
    expect_run(:feed, """
      install flat#2 south 0 | refused: flat#2 is already installed
      read total south       | refused: there's no neighborhood south
      update\tflat#2  130    | committed 2
      update flat#2 129      | refused: flat#2 already reads 130
      update flat#2 130      | committed 3
      update Flat#2 140      | refused: there's no meter Flat#2
      correct cy 5           | refused: there's no meter cy
      move cy north          | refused: there's no meter cy
      move flat#2 north      | refused: flat#2 is already in north
      reset south            | refused: there's no neighborhood south
      read usage flat#2      | usage flat#2 30 (evaluated 2)
      """)
  })
}

test "each line is answered as it arrives" {
  with_database(100, () => {
    process = start_command("run db")
    process.type_text("install ann north 0\nupdate ann 1")
    expect becomes_true(1s, () => process.stdout() == "committed 1\n")
    process.type_text("2\nread usage ann\n")
    expect becomes_true(1s, () => process.stdout().ends_with("usage ann 12 (evaluated 1)\n"))
    process.close_input()
    expect process.wait_for_exit(1s) == 0
  })
}

test "a read can be piped into a run that starts before it" {
  with_database(100, () => {
    expect run_command("run db", input: "install ann north 0\nupdate ann 5\n").exit_code == 0
    consumer = start_command("run db")
    wait(1s)

    producer = start_command("read db usage ann")
    expect producer.wait_for_exit(1m) == 0
    expect producer.stdout() == "usage ann 5 (evaluated 1)\n"

    consumer.type_text("correct ann 6\n")
    consumer.close_input()
    expect consumer.wait_for_exit(1s) == 0 and consumer.stdout() == "committed 3\n"
  })
}

test "each failure has its message and its exit code" {
  with_database(100, () => {
    expect run_command("read db total north") == failure(1, "there's no neighborhood north")
    expect run_command("read db periods north jan").exit_code == 2
    no_period = run_command("read db bills north")
    expect no_period.exit_code == 2
      and no_period.stdout == ""
      and no_period.stderr.contains("PERIOD")
    expect run_command("init other --depth-limit 0").exit_code == 2
    expect run_command(each("init db", "init db --depth-limit 9"))
      == failure(3, "there's already a database in that folder")
    expect run_command("report db").stdout.ends_with("depth limit: 100\n")
    expect run_command("report other")
      == failure(3, "there's no database in that folder; `later init` creates one")
    expect run_command("run db script") == failure(3, "\"script\": no such file or folder")

    write_file("db/journal", "something else")
    expect run_command("report db") == failure(3, "the journal is damaged, in the frame at byte 0")
  })
}

test "a commit stands even if its answer can't be printed" {
  with_database(100, () => {
    process = start_command("run db")
    process.close_output()
    process.type_text("install ann north 0\n")
    expect process.wait_for_exit(1s) == 3
    expect run_command("report db").stdout.starts_with("transactions: 1\n")
  })
}

test "a file's run that fails prints the answers that it had, even to a pipe" {
  with_database(100, () => {
    // The comment ends the first batch, and the disk has no room for the second.
    write_file(
      "script",
      "install ann north 0 #{"-".repeat(5000)}\ninstall bo {"n".repeat(20_000)} 0\n",
    )
    main_host().edit_disk(disk => { disk.free_bytes = 5000 })
    outcome = run_command("run db script")
    expect outcome.exit_code == 3 and outcome.stdout == "committed 1\n"
  })
}

fn tear_second_commit() {
  process = start_command("run db")
  for number in 1..=2 {
    process.type_text("install m{number} north 0\n")
    expect becomes_true(1s, () => process.stdout().ends_with("committed {number}\n"))
  }

  kill()
  journal = read_file_bytes("db/journal") else panic("the database has a journal")
  write_file("db/journal", journal[..journal.size - 1])
}

const torn_warning = "later: dropped the journal's unfinished end, after transaction 1\n"

test "the command that drops a torn end says so" {
  with_database(100, () => {
    tear_second_commit()
    command = each("report db", "run db", "read db usage m1")
    first = run_command(command)
    expect first.stderr == torn_warning
    expect first.exit_code == 0
    expect run_command(command) == CommandResult { stdout: first.stdout }
  })
}

test "a command that drops a torn end and then fails still says so" {
  with_database(100, () => {
    tear_second_commit()
    change = each(0..9)
    main_host().edit_disk(disk => { disk.failing_changes = [change] })
    first = run_command("report db")
    second = run_command("report db")
    expect "{first.stderr}{second.stderr}".contains(torn_warning)
  })
}

const stray_cr = "a CR may only be the last character of its line"

test "a transaction doesn't vanish behind a comment that ends with a CR" {
  with_database(100, () => {
    setup = "install ann north 100\ninstall bo north 500\nupdate ann 130\n"
    expect run_command("run db", input: setup).exit_code == 0
    expect run_command("run db", input: "# January\rupdate ann 160\r")
      == failure(1, "line 1: {stray_cr}")
    expect run_command("run db", input: "update ann\r170\n") == failure(1, "line 1: {stray_cr}")

    script = "update bo 507\nupdate ann 160 # first\rupdate bo 600\nupdate bo 700\n"
    expect run_command("run db", input: script)
      == failure(1, "line 2: {stray_cr}", stdout: "committed 4\n")

    stdout = """
      committed 5
      total north 35 (evaluated 4)
      transactions: 5
      placeholders: 5
        done for reads: 5
        done for the depth limit: 0
        postponed: 0
        made unnecessary: 0
      longest chain: 0
      depth limit: 100

      """
    expect run_command("read db usage ann").stdout == "usage ann 30 (evaluated 1)\n"
    expect run_command("run db", input: "correct bo 5\nread total north\nreport\r")
      == CommandResult { stdout }
  })
}

table Ending | text: Str {
  lf         | "\n"
  cr_lf      | "\r\n"
  cr         | "\r"
}

// What an editor that takes any ending shows as a line.
data ShownLine { has_transaction: Bool, has_comment: Bool, ending: Ending }

test "however its lines end, a script commits all that it shows, or says where it stopped" (
  lines: List<ShownLine>,
) {
  var script = ""
  for at, line in lines {
    if line.has_transaction { script.add("install m{at} north 0") }
    script.add(if line.has_comment { " # by hand" } else { " " })
    script.add(line.ending.text)
  }

  first_bad = lines.find_where(line => line.ending == :cr)
  commits = lines[..(first_bad else lines.size)].count(line => line.has_transaction)
  stdout = List.filled_by(commits, at => "committed {at + 1}\n").join("")
  outcome = first_bad.map(at => failure(1, "line {at + 1}: {stray_cr}")) else CommandResult {}
  with_database(100, () => {
    expect run_command("run db", input: "{script}# The end.") == CommandResult { ..outcome, stdout }
  })
}

const byte_order_mark = "\u{feff}"

const unknown_command =
  "expected install, update, correct, move, reset, close, forget, limit, read or report"

test "a byte-order mark is skipped at the start of a script, and nowhere else" {
  with_database(100, () => {
    lines = "install ann north 100\r\ninstall bo north 500\r\nupdate ann 130 # by hand\r\n"
    write_file("january.txt", "{byte_order_mark}{lines}")
    expect run_command("run db january.txt")
      == CommandResult { stdout: "committed 1\ncommitted 2\ncommitted 3\n" }
    expect run_command("run db", input: byte_order_mark) == CommandResult {}

    script = "{byte_order_mark}# checks\nread usage ann\n{byte_order_mark}update ann 180\n"
    expect run_command("run db", input: script)
      == failure(1, "line 3: {unknown_command}", stdout: "usage ann 30 (evaluated 1)\n")

    expect run_command("run db", input: "{byte_order_mark}{byte_order_mark}report\n")
      == failure(1, "line 1: {unknown_command}")
  })
}

type PieceSize = Int where 1 <= it <= 40

test "a script means the same however it was saved, and however its bytes arrive" (
  steps: List<Step>,
  has_mark: Bool,
  has_crs: Bool,
  pieces: List<PieceSize>,
) {
  exchanges = model.exchanges(3, steps)
  script = concat([
    if has_mark { byte_order_mark } else { "" },
    script_of(exchanges).replace("\n", if has_crs { "\r\n" } else { "\n" }),
  ])

  with_database(3, () => {
    process = start_command("run db")
    var sent = 0
    for size in pieces {
      piece = script[sent..].first_items(size)
      process.type_bytes(piece)
      sent += piece.size
      wait(1s)
    }

    process.type_bytes(script[sent..])
    process.close_input()
    expect process.wait_for_exit(1m) == 0
    expect process.stdout() == answers_of(exchanges)
  })
}

table Line | text: Str {
  commit   | "correct ann 1"
  read     | "read usage ann"
  blank    | ""
  marked   | "\u{feff}report"
  with_cr  | "report\r"
  bad      | "correct ann"
}

test "a file has the same answers and mistakes as a feed, wherever its batches end" (
  lines: List<(Line, u8)>,
  last: Line,
) {
  script =
    lines.map(((line, gap)) => "{" ".repeat(Int(gap) * 16)}{line.text}\n").join("") + last.text
  with_database(100, () => {
    expect run_command("init other") == CommandResult {}
    for name in ["db", "other"] {
      _ = run_command("run {name}", input: "install ann north 0\n")
    }

    write_file("script", script)
    expect run_command("run db script") == run_command("run other", input: script)
  })
}
