// These tests keep a command waiting for its turn.
import server/scenarios { HostProcess, run_command, start_command, wait, write_file }
import ./commands { with_database }
import ./rival

with scenarios

const message = "later: waiting for another command's turn to end\n"

test "a report that waits doesn't tell the user to end the other run" {
  with_database(() => {
    other = rival.start()
    process = start_command("report db")
    wait(11s)
    other.close_input()
    expect process.wait_for_exit(1s) == 0 and process.stderr() == message
  })
}

// Keeps the process waiting from now, and then lets it in.
fn expect_wait(process: HostProcess, other: HostProcess, length: Duration) {
  earlier = process.stderr()
  wait(length)
  expected = if length >= 10s { earlier + message } else { earlier }
  expect process.stderr() == expected and process.exit_code() is none
  other.close_input()
  wait(1s)
}

test "each command says once that its wait has reached 10 s, and then does as it would have" {
  set_time_limit(120s)
  command = each("report db", "read db usage ann", "run db script", "init db")
  length = each(9900ms, 10100ms, 35s)

  // A copy that's made with hard links has its own folder, but shares the journal and its lock.
  locked = if command == "init db" { "db/" } else { each("db/", "db/journal") }
  with_database(() => {
    _ = run_command("run db", input: "install ann north 0\n")
    write_file("script", "read total north\n")
    usual = run_command(command)
    other = rival.start(locked)
    process = start_command(command)
    expect_wait(process, other, length)
    expect process.exit_code() == usual.exit_code and process.stdout() == usual.stdout
    expect process.stderr().trim_prefix(message) == usual.stderr
  })
}

test "a feed says so for each of its waits that reaches 10 s, the first and the last too" {
  set_time_limit(120s)
  with_database(() => {
    feed = start_command("run db")
    for line in ["install ann north 0\n", "update ann 1\n", ""] {
      other = rival.start(each("db/", "db/journal"))
      if line.is_empty() { feed.close_input() } else { feed.type_text(line) }
      expect_wait(feed, other, each(9900ms, 25s))
    }

    expect feed.exit_code() == 0 and feed.stdout() == "committed 1\ncommitted 2\n"
  })
}
