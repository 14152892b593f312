// These tests run other commands beside a run whose input stays open.
import server/scenarios {
  CommandResult, HostProcess, becomes_true, read_file_bytes, remove_file, run_command,
  start_command,
}
import ./main

with scenarios

const depth_limit = 3

// With no minimum size, a feed takes snapshots as it goes.
fn with_database(scene: fn()) {
  scenarios.run(() => main.run(min_record_bytes: 1), autostart: false, () => {
    expect run_command("init db --depth-limit {depth_limit}") == CommandResult {}
    scene()
  })
}

fn expect_answer(feed: HostProcess, input: Str, answer: Str) {
  earlier = feed.stdout()
  feed.type_text(input)
  _ = becomes_true(5s, () => feed.stdout() == earlier + answer)
  expect feed.stdout() == earlier + answer
}

// Runs a command that mustn't be kept waiting.
fn output_of(arguments: Str, input: Str = "") -> Text {
  process = start_command(arguments)
  process.type_text(input)
  process.close_input()
  expect process.wait_for_exit(5s) == 0 and process.stderr() == ""
  process.stdout()
}

fn start_feed() -> HostProcess {
  feed = start_command("run db")
  expect_answer(feed, "install ann north 100\nupdate ann 130\n", "committed 1\ncommitted 2\n")
  feed
}

test "other commands go ahead while a feed waits, and each sees what the other did" {
  with_database(() => {
    feed = start_feed()
    expect output_of("read db usage ann") == "usage ann 30 (evaluated 1)\n"
    expect output_of("run db", "update ann 150\n") == "committed 3\n"
    expect_answer(feed, "update ann 140\n", "refused: ann already reads 150\n")
    expect_answer(feed, "read usage ann\n", "usage ann 50 (evaluated 1)\n")
  })
}

test "a feed goes on from a journal that was replaced while it waited" {
  with_database(() => {
    feed = start_feed()
    remove_file("db/journal")
    expect output_of("init db") == ""
    expect_answer(feed, "install ann south 0\n", "committed 1\n")
  })
}

test "a feed exits with 3 if its journal went while it waited" {
  with_database(() => {
    feed = start_feed()
    remove_file("db/journal")
    feed.type_text(each("update ann 140\n", "report\n", ""))
    feed.close_input()
    expect feed.wait_for_exit(5s) == 3 and feed.stdout() == "committed 1\ncommitted 2\n"
    expect read_file_bytes("db/journal") is none
  })
}
