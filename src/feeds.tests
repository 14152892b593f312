// These tests run other commands beside a run whose input stays open. Most lower
// `min_entry_bytes`, so that it takes snapshots as it goes.
import server/scenarios {
  CommandResult, HostProcess, becomes_true, read_file_bytes, remove_file, run_command,
  start_command,
}
import ./commands { low_limit, with_database }
import ./frames
import ./model { Exchange, Step }

with scenarios

fn expect_answer(feed: HostProcess, input: Str, answer: Str) {
  earlier = feed.stdout()
  feed.type_text(input)
  _ = becomes_true(5s, () => feed.stdout() == earlier + answer)
  expect feed.stdout() == earlier + answer
}

// Runs a command that mustn't be kept waiting.
fn output_of(arguments: Str, input: Str = "") -> Text {
  process = start_command(arguments)
  process.type_text(input)
  process.close_input()
  expect process.wait_for_exit(5s) == 0 and process.stderr() == ""
  process.stdout()
}

fn start_feed() -> HostProcess {
  feed = start_command("run db")
  expect_answer(feed, "install ann north 100\nupdate ann 130\n", "committed 1\ncommitted 2\n")
  feed
}

test "other commands go ahead while a feed waits, and each sees what the other did" {
  with_database(min_entry_bytes: 1, () => {
    feed = start_feed()
    expect output_of("read db usage ann") == "usage ann 30 (evaluated 1)\n"
    expect output_of("run db", "update ann 150\n") == "committed 3\n"
    expect_answer(feed, "update ann 140\n", "refused: ann already reads 150\n")
    expect_answer(feed, "read usage ann\n", "usage ann 50 (evaluated 1)\n")
  })
}

test "a report or a refused read leaves a feed's entries alone, and a read folds them away" {
  with_database(() => {
    _ = start_feed()
    before = read_file_bytes("db/journal")
    expect output_of("report db").starts_with("transactions: 2\n")
    expect run_command("read db usage bo").exit_code == 1
    expect read_file_bytes("db/journal") == before

    expect output_of("read db usage ann") == "usage ann 30 (evaluated 1)\n"
    journal = read_file_bytes("db/journal") else panic("the database has a journal")
    expect frames.decode(journal).rest.is_empty()
  })
}

test "a feed goes by a limit that another run sets, and doesn't undo it when it ends" {
  with_database(min_entry_bytes: 1, () => {
    feed = start_feed()
    other = start_command("run db")
    expect_answer(other, "limit 1\n", "committed 3\n")
    if each(false, true) { other.signal(:kill) } else { other.close_input() }
    expect_answer(feed, "update ann 140\n", "committed 4\n")
    expect_answer(feed, "read usage ann\n", "usage ann 40 (evaluated 1)\n")

    expect output_of("run db", "limit 9\n") == "committed 5\n"
    feed.close_input()
    expect feed.wait_for_exit(5s) == 0
    expect output_of("report db").ends_with("depth limit: 9\n")
  })
}

test "a feed goes on from a journal that was replaced while it waited" {
  with_database(min_entry_bytes: 1, () => {
    feed = start_feed()
    remove_file("db/journal")
    expect output_of("init db") == ""
    expect_answer(feed, "install ann south 0\n", "committed 1\n")
  })
}

test "a feed exits with 3 if its journal went while it waited" {
  with_database(min_entry_bytes: 1, () => {
    feed = start_feed()
    remove_file("db/journal")
    feed.type_text(each("update ann 140\n", "report\n", ""))
    feed.close_input()
    expect feed.wait_for_exit(5s) == 3 and feed.stdout() == "committed 1\ncommitted 2\n"
    expect read_file_bytes("db/journal") is none
  })
}

type FeedId = Int where 0 <= it <= 1
type Sender = feed(FeedId, Fate) | own_command

// What a feed does once its line is answered. It may be sent some bytes of its next line.
type Fate = waits(early_bytes: u8) | ends | is_killed

// `later read` fails where a script would print a refusal.
fn output_of_own_command(exchange: Exchange) -> Text {
  is_refused = exchange.answer.starts_with("refused")
  match exchange.line.words().list() {
    ["read", kind, name] if not is_refused => output_of("read db {kind} {name}")
    ["read", kind, name, period] if not is_refused => output_of("read db {kind} {name} {period}")
    ["report"] => output_of("report db")
    else => output_of("run db", exchange.line)
  }
}

test "whoever sends each line of a script, nobody is kept waiting, and the answers are the same" (
  steps: List<Step>,
  senders: List<Sender>,
) {
  set_time_limit(120s)
  exchanges = model.exchanges(low_limit, steps)
  with_database(min_entry_bytes: 1, () => {
    var feeds = [start_command("run db"), start_command("run db")], sent_early = [0, 0]
    for at, exchange in exchanges {
      some(:feed(id, fate)) = senders.get(at) else {
        expect output_of_own_command(exchange) == exchange.answer
        continue
      }

      expect_answer(feeds[id], exchange.line[sent_early[id]..], exchange.answer)
      sent_early[id] = 0
      match fate {
        :waits(early_bytes) => {
          gap = senders[at + 1..].find_where(next => next is :feed(other, _) and other == id)
          upcoming = exchanges.get(at + 1 + (gap else continue)) else continue
          sent_early[id] = Int(early_bytes) % upcoming.line.size
          feeds[id].type_text(upcoming.line[..sent_early[id]])
        }
        :ends => {
          feeds[id].close_input()
          expect feeds[id].wait_for_exit(5s) == 0
          feeds[id] = start_command("run db")
        }
        :is_killed => {
          feeds[id].signal(:kill)
          feeds[id] = start_command("run db")
        }
      }
    }

    // A feed that ends mustn't save what it knew before the others' turns.
    for feed in feeds {
      feed.close_input()
      expect feed.wait_for_exit(5s) == 0 and feed.stderr() == ""
    }

    expect output_of("report db") == exchanges.last()?.answer
  })
}
