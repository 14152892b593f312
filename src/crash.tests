// These tests kill the real main, cut its power and fail its disk, and run it beside itself.
import sim
import tasks
import server/scenarios {
  CommandResult, becomes_true, check_all_or_nothing, check_concurrent, kill, power_loss,
  read_file_bytes, run_command, start_command, wait,
}
import ./commands { low_limit, with_database }
import ./frames
import ./main
import ./model { Exchange, Step, answers_of, script_of }

with scenarios

// This has chains that reach the limit, cross between records, are read and are overwritten.
fn story() -> List<Exchange> {
  model.exchanges(low_limit, [
    :updates([(:ann, 1), (:bo, 2), (:ann, 3), (:ann, 4), (:ann, 5)]),
    :move(:ann, :south),
    :read_usage(:ann),
    :correct(:bo, 6),
    :reset(:north),
    :updates([(:bo, 7), (:ann, 8)]),
  ])
}

// Here the periods share placeholders with each other, and with the current figures.
fn billing_story() -> List<Exchange> {
  model.exchanges(low_limit, [
    :updates([(:ann, 1), (:bo, 2)]),
    :close(:north, :jan),
    :updates([(:ann, 3)]),
    :move(:ann, :south),
    :close(:south, :jan),
    :read_closed_usage(:ann, :jan),
    :updates([(:bo, 4)]),
    :close(:north, :feb),
    :forget(:south, :jan),
  ])
}

// Here the limit rises, and then falls below the length of closed and current chains.
fn limit_story() -> List<Exchange> {
  model.exchanges(low_limit, [
    :limit(5),
    :updates([(:ann, 1), (:bo, 2), (:ann, 3), (:ann, 4)]),
    :close(:north, :jan),
    :updates([(:bo, 5), (:bo, 6)]),
    :limit(1),
    :limit(2),
  ])
}

// The number of lines of the story that the database has saved, going by its report. The story's
// first read is the only line before its end that isn't a commit.
fn saved_line_count() -> Int {
  report = run_command("report db")
  expect report.exit_code == 0
  committed = report.stdout.words().get(1)?.to_int() else panic("a report begins with the commits")
  if report.stdout.contains("done for reads: 0\n") { committed } else { committed + 1 }
}

// Sends the story in batches, from each cut to the next, and returns what was answered.
fn tell(story: [Exchange], cuts: [Int]) -> Text {
  process = start_command("run db")
  for at in 1..cuts.size {
    process.type_text(script_of(story[cuts[at - 1]..cuts[at]]))
    wait(1s)
  }

  process.close_input()
  expect process.wait_for_exit(1h) is not none
  process.stdout()
}

// The lines after the last cut are left for the run that follows the faults.
fn check_story_survives_faults(exchanges: [Exchange], cuts: [Int]) {
  answered = simulate(() => tell(exchanges, cuts))
  expect answers_of(exchanges).starts_with(answered)

  // A line may be saved and not answered. Once a report has shown it, it has to stay too.
  saved = saved_line_count()
  expect saved >= answered.count("\n")
  power_loss()

  rest = exchanges[saved..]
  expect run_command("run db", input: script_of(rest)) == CommandResult { stdout: answers_of(rest) }
}

test "whatever fails, no answer is taken back, and the script can go on from where it stopped" {
  set_time_limit(120s)
  with_database(() => check_story_survives_faults(story(), [0, 4, 9, 12]))
}

// With no minimum size, the second and the fourth of these batches begin with a snapshot.
const snapshot_cuts = [0, 3, 8, 11, 12]

test "no answer is taken back by a fault in a snapshot that's taken during a run" {
  set_time_limit(120s)
  with_database(min_entry_bytes: 1, () => check_story_survives_faults(story(), snapshot_cuts))
}

test "whatever fails, a close loses no usage and counts none twice" {
  set_time_limit(120s)
  with_database(
    min_entry_bytes: 1,
    () => check_story_survives_faults(billing_story(), snapshot_cuts),
  )
}

test "whatever fails, an answered limit stays, and changes no figure" {
  set_time_limit(120s)
  with_database(min_entry_bytes: 1, () => check_story_survives_faults(limit_story(), snapshot_cuts))
}

test "the story does take snapshots during its run, when nothing fails" {
  with_database(min_entry_bytes: 1, () => {
    process = start_command("run db")
    var entry_counts = List<Int>()
    for at in 1..snapshot_cuts.size {
      process.type_text(script_of(story()[snapshot_cuts[at - 1]..snapshot_cuts[at]]))
      wait(1s)
      journal = read_file_bytes("db/journal") else panic("the database has a journal")
      entry_counts.push(frames.decode(journal).rest.size)
    }

    expect entry_counts == [1, 1, 2, 1]
  })
}

test "a fault during recovery loses nothing" {
  set_time_limit(120s)
  exchanges = story()
  with_database(() => {
    process = start_command("run db")
    process.type_text(script_of(exchanges[..9]))
    expect becomes_true(1s, () => process.stdout() == answers_of(exchanges[..9]))
    kill()

    _ = simulate(() => run_command("report db"))
    expect run_command("run db", input: script_of(exchanges[9..]))
      == CommandResult { stdout: answers_of(exchanges[9..]) }
  })
}

test "a database is created whole or not at all" {
  scenarios.run(main.main, autostart: false, () => {
    check_all_or_nothing("init db", reads: ["report db"])
  })
}

table Concurrent | arguments: Str        | input: Str {
  update         | "run db"              | "update ann 20\nupdate bo 20\n"
  reset          | "run db"              | "reset north\n"
  read           | "read db total north" | ""
  report         | "report db"           | ""
}

test "two commands at once act as if one ran after the other" (
  first: Concurrent,
  second: Concurrent,
) {
  set_time_limit(120s)
  with_database(() => {
    expect run_command("run db", input: script_of(story()[..4])).exit_code == 0
    check_concurrent(
      first.arguments,
      second.arguments,
      reads: ["report db", "read db total north"],
      first_input: first.input,
      second_input: second.input,
    )
  })
}

test "a close beside a feed has each update either in its period or after it" {
  set_time_limit(120s)
  with_database(() => {
    expect run_command("run db", input: script_of(story()[..4])).exit_code == 0
    check_concurrent(
      "run db",
      "run db",
      reads: ["report db", "read db bills north jan", "read db total north"],
      first_input: "close north jan\n",
      second_input: each(Concurrent.update.input, "close north jan\n"),
    )
  })
}

test "a limit beside a feed, or beside another limit, acts as if one ran after the other" {
  set_time_limit(120s)
  with_database(() => {
    expect run_command("run db", input: script_of(story()[..4])).exit_code == 0
    check_concurrent(
      "run db",
      "run db",
      reads: ["report db", "read db total north"],
      first_input: "limit 1\n",
      second_input: each(Concurrent.update.input, "limit 9\n"),
    )
  })
}

test "whatever fails while two feeds run, each answered commit is kept, and has its own number" {
  set_time_limit(120s)
  with_database(() => {
    outputs = simulate(() => {
      feeds = [start_command("run db"), start_command("run db")]
      for line in 0..2 {
        for id, feed in feeds { feed.type_text("install m{id}-{line} north 0\n") }
        wait(1s)
      }

      for feed in feeds { feed.close_input() }
      for feed in feeds { expect feed.wait_for_exit(1h) is not none }
      feeds.map(feed => feed.stdout())
    })

    power_loss()
    var unclaimed = Set.of(List.filled_by(saved_line_count(), at => "committed {at + 1}"))
    for id, output in outputs {
      for line, answer in output.lines() {
        expect unclaimed.swap_remove(answer)
        expect run_command("read db usage m{id}-{line}").exit_code == 0
      }
    }
  })
}
