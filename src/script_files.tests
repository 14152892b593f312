// These tests change a script's file after its run has begun.
import server/scenarios { remove_file, run_command, start_command, wait, write_file }
import ./commands { low_limit, with_database }
import ./model { Step, answers_of }
import ./rival

with scenarios

fn for_each_meter(line: fn(Str) -> Text) -> Text {
  List.filled_by(1000, at => line("m{(at + 1).zero_pad(4)}") + "\n").join("")
}

test "a script that's overwritten while its run waits isn't spliced" {
  with_database(() => {
    _ = run_command("run db", input: for_each_meter(meter => "install {meter} n 0"))
    write_file("script", for_each_meter(meter => "correct {meter} 19999"))
    other = rival.start()
    process = start_command("run db script")
    wait(1s)
    write_file("script", for_each_meter(meter => "correct {meter} 20000"))
    other.close_input()

    expect process.wait_for_exit(5s) == 0
    expect run_command("read db usage m0205").stdout == "usage m0205 19999 (evaluated 0)\n"
    expect run_command("read db total n").stdout.starts_with("total n 19999000 ")
  })
}

// Each `from` is in 256ths of the file.
type Change = overwrite(from: u8) | shorten(from: u8) | add | remove

test "a run answers its file as it began, whatever is done to it while the run waits" (
  steps: List<Step>,
  padding: u8,
  change: Change,
) {
  set_time_limit(120s)
  exchanges = model.exchanges(low_limit, steps)

  // The comments spread the script over several batches.
  comment = "#{"-".repeat(600 + Int(padding))}\n"
  script = exchanges.map(each => comment + each.line).join("")
  with_database(() => {
    write_file("script", script)
    other = rival.start()
    process = start_command("run db script")
    wait(1s)
    match change {
      :overwrite(from) => {
        at = script.size * from / 256
        write_file("script", script[..at] + script[at..].upper_ascii())
      }
      :shorten(from) => write_file("script", script[..script.size * from / 256])
      :add => write_file("script", "{script}reset north\n")
      :remove => remove_file("script")
    }

    other.close_input()
    expect process.wait_for_exit(5s) == 0
    expect process.stdout() == answers_of(exchanges)
  })
}
