// These tests change a script's file after its run has begun.
import server/scenarios { run_command, start_command, wait, write_file }
import ./rival { with_database }

with scenarios

fn for_each_meter(line: fn(Str) -> Text) -> Text {
  List.filled_by(1000, at => line("m{(at + 1).zero_pad(4)}") + "\n").join("")
}

test "a script that's overwritten while its run waits isn't spliced" {
  with_database(() => {
    _ = run_command("run db", input: for_each_meter(meter => "install {meter} n 0"))
    write_file("script", for_each_meter(meter => "correct {meter} 19999"))
    other = rival.start()
    process = start_command("run db script")
    wait(1s)
    write_file("script", for_each_meter(meter => "correct {meter} 20000"))
    other.close_input()

    expect process.wait_for_exit(5s) == 0
    expect run_command("read db usage m0205").stdout == "usage m0205 19999 (evaluated 0)\n"
    expect run_command("read db total n").stdout.starts_with("total n 19999000 ")
  })
}
