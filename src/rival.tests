// Lets a test keep the real main waiting for a turn, for as long as it likes.
import io
import server/scenarios { CommandResult, HostProcess, becomes_true, run_command, start_command }
import ./main

pub const depth_limit = 3

pub fn with_database(scene: fn()) {
  scenarios.run(main.main, autostart: false, other_programs: _ => hold_lock(), () => {
    expect run_command("init db --depth-limit {depth_limit}") == CommandResult {}
    scene()
  })
}

// Starts a program that holds the lock until its input is closed.
pub fn start(locked: Str = "db/") -> HostProcess {
  rival = start_command(locked, program: "rival")
  expect becomes_true(1s, () => rival.stdout() == "locked\n")
  rival
}

fn hold_lock() -> u8 {
  {
    _lock = io.lock("{Env.args()[0]}")
    io.write_stdout("locked\n")
    _ = io.read_stdin()
    0
  } catch _ {
    1
  }
}
