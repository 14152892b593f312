// Lets a test keep the real main waiting for a turn, for as long as it likes.
import io
import server/scenarios { HostProcess, becomes_true, start_command }

// Starts a program that holds the lock until its input is closed.
pub fn start(locked: Str = "db/") -> HostProcess {
  rival = start_command(locked, program: "rival")
  expect becomes_true(1s, () => rival.stdout() == "locked\n")
  rival
}

// The rival's own main.
pub fn hold_lock() -> u8 {
  {
    _lock = io.lock("{Env.args()[0]}")
    io.write_stdout("locked\n")
    _ = io.read_stdin()
    0
  } catch _ {
    1
  }
}
