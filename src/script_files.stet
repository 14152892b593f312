// Takes a copy of a script that's an ordinary file, so that no later change reaches its run.
import io

// Reads the named file, or standard input. Returns none, and reads nothing, if it isn't an ordinary
// file. Fails with `changed` if its size or its modification time changes during the read.
pub fn read(path: Path?) -> List<u8>? {
  file = match path {
    some(name) if io.stat(name)?.kind == :file => io.open(name)
    some(_) => return none
    none => io.open_stdin() else return read_rest_of_stdin()
  }

  file.fail_if_changed(() => file.read_all())
}

// Standard input can only be read as a stream if it's a file that's partly read, or open for
// writing.
fn read_rest_of_stdin() -> List<u8>? {
  before = io.stat("/dev/stdin")
  if before?.kind != :file { return none }
  contents = io.read_stdin()
  if io.stat("/dev/stdin") != before { fail io.error("/dev/stdin", :changed) }
  contents
}
