// Waits for a lock that another command holds.
import io

const quiet_wait = 10s

// This is decades. With `forever` itself, the library would tell the user to end the other run.
const long_wait = forever - 1s

// `acquire` has to fail with `busy` once it has waited for as long as it's told to.
pub fn for_lock<T: Owned>(acquire: fn(Duration) -> T fails io.Error) -> T {
  acquire(quiet_wait) catch io.Error { reason: :busy, .. } {
    Log.line("later: waiting for another command's turn to end")
    acquire(long_wait)
  }
}
