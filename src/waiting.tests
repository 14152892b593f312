// These tests keep a command waiting for its turn.
import server/scenarios { start_command, wait }
import ./rival { with_database }

with scenarios

const message = "later: waiting for another command's turn to end\n"

test "a report that waits doesn't tell the user to end the other run" {
  with_database(() => {
    other = rival.start()
    process = start_command("report db")
    wait(11s)
    other.close_input()
    expect process.wait_for_exit(1s) == 0 and process.stderr() == message
  })
}
