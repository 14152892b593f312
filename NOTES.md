# Notes

## Open questions about the spec
- **Should a `run` let other commands in while it waits for more input?** It doesn't, so nothing
  comes between a script's lines. But a live feed keeps every reader waiting, and a pipeline hangs
  if its source still needs the database after the script has begun, as a loop of `later read` does.
  The alternative is a turn for each batch, with a reload whenever another command has written.

## Rules that must always hold
1. A read gives what it would have given if every transaction had run at once, in commit order.
2. A read evaluates only the work that its value depends on. A transaction depends on the records
   that it reads. A correction or a move reads the old usage, so a total depends on the updates
   behind that.
3. No chain of unevaluated work is longer than the depth limit, even after a kill.
4. A transaction that I was told is committed is never lost, and none is ever half applied.
5. A refused transaction changes nothing, and deciding to commit never needs a postponed value.
6. A neighborhood's total is the sum of its meters' usage, and no usage is negative.
7. The report counts each placeholder once: as done, postponed or unnecessary.

## Other rules that a user would notice
- The transactions are install, update, correct, move and reset. A reading that goes down is refused,
  and never taken for a register that rolled over.
- Each placeholder is evaluated by itself, not with the rest of its transaction, and work and depth
  are counted in placeholders.
- A chain's length is its number of placeholders. When a commit would add to a chain that's at the
  limit, that whole chain is evaluated, and the new placeholder starts another.
- The depth limit is at least 1, and is fixed when the database is created.
- An overwrite with a plain number makes no placeholder. An overwritten placeholder that another one
  still needs counts as postponed.
- The report's counts cover the database's whole life. Refusals aren't counted or numbered.
- An update that repeats the last reading commits, and adds nothing.
- A name is any word without control characters, and its case matters. A neighborhood stays when its
  last meter leaves.
- A line ends with LF. A CR may only be its last character. Anywhere else, even in a comment, it
  makes the line malformed.
- One byte-order mark is skipped at the very start of a script. Any other is part of its word.
- A transaction on a last line with no newline is malformed, since it may have been cut short.
- After a kill or exit code 3, lines that weren't answered may have been committed, always in order.
- Commands on one database take turns. A `run` opens the database once its script begins to arrive,
  and keeps the others waiting until it ends.
- A command stays with the folder that it opened, even if that's moved. If its journal is removed or
  replaced, it exits with 3 at its next write. The folder may be a link, but the journal may not.
- Every command needs to be able to write to the folder, since reads and recovery save their work.
  Recovery needs room on the disk for a new snapshot, and exits with 3 until there is some.
- A damaged journal is refused and left as it is, unless a torn write could have left those bytes.
  Then the damaged batch and all after it are dropped, even if they were answered. That can happen
  if the last batch is damaged, if the file is cut short, or if damage takes a batch's 16-byte header
  and every later one. A header that spans two 512-byte sectors can't vouch for its own batch. Only
  the batches that an interrupted run wrote after its last snapshot are at risk.
- The command that drops a torn end says so on standard error, with the last transaction that it
  kept. A journal that's cut exactly between two batches looks whole, so nothing is said.
