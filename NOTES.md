# Notes

## Rules that must always hold
1. A read gives what it would have given if every transaction had run at once, in commit order.
2. A read evaluates only the work that its figure depends on, whether that's current or closed. A
   transaction depends on the records that it reads. A correction or a move reads the old usage, so a
   total depends on the updates behind that.
3. No chain of unevaluated work is longer than the depth limit, even after a kill, or just after the
   limit is lowered.
4. However commands overlap, end or are killed, no answered commit is lost, no transaction is half
   applied, no two answered commits share a number, and every answer is what running them one after
   another would give.
5. A refused transaction changes nothing, and deciding to commit never needs a postponed value.
6. A neighborhood's total is the sum of its meters' usage, a closed period's total is the sum of its
   bills, and no usage is negative.
7. The report counts each placeholder once: as done, postponed or unnecessary.
8. A run that's only waiting for input, or for a pipe to take its answers, keeps no other command
   waiting.
9. Until it's forgotten, a closed period gives exactly the figures that reading just before its close
   would have given, whatever is committed, read or killed afterwards.
10. Closing and forgetting calculate nothing.
11. A close loses no usage and counts none twice, even beside a live feed or across a kill.
12. A new depth limit changes no usage, total or bill, current or closed. Once it's answered, it stays
    until the next `limit`, even after a kill.
13. A file's run commits only lines that the file had when the run began, in order, and prints no
    answer before it's on the disk.

## Other rules that a user would notice
### Scripts
- A name is any word without control characters, and its case matters.
- A line ends with LF. A CR may only be its last character. Anywhere else, even in a comment, it
  makes the line malformed.
- One byte-order mark is skipped at the very start of a script. Any other is part of its word.
- A transaction on a last line with no newline is malformed, since it may have been cut short.

### Meters and periods
- An update that repeats the last reading commits, and adds nothing. A lower reading is never taken
  for a register that rolled over.
- A neighborhood stays when its last meter leaves, and may still close a period.
- A period's name belongs to its neighborhood, and is free again once the period is forgotten.
- An unknown meter or neighborhood is refused as that, before any refusal about a period.
- `read bills` has a line even for a meter with no usage, and orders the names by their UTF-8 bytes.
  The lines are evaluated in that order, with the total last, and each counts what it evaluated itself.
- Periods take about as long to forget in any order, whichever meters have left or come back.

### Counting work
- Each placeholder is evaluated by itself, not with the rest of its transaction. One that several
  figures need is evaluated once. `read periods` evaluates none.
- When a commit would add to a chain that's at the limit, that whole chain is evaluated, and the new
  placeholder starts another. What a lowered limit evaluates counts as done for the depth limit too.
- An overwrite with a plain number makes no placeholder. An overwritten placeholder that another one
  or a closed period still needs counts as postponed, and toward the longest chain.
- The report's counts cover the database's whole life. Refusals aren't counted or numbered.

### Turns and output
- Turns come in no set order. A `run` opens the database once it has read all of its file, or once its
  feed begins to arrive.
- A feed takes a turn for the whole lines that it reads at one time, and a last turn when its input
  ends.
- Two busy feeds take at most about five times as long as one would for all their lines, and still
  let other commands in.
- A terminal that has stopped taking answers, or a full standard error, may hold a command's turn.
- Answers that wait for a pipe are printed even if the run then fails, and before its message. A kill
  loses them, but not their commits. If the pipe's reader has gone, a file still runs to its end, and
  then exits with 3.
- After a kill or exit code 3, lines that weren't answered may have been committed, always in order.

### The folder and its journal
- A command stays with the folder that it opened, even if that's moved. The folder may be a link, but
  the journal may not.
- If a feed's journal is replaced between its turns, it goes on from the new one. If it's gone at its
  next turn, it exits with 3. A command whose journal is removed or replaced during a turn exits with
  3 if it writes again in that turn.
- Every command needs to be able to write to the folder, since reads and recovery save their work.
  Recovery needs room on the disk for a new snapshot, and exits with 3 until there is some.
- A damaged journal is refused and left as it is, unless a torn write could have left those bytes.
  Then the damaged batch and all after it are dropped, even if they were answered. That can happen
  if the last batch is damaged, if the file is cut short, or if damage takes a batch's 16-byte header
  and every later one. A header that spans two 512-byte sectors can't vouch for its own batch. Only
  the batches that an interrupted run wrote after its last snapshot are at risk.
- The command that drops a torn end says so on standard error, with the last transaction that it
  kept. A journal that's cut exactly between two batches looks whole, so nothing is said.
- An earlier version's database opens with the depth limit and any closed periods that it has, and
  with its placeholders unevaluated, even if a killed run left it. A version without `close` can't
  open what this one has saved, and one without `limit` can't open a journal in which a killed run
  left a `limit`.
