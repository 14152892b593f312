# Notes

## Open questions about the spec
None.

## Rules that must always hold
1. A read gives what it would have given if every transaction had run at once, in commit order.
2. A read evaluates only the work that its value depends on. A transaction depends on the records
   that it reads. A correction or a move reads the old usage, so a total depends on the updates
   behind that.
3. No chain of unevaluated work is longer than the depth limit, even after a kill, or just after the
   limit is lowered.
4. A transaction that I was told is committed is never lost, and none is ever half applied.
5. A refused transaction changes nothing, and deciding to commit never needs a postponed value.
6. A neighborhood's total is the sum of its meters' usage, and no usage is negative.
7. The report counts each placeholder once: as done, postponed or unnecessary.
8. However commands overlap, end or are killed, no answered commit is lost, no two answered commits
   share a number, and every answer is what running them one after another would give.
9. A run that's only waiting for input, or for a pipe to take its answers, keeps no other command
   waiting.
10. Until it's forgotten, a closed period gives exactly the figures that reading just before its
    close would have given, whatever is committed, read or killed afterwards. Its bills add up to its
    total.
11. Closing and forgetting calculate nothing, and reading a closed figure evaluates only what that
    figure depends on.
12. A close loses no usage and counts none twice, even beside a live feed or across a kill.
13. Changing the depth limit changes no usage, total or bill, current or closed.
14. Once I'm told that it's committed, a new depth limit stays until I change it again, even after a
    kill.
15. A file's run commits only lines that the file had when the run began, in order, and prints no
    answer before it's on the disk.

## Other rules that a user would notice
- The transactions are install, update, correct, move, reset, close, forget and limit. A reading that
  goes down is refused, and never taken for a register that rolled over.
- A period's name belongs to its neighborhood, and is free again once the period is forgotten. An
  empty neighborhood may close. `reset`, `correct` and `move` touch only current figures.
- An unknown meter or neighborhood is refused as that, before any refusal about a period.
- A close makes no placeholder. What a closed period waits on counts as postponed, and toward the
  longest chain. A placeholder that several figures need is evaluated once and counted once.
- Forgetting a period frees its room, and makes unnecessary the placeholders that nothing else needs.
  Periods take about as long to forget in any order, whichever meters have left or come back.
- `read bills` has a line for each meter that was in the neighborhood at the close, even with no
  usage, in the order of the names' UTF-8 bytes. The lines are evaluated in that order, with the total
  last, and each counts what it evaluated itself. `read periods` evaluates nothing.
- An update or a current read never visits the closed periods. The microsecond or so that two years
  of them add to each is fine.
- A database from before there were closed periods opens with none, and with its placeholders
  unevaluated, even if a killed run left it. The earlier version can't open what this one has saved.
- Each placeholder is evaluated by itself, not with the rest of its transaction, and work and depth
  are counted in placeholders.
- A chain's length is its number of placeholders. When a commit would add to a chain that's at the
  limit, that whole chain is evaluated, and the new placeholder starts another.
- The depth limit is at least 1. `later init` gives the first, and `limit` sets it at once for the
  whole database, feeds that are already running included. It makes no placeholder, and commits even
  if the limit is the same.
- If a chain is longer than a new limit, `limit` evaluates its oldest placeholders until it fits, and
  no others. That goes for a closed period's chains too, and counts as done for the depth limit.
- A database from before there was `limit` opens with the limit that it has, even if a killed run
  left it. The earlier version can't open one that a killed run left with a `limit` in its records.
- An overwrite with a plain number makes no placeholder. An overwritten placeholder that another one
  still needs counts as postponed.
- The report's counts cover the database's whole life. Refusals aren't counted or numbered.
- An update that repeats the last reading commits, and adds nothing.
- A name is any word without control characters, and its case matters. A neighborhood stays when its
  last meter leaves.
- A line ends with LF. A CR may only be its last character. Anywhere else, even in a comment, it
  makes the line malformed.
- One byte-order mark is skipped at the very start of a script. Any other is part of its word.
- A transaction on a last line with no newline is malformed, since it may have been cut short.
- After a kill or exit code 3, lines that weren't answered may have been committed, always in order.
- Commands on one database take turns, in no set order. A `run` opens the database once it has read
  all of its file, or once its feed begins to arrive.
- A script that's an ordinary file, named or on standard input, runs in one turn. If its answers go to
  a terminal that has stopped taking them, it keeps that turn while it waits.
- Answers that wait for a pipe are printed even if the run then fails, and before its message. A kill
  loses them, but not their commits. If the pipe's reader has gone, a file still runs to its end, and
  then exits with 3.
- Any other script is a feed. It takes a turn for the whole lines that it reads at one time, and
  gives it up before it prints their answers. It takes a last turn when its input ends.
- Two busy feeds take at most about five times as long as one would for all their lines, and still
  let other commands in.
- A command stays with the folder that it opened, even if that's moved. The folder may be a link, but
  the journal may not.
- If a feed's journal is replaced between its turns, it goes on from the new one. If it's gone at its
  next turn, it exits with 3. A command whose journal is removed or replaced during a turn exits with
  3 if it writes again in that turn.
- Every command needs to be able to write to the folder, since reads and recovery save their work.
  Recovery needs room on the disk for a new snapshot, and exits with 3 until there is some.
- A damaged journal is refused and left as it is, unless a torn write could have left those bytes.
  Then the damaged batch and all after it are dropped, even if they were answered. That can happen
  if the last batch is damaged, if the file is cut short, or if damage takes a batch's 16-byte header
  and every later one. A header that spans two 512-byte sectors can't vouch for its own batch. Only
  the batches that an interrupted run wrote after its last snapshot are at risk.
- The command that drops a torn end says so on standard error, with the last transaction that it
  kept. A journal that's cut exactly between two batches looks whole, so nothing is said.
