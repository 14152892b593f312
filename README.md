# later: commit first, calculate later

A lazy transaction engine for meter updates. A transaction's quick part decides whether it may
commit. The engine then logs it, and leaves placeholders in the records that it writes: a meter's
usage and its neighborhood's total. A placeholder is evaluated when a read needs it, or when its
chain would pass the depth limit. If it's overwritten first, and no other placeholder needs it, it's
never evaluated. A `reset` saves work in that way, and so does forgetting a closed period. A
`correct` doesn't, since adjusting the total needs the old usage.

## Running it
Build it with `stet build`, which writes tmp/main, and put that on your PATH as `later`. This runs
[examples/street.txt](examples/street.txt):

```console
$ later init street --depth-limit 3
$ later run street examples/street.txt
committed 1
committed 2
committed 3
committed 4
committed 5
usage ann 30 (evaluated 2)
committed 6
refused: bo already reads 507
committed 7
committed 8
transactions: 8
placeholders: 10
  done for reads: 2
  done for the depth limit: 3
  postponed: 2
  made unnecessary: 3
longest chain: 1
depth limit: 3
$ later read street total north
total north 12 (evaluated 1)
$ echo 'update bo 510' | later run street
committed 9
```

`later report FOLDER` prints the report by itself. The depth limit starts at 100 unless you choose
one, and a script's `limit` changes it.

| A script's line | It's refused if | What it does |
|-|-|-|
| `install METER NEIGHBORHOOD READING` | the meter exists | Adds a meter with no usage |
| `update METER READING` | the reading is below the last | Later, adds the rise to the usage and the total |
| `correct METER USAGE` | | Overwrites the usage. Later, adjusts the total by the difference |
| `move METER NEIGHBORHOOD` | it's there already | Later, moves its usage from one total to the other |
| `reset NEIGHBORHOOD` | | Starts a billing period: overwrites the total and each usage with 0 |
| `close NEIGHBORHOOD PERIOD` | it still keeps that period | Keeps the total and each usage under that name, unevaluated, and then resets |
| `forget NEIGHBORHOOD PERIOD` | it doesn't keep that period | Discards the period, and evaluates nothing |
| `limit N` | | Sets the whole database's depth limit to N, which is at least 1, and shortens any chain that's longer |
| `read usage METER`, `read total NEIGHBORHOOD` | | Prints the value, and how many placeholders that evaluated |
| `read total NEIGHBORHOOD PERIOD` | it doesn't keep that period | Prints the total as it was at the close |
| `read usage METER PERIOD` | no kept period of that name has the meter | Prints its usage then, added up over the neighborhoods that keep it under that name |
| `read bills NEIGHBORHOOD PERIOD` | it doesn't keep that period | Prints the usage that it kept for each meter, and then the total |
| `read periods NEIGHBORHOOD` | | Prints the periods that it keeps, in the order of their closing |
| `report` | | Prints the work done, postponed and made unnecessary |

A line is also refused if its meter or neighborhood doesn't exist, except that `install` and `move`
create a neighborhood. Numbers are whole, from 0 to 2^63 - 1, and a word that starts with `#` begins
a comment.

A script goes on after a refusal. The exit code is 1 for a malformed line, which stops the script,
or for a `later read` of something unknown. It's 2 for a wrong command line, and 3 for trouble with
the database, the input or the output.

Commands on one database take turns. A script that's an ordinary file, named or on standard input,
runs in one turn, so use a file when nothing may come between its lines. A script from a pipe or a
terminal is a feed, and other commands go ahead while it waits for input. When a wait for a turn
reaches 10 s, the command prints `later: waiting for another command's turn to end` on standard error,
once for that wait, and keeps waiting.

No command keeps its turn while it waits for a pipe or a socket to take its answers, so you can pipe
them into another run. They wait in memory until the turn is over. Answers that go to a file or a
terminal appear as soon as they're on the disk.

A run copies its file into memory as it begins, before it waits for its turn. After that you may
overwrite the file, shorten it or add to it. If the file's size or modification time changes during
the copy, the run says so, commits nothing and exits with 3. It can't notice a writer that has paused
halfway, or a change that leaves both as they were: one within a tick of the disk's clock, one through
a memory mapping, one that puts the time back, or a long write that was already under way. So finish
a file before you run it, or put it in place with `mv`.

## A month's end
Close the month in each neighborhood. That's one transaction and calculates nothing, so a feed can
go on running. Later updates count toward the next month. This goes on from the example above:

```console
$ echo 'close north jan' | later run street
committed 10
$ echo 'update ann 1050' | later run street
committed 11
$ later read street usage ann
usage ann 8 (evaluated 1)
```

Read January when a customer asks, or when it's time for the bills:

```console
$ later read street periods north
periods north jan
$ later read street usage ann jan
usage ann jan 12 (evaluated 1)
$ later read street bills north jan
bill ann jan 12 (evaluated 0)
bill bo jan 3 (evaluated 1)
total north jan 15 (evaluated 1)
```

Forget it once nobody will ask again. Whatever only January was waiting on is then never calculated.

```console
$ echo 'forget north jan' | later run street
committed 12
$ later read street periods north
periods north
```

## Changing the depth limit
A higher limit calculates less that nobody reads, and a lower one keeps the database smaller. A new
limit holds at once, even for a feed that's already running. Raising it calculates nothing. If you
lower it, the oldest placeholders of each chain that's too long are evaluated until it fits, in closed
periods too. Here Ann's usage has a chain of two, and the total a chain of three:

```console
$ printf 'limit 1000\nupdate ann 1051\nupdate ann 1052\n' | later run street
committed 13
committed 14
committed 15
$ echo 'limit 2' | later run street
committed 16
$ later read street total north
total north 10 (evaluated 2)
```

Lowering the limit looks at every cell, as a report does. With a million meters and 4 million waiting
placeholders, `limit 1` added about a second to the command.

## How it's stored
The folder has one file, `journal`: a snapshot, with its placeholders unevaluated, and then the
changes since. Nothing is printed until it's on the disk. After a kill, the next command replays
those changes, and `transactions` in the report says how many commits there have been. It drops a
write that was torn, with a warning. [NOTES.md](NOTES.md) says which damage can pass for one.

**Don't copy a database with hard links,** as `cp -al` and some backup tools do. Such a copy isn't a
separate database: it shares the journal, so a commit to one can show up in the other. Use `cp -R`.

Each command loads the whole database into memory, so give many reads to one `run`. With a million
meters and 4 million waiting placeholders, loading took 5 s and 1 GB, and a script committed about
200,000 transactions a second.

At each turn, a feed replays just what other feeds have added since its last. Updating a million
meters twice took 11 s through two feeds at once, and 5 s through one. A feed loads everything again
if another run has saved a new snapshot, or was interrupted. A run or a `later read` that ends
normally saves one, if there are changes to fold into it.

Closed periods are loaded too, with all the placeholders that they wait on. Two years of daily
updates on 20,000 meters, closed monthly and never read, took 223 MB on disk, and 3 s and 1.7 GB to
load. Updates and current reads never visit them, but do share a hash table with their cells. In that
database an update took 1 µs in place of 0.6, and a read 2 µs in place of 1.1. A batch's answers stay
in memory until it's on the disk, at about 100 bytes a bill.

## What's proved
The proofs cover the engine in memory, and what it hands to the disk. Reading your script, printing
the answers, taking turns and getting the data back from the disk are only tested. So it's only
partly proved that an answered commit survives a kill. Nor do the proofs rule out a panic, running out
of memory or being slow.

Figures:
- A read gives the value that running each transaction at once, in commit order, would have left.
  src/immediate.stet, src/closed.stet and src/history.stet define that.
- A transaction or a read is refused in just the cases under "Running it", and then changes nothing.
- Whatever has been committed, each total is the sum of its meters' usage, and no usage is negative.
- Until it's forgotten, a closed period has just the meters, usage and total that its neighborhood had
  before the close, whatever is committed or read afterwards. Its bills add up to its total.
- A close loses no usage and counts none twice: a meter's bill and what it has left add up to what it
  had.
- `read bills` gives each of the period's bills once, in the order of the names, and then the total.
  `read periods` lists just the kept periods, in the order of their closing.
- `read usage METER PERIOD` finds each of the meter's bills for that period once. Adding them up is
  only tested.
- `limit` always commits, and changes no usage, total or bill, current or closed. The new limit stays
  until the next `limit`, whatever else is committed or read.

Work:
- A read evaluates only the placeholders that its figures wait on.
- A usage waits only on its meter's own updates. A total waits only on transactions on meters that
  were in it or joining it, and on the updates behind those meters' usage. A closed figure waits on
  no more than it did at the close. src/lazy.stet lists the placeholders that each transaction leaves.
- A commit other than `limit` evaluates nothing, unless it builds on a chain that's at the depth
  limit. Then it evaluates only what that chain waits on.
- `close`, `forget` and `limit` make no placeholder, and the first two evaluate none. `limit` evaluates
  only the oldest placeholders of chains that are longer than the new limit, so none if all fit.
- No chain of unevaluated placeholders is ever longer than the depth limit, even just after the limit
  is lowered, or after recovery from any file.
- The report counts each placeholder once, and gives the true longest chain. Some figure, closed or
  current, waits on each postponed placeholder, and none is dropped while anything needs it.

Saving, where a batch is the lines that are read at one time and answered together:
- Creating a database saves an empty one, with the limit that it was given.
- A snapshot whose bytes come back unchanged is never refused. It restores the same figures, readings,
  neighborhoods, closed periods, waiting placeholders, counts and depth limit.
- A batch's values, refusals and commit numbers are right for the commits before them, and it does
  just as much work for reads as its answers say.
- No batch is answered until its commits, and its reads that evaluated something, have been added to
  the journal in order, and synced.
- If opening a database gets back just what was written, and succeeds, it has the same figures,
  readings, neighborhoods, closed periods, number of commits and depth limit as after the last batch.
- If a feed gets back just the batches that others have added, and replays them, it has the same
  figures, readings, neighborhoods, closed periods, number of commits and depth limit that they left.
- Opening syncs what it found before anything is answered, and warns before it drops a torn write.
- A feed ends its turn before it waits for another line or prints an answer. A script that's run in
  one turn never ends it early.

## What's only tested
- That the journal gives back what was written, and that a torn write is told from damage. Tests kill
  the program, cut its power and fail its disk, during recovery and a long run's snapshots too, and
  in one run after another.
- That commands take turns, that a waiting feed lets others in, and that it then notices what they
  did, such as a new limit. Tests deal a script out to feeds and commands, kill them, and compare each
  answer with a model's.
- That a file's run, a `later read` or a `later report` ends its turn before it waits for a pipe.
- That an ordinary file is told from a feed, and that a run doesn't overwrite another database that's
  put in the place of its own.
- That sharing a script among feeds adds no snapshots, and that none builds on a batch that isn't on
  the disk.
- What a waiting command says, and when.
- That a run goes by its file as it was when the run began.
- That replaying the journal after a kill succeeds, and that the next command has the same waiting
  placeholders and counts of work. Only the snapshot's part in that is proved.
- Which line of `read bills` counts which work.
- That a forgotten period stops taking room, and that a database from before there were periods, or
  before there was `limit`, opens.
- Reading the command line and scripts, the reason that a refusal gives, and printing answers. Every
  answer is compared with a plain model's, on generated scripts.

## What's checked at run time
- That a placeholder's inputs are evaluated before it, and that it's evaluated only once.
- Each frame's checksum, and that a snapshot's ids and counts make sense, when a database is opened.
