# later: commit first, calculate later

`later` is a small database for a utility's meter readings, with a command that drives it. It keeps
each meter's usage and each neighborhood's total, and gives you the bills at the end of a month.

A utility receives far more readings than anyone ever looks at. So `later` saves each one at once, but
puts off the arithmetic until somebody asks for a figure. You get the same figure as if everything had
been calculated straight away.

## From meters to bills
Build the program in this folder, and give it its name:

```sh
stet build
alias later="$PWD/tmp/main"
```

You change a database by running a script, in which each change is one line, called a transaction.
This script installs two meters, takes their readings and closes January:

```console
$ cat examples/january.txt
install ann north 1000  # Ann's meter is in the north, and reads 1000.
install bo north 500
update ann 1010         # It now reads 1010, so she has used 10.
update bo 504
update ann 1030
close north jan         # This ends January, and keeps its bills.
update ann 1038         # This counts toward February.
```

Create a database in the folder `town`, and run the script. Each transaction is answered once it's on
the disk.

```console
$ later init town
$ later run town examples/january.txt
committed 1
committed 2
committed 3
committed 4
committed 5
committed 6
committed 7
```

Nothing has been calculated yet, not even by the close. Now read January's bills. Each line says how
many postponed calculations it had to evaluate.

```console
$ later read town bills north jan
bill ann jan 30 (evaluated 2)
bill bo jan 4 (evaluated 1)
total north jan 34 (evaluated 3)
```

You can also read one meter's usage, for January or since then. No calculation is done twice.

```console
$ later read town usage ann jan
usage ann jan 30 (evaluated 0)
$ later read town usage ann
usage ann 8 (evaluated 1)
```

Forget January once nobody will ask about it again. If you name no file, `later run` reads its script
from standard input.

```console
$ later read town periods north
periods north jan
$ echo 'forget north jan' | later run town
committed 8
$ later read town periods north
periods north
```

## How work is put off
A transaction has a quick part, which decides whether it may commit. It then leaves a **placeholder**
in each usage or total that it would have to calculate. A placeholder is a note such as "the earlier
usage, plus 10".

One placeholder often waits on an earlier one, so they form a **chain**. The **depth limit** is the
most placeholders that a chain may have. It's 100 unless you choose another.

A placeholder is evaluated when a read needs it, or when its chain would pass the depth limit. If it's
overwritten first, and nothing else needs it, it's never evaluated. A `reset` saves work in that way,
and so does forgetting a closed period. A `correct` doesn't, since adjusting the total needs the old
usage.

The report says what has become of the placeholders. [examples/street.txt](examples/street.txt) has
some of each kind:

```console
$ later init street --depth-limit 3
$ later run street examples/street.txt
committed 1
committed 2
committed 3
committed 4
committed 5
usage ann 30 (evaluated 2)
committed 6
refused: bo already reads 507
committed 7
committed 8
transactions: 8
placeholders: 10
  done for reads: 2
  done for the depth limit: 3
  postponed: 2
  made unnecessary: 3
longest chain: 1
depth limit: 3
$ later read street total north
total north 12 (evaluated 1)
```

### Changing the depth limit
A higher limit calculates less that nobody reads, and a lower one keeps the database smaller. A new
limit holds at once, even for a script that's already running. Raising it calculates nothing. If you
lower it, the oldest placeholders of each chain that's too long are evaluated until it fits, in closed
periods too. Here the total's chain grows to three, and is then cut to two:

```console
$ printf 'limit 1000\nupdate ann 1050\nupdate ann 1051\nupdate ann 1052\n' | later run street
committed 9
committed 10
committed 11
committed 12
$ echo 'limit 2' | later run street
committed 13
$ later read street total north
total north 22 (evaluated 2)
```

## Commands and scripts
| Command | What it does |
|-|-|
| `later init FOLDER [--depth-limit N]` | Creates an empty database |
| `later run FOLDER [SCRIPT]` | Runs a script, or standard input |
| `later read FOLDER KIND NAME [PERIOD]` | Answers one of the reads below |
| `later report FOLDER` | Prints the report |

| A script's line | It's refused if | What it does |
|-|-|-|
| `install METER NEIGHBORHOOD READING` | the meter exists | Adds a meter with no usage |
| `update METER READING` | the reading is below the last | Later, adds the rise to the usage and the total |
| `correct METER USAGE` | | Overwrites the usage. Later, adjusts the total by the difference |
| `move METER NEIGHBORHOOD` | it's there already | Later, moves its usage from one total to the other |
| `reset NEIGHBORHOOD` | | Starts a billing period: overwrites the total and each usage with 0 |
| `close NEIGHBORHOOD PERIOD` | it still keeps that period | Keeps the total and each usage under that name, unevaluated, and then resets |
| `forget NEIGHBORHOOD PERIOD` | it doesn't keep that period | Discards the period, and evaluates nothing |
| `limit N` | | Sets the whole database's depth limit to N, which is at least 1, and shortens any chain that's longer |
| `read usage METER`, `read total NEIGHBORHOOD` | | Prints the value, and how many placeholders that evaluated |
| `read total NEIGHBORHOOD PERIOD` | it doesn't keep that period | Prints the total as it was at the close |
| `read usage METER PERIOD` | no kept period of that name has the meter | Prints its usage then, added up over the neighborhoods that keep it under that name |
| `read bills NEIGHBORHOOD PERIOD` | it doesn't keep that period | Prints the usage that it kept for each meter, and then the total |
| `read periods NEIGHBORHOOD` | | Prints the periods that it keeps, in the order of their closing |
| `report` | | Prints the work done, postponed and made unnecessary |

A line is also refused if its meter or neighborhood doesn't exist, except that `install` and `move`
create a neighborhood. Numbers are whole, from 0 to 2^63 - 1, and a word that starts with `#` begins
a comment.

A script goes on after a refusal. The exit code is 1 for a malformed line, which stops the script,
or for a `later read` of something unknown. It's 2 for a wrong command line, and 3 for trouble with
the database, the input or the output.

## Running several commands at once
Commands on one database take turns. A script that's an ordinary file, named or on standard input,
runs in one turn, so use a file when nothing may come between its lines. Any other script, such as one
from a pipe or a terminal, is a **feed**. Other commands go ahead while a feed waits for input, so you
can close a month or read a bill without stopping it.

When a wait for a turn reaches 10 s, the command prints
`later: waiting for another command's turn to end` on standard error, once for that wait, and keeps
waiting.

No command keeps its turn while it waits for a pipe or a socket to take its answers, so you can pipe
them into another run. They wait in memory until the turn is over. Answers that go to a file or a
terminal appear as soon as they're on the disk.

## Files
A database's folder has one file, `journal`. It holds a **snapshot** of the whole database, with its
placeholders unevaluated, and then the changes since. A script's lines are saved and answered several
at a time, in a **batch**, and nothing is printed until it's on the disk.

After a kill, the next command replays those changes, and `transactions` in the report says how many
commits there have been. It drops a write that was torn, with a warning. [NOTES.md](NOTES.md) says
which damage can pass for one, and has the program's other rules.

**Don't copy a database with hard links,** as `cp -al` and some backup tools do. Such a copy isn't a
separate database: it shares the journal, so a commit to one can show up in the other. Use `cp -R`.

**Finish a script's file before you run it,** or put it in place with `mv`. A run copies its file into
memory as it begins, before it waits for its turn. After that you may overwrite the file, shorten it
or add to it. If the file's size or modification time changes during the copy, the run says so,
commits nothing and exits with 3. It can't notice a writer that has paused halfway, or a change that
leaves both as they were: one within a tick of the disk's clock, one through a memory mapping, one
that puts the time back, or a long write that was already under way.

## Time and memory
- **Each command loads the whole database into memory,** so give many reads to one `run`. With a
  million meters and 4 million waiting placeholders, loading took 5 s and 1 GB, and a script committed
  about 200,000 transactions a second.
- **A report, or lowering the limit, looks at every value and placeholder.** In that database,
  `limit 1` added about a second to the command.
- **Reads mixed with updates may be slow while a chain stays right at the limit.** With a million
  waiting updates behind one total, 3,000 lines took 58 s at a limit of 2,000. They took under a
  second at 1,999 or 2,100, so try another limit if you meet this.
- **At each turn, a feed replays just what other feeds have added since its last.** Updating a million
  meters twice took 11 s through two feeds at once, and 5 s through one. A feed loads everything again
  if another run has saved a new snapshot, or was interrupted. A run or a `later read` that ends
  normally saves one, if there are changes to fold into it.
- **Closed periods are loaded too,** with all the placeholders that they wait on. Two years of daily
  updates on 20,000 meters, closed monthly and never read, took 223 MB on disk, and 3 s and 1.7 GB to
  load. Updates and current reads never visit them, but do share a hash table with them. In that
  database an update took 1 µs in place of 0.6, and a read 2 µs in place of 1.1. Forgetting a period
  frees its room.
- **A batch's answers stay in memory until it's on the disk,** at about 100 bytes a bill.

## What's proved
In short, it's proved that the figures are right, that a read evaluates only what it needs, and that
no chain passes the depth limit.

The proofs cover the engine in memory, and what it hands to the disk. Reading your script, printing
the answers, taking turns and getting the data back from the disk are only tested. So it's only
partly proved that an answered commit survives a kill. Nor do the proofs rule out a panic, running out
of memory or being slow.

### Figures
- A read gives the value that running each transaction at once, in commit order, would have left.
  src/immediate.stet, src/closed.stet and src/history.stet define that.
- A transaction or a read is refused in just the cases under "Commands and scripts", and then changes
  nothing.
- Whatever has been committed, each total is the sum of its meters' usage, and no usage is negative.

### Closed periods
- Until it's forgotten, a closed period has just the meters, usage and total that its neighborhood had
  before the close, whatever is committed or read afterwards. Its bills add up to its total.
- A close loses no usage and counts none twice: a meter's bill and what it has left add up to what it
  had.
- `close` and `forget` make no placeholder, and evaluate none.
- `read bills` gives each of the period's bills once, in the order of the names, and then the total.
- `read periods` lists just the kept periods, in the order of their closing.
- `read usage METER PERIOD` finds each of the meter's bills for that period once. Adding them up is
  only tested.

### Postponed work
- A read evaluates only the placeholders that its figures wait on. src/lazy.stet lists the ones that
  each transaction leaves.
  - A usage waits only on its meter's own updates.
  - A total waits only on transactions on meters that were in it or joining it, and on the updates
    behind those meters' usage.
  - A closed figure waits on no more than it did at the close.
- A commit other than `limit` evaluates nothing, unless it builds on a chain that's at the depth
  limit. Then it evaluates only what that chain waits on.
- The report counts each placeholder once, and gives the true longest chain.
- Some figure, closed or current, waits on each postponed placeholder, and none is dropped while
  anything needs it.

### The depth limit
- No chain of unevaluated placeholders is ever longer than the depth limit, even just after the limit
  is lowered, or after recovery from any file.
- `limit` always commits, and changes no usage, total or bill, current or closed.
- `limit` makes no placeholder. It evaluates only the oldest placeholders of chains that are longer
  than the new limit, so none if all fit.
- A new limit stays until the next `limit`, whatever else is committed or read.

### Batches and turns
- A batch's values, refusals and commit numbers are right for the commits before them, and it does
  just as much work for reads as its answers say.
- No batch is answered until its commits, and its reads that evaluated something, have been added to
  the journal in order, and synced.
- A feed ends its turn before it waits for another line or prints an answer. A script that's run in
  one turn never ends it early.

### Saving and loading
Here a database's *data* means its figures, readings, neighborhoods, closed periods, number of commits
and depth limit.
- Creating a database saves an empty one, with the limit that it was given.
- A snapshot whose bytes come back unchanged is never refused. It restores the same data, waiting
  placeholders and counts.
- If opening a database gets back just what was written, and succeeds, it has the same data as after
  the last batch.
- If a feed gets back just the batches that others have added, and replays them, it has the same data
  that they left.
- Opening syncs what it found before anything is answered, and warns before it drops a torn write.

## What's only tested
### Scripts and answers
Tests compare every answer with a plain model's, on generated scripts. They check:
- how the command line and scripts are read, and how answers are printed
- the reason that a refusal gives
- which line of `read bills` counts which work
- that a run goes by its file as it was when the run began

### The disk
Tests kill the program, cut its power and fail its disk, during recovery and a long run's snapshots
too, and in one run after another. These and other tests check:
- that the journal gives back what was written, and that a torn write is told from damage
- that replaying the journal after a kill succeeds, and leaves the same waiting placeholders and
  counts of work (only the snapshot's part in that is proved)
- that a run doesn't overwrite another database that's put in the place of its own
- that a forgotten period stops taking room
- that a database opens if it's from before there were periods, or before there was `limit`

### Taking turns
Tests deal a script out to feeds and commands, kill them, and compare each answer with the model's.
These and other tests check:
- that commands take turns, and that an ordinary file is told from a feed
- that a waiting feed lets others in, and then notices what they did, such as a new limit
- that a file's run, a `later read` or a `later report` ends its turn before it waits for a pipe
- that sharing a script among feeds adds no snapshots, and that none builds on a batch that isn't on
  the disk
- what a waiting command says, and when

## What's checked at run time
- The engine checks that a placeholder's inputs are evaluated before it, and that it's evaluated only
  once.
- Opening a database checks the checksums of its snapshot and of each batch, and that the snapshot's
  ids and counts make sense.
