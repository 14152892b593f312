# later: commit first, calculate later

A lazy transaction engine for meter updates. A transaction's quick part decides whether it may
commit. The engine then logs it, and leaves placeholders in the records that it writes: a meter's
usage and its neighborhood's total. A placeholder is evaluated when a read needs it, or when its
chain would pass the depth limit. If it's overwritten first, it's never evaluated.

## Running it
Build it with `stet build`, which writes tmp/main, and put that on your PATH as `later`. This runs
[examples/street.txt](examples/street.txt):

```console
$ later init street --depth-limit 3
$ later run street examples/street.txt
committed 1
committed 2
committed 3
committed 4
committed 5
usage ann 30 (evaluated 2)
committed 6
refused: bo already reads 507
committed 7
committed 8
transactions: 8
placeholders: 10
  done for reads: 2
  done for the depth limit: 3
  postponed: 2
  made unnecessary: 3
longest chain: 1
depth limit: 3
$ later read street total north
total north 12 (evaluated 1)
$ echo 'update bo 510' | later run street
committed 9
```

`later report FOLDER` prints the report by itself. The depth limit is 100 unless you choose one.

| A script's line | It's refused if | What it does |
|-|-|-|
| `install METER NEIGHBORHOOD READING` | the meter exists | Adds a meter with no usage |
| `update METER READING` | the reading is below the last | Later, adds the rise to the usage and the total |
| `correct METER USAGE` | | Overwrites the usage. Later, adjusts the total by the difference |
| `move METER NEIGHBORHOOD` | it's there already | Later, moves its usage from one total to the other |
| `reset NEIGHBORHOOD` | | Starts a billing period: overwrites the total and each usage with 0 |
| `read usage METER`, `read total NEIGHBORHOOD` | | Prints the value, and how many placeholders that evaluated |
| `report` | | Prints the work done, postponed and made unnecessary |

A line is also refused if its meter or neighborhood doesn't exist, except that `install` and `move`
create a neighborhood. Numbers are whole, from 0 to 2^63 - 1, and a word that starts with `#` begins
a comment.

A script goes on after a refusal. The exit code is 1 for a malformed line, which stops the script,
or for a `later read` of something unknown. It's 2 for a wrong command line, and 3 for trouble with
the database, the input or the output.

## How it's stored
The folder has one file, `journal`: a snapshot, with its placeholders unevaluated, and then the
changes since. Nothing is printed until it's on the disk. After a kill, the next command replays
those changes, and `transactions` in the report says how many commits there have been.

Each command loads the whole database into memory, so give many reads to one `run`. With a million
meters and 4 million waiting placeholders, loading took 5 s and 1 GB, and a script committed about
200,000 transactions a second.

## What's proved
These are about the engine in memory.
- A read gives the value that running each transaction at once, in commit order, would have left.
  src/immediate.stet defines that.
- A read evaluates only the placeholders that its record depends on.
- No chain of unevaluated placeholders is longer than the depth limit, in a new engine or in one
  that's recovered from any file.
- A transaction is refused in just the cases above, and then changes nothing.
- If a total is the sum of its meters' usage, a commit keeps it so. No commit turns a usage negative.

It's also proved that a batch of lines that changed something gets its answers only after a record
has been added to the journal and synced.

## What's only tested
- That the journal brings back the same values, placeholders and limit. Tests kill the program, cut
  its power and fail its disk, during recovery too, and run two commands at once.
- The report's counts, and that the limit evaluates a chain only when it has to. Every answer is
  compared with a plain model's, on generated scripts.
- Reading scripts, and printing answers.

That a placeholder's inputs are still there, and are evaluated before it, is checked at run time.
