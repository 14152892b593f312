# Reviews

## 2027-01-08, at 72beaa2
One bug, which costs time. I found no wrong figure, no panic, and no answered commit lost to a kill.

### Bug: two busy feeds take minutes, where one feed takes seconds
```sh
later init db
awk 'BEGIN { for (m = 0; m < 1000000; m++) print "install m" m " p" m % 10000 " 0" }' |
  later run db > /dev/null
for k in 0 1; do
  awk -v k=$k 'BEGIN {
    for (n = 1; n <= 2; n++) for (m = k; m < 1000000; m += 2) print "update m" m " " n
  }' > u$k
done
time (cat u0 | later run db | tail -1 & cat u1 | later run db | tail -1; wait)
```

**Right:** a few seconds. The same 2 million updates took 3.2 s through one feed (`cat u0 u1`), and
4.4 s as two files run at once. Feeds are meant to run side by side, a million meters is README.md's
own size, and two collectors that catch up after an outage would do just this.

**Seen:** 173 s, and 153 s on a second try. The commit count and the figures that I read were right.
With 200,000 meters and a million updates it was 20 s, against 1.4 s. README.md says that a feed
loads again if the journal has changed, but gives no hint of a cost like this.

### For the owner to decide
I saw each of these. The first two are gaps that NOTES.md names.
1. **A damaged journal can lose answered commits, with exit code 0.** I killed a feed after five
   answered commits. With one bit changed in the last batch, the next command warned, and kept four.
   With the file cut exactly between two batches, it kept from none to four, and said nothing.
2. **Piping a file's answers back into the same database can hang for good.** With 30,000 lines of
   `read usage a` in `big`, `later run db big | sed 's/.*/read total n/' | later run db` was stuck
   until I ended it at 20 s. It finishes with two lines, or with `cat big | later run db | …`.
   Turning bills into corrections would look like this.
3. **A command that waits 10 s for its turn tells the user to end the other run.** It prints "waiting
   for the lock on db: end the run that has it. If that's this run, it has to unlock first. On WASI,
   …", and then goes on to answer properly. Waiting is normal here, and someone who obeys would stop
   a healthy script halfway.
4. **A copy made with hard links isn't separate at first.** After `cp -al db copy`, running
   `close n jan` on `copy` closed the period in `db` too, with no warning. The next command's commits
   are separate. NOTES.md doesn't cover hard links, which some backup tools make.

### What I tried
- 215,000 random lines of every kind against a model of my own, dealt among two feeds and file
  scripts, with kills between turns and limits from 1 to 2^63 - 1. Every figure, count of work and
  report matched, and the same lines were refused.
- The edges of numbers, totals past 2^64, odd Unicode, names that look like options, a 20 MB name,
  CRs, byte-order marks and unfinished last lines.
- A killed run's journal cut at every byte, and with a bit changed in every byte. Kills during a
  snapshot, which left no stray file after the next command.
- A journal restored, moved and removed under a live feed. Links, a database inside another, a FIFO,
  closed and full outputs, and the journal's owner and permissions.
- Reads beside a feed that never rests, on 20,000 meters. Each was answered within 2 s.

## 2027-01-08, second review, at e74d2d1
Two more bugs, both of which cost time. The code hasn't changed since the review above, so its
findings still stand. I found no wrong figure for the lines that were read, and no lost commit.

### Bug: forgetting old periods takes minutes, if meters have since left the neighborhood
A year of hourly periods on 1,000 meters, half of which move out at midyear. Then the first half-year
is forgotten, oldest first.
```sh
later init db
awk 'BEGIN {
  for (m = 0; m < 1000; m++) print "install m" m " north 0"
  for (h = 1; h <= 8760; h++) {
    print "close north h" h
    if (h == 4380) for (m = 0; m < 500; m++) print "move m" m " south"
  }
}' > year
later run db year > /dev/null
seq 4380 | sed 's/^/forget north h/' > drop
time later run db drop | tail -1
```

**Right:** about 4 s. The same lines took 3.8 s newest first, and 4.6 s when no meter had moved.
Oldest first is the usual order, moving is the only way to retire a meter, and a file script keeps
every other command waiting while it runs.

**Seen:** 148 s, and 40 s with only 100 meters moved. With two years of daily periods on 10,000
meters that were all replaced after a year, forgetting the first year took 30 s, where loading took
2.3 s. Every line committed.

### Bug: reads mixed with updates take a minute, when a total's chain stays at the limit
1,000 meters with 1,000 waiting updates each move to a new neighborhood. Then each is read and updated.
```sh
later init db --depth-limit 2000
awk 'BEGIN {
  for (m = 0; m < 1000; m++) print "install m" m " old 0"
  for (n = 1; n <= 1000; n++) for (m = 0; m < 1000; m++) print "update m" m " " n
}' | later run db > /dev/null
awk 'BEGIN {
  for (m = 0; m < 1000; m++) print "move m" m " new"
  for (m = 0; m < 1000; m++) { print "read usage m" m; print "update m" m " 1001" }
}' > script
time later run db script | tail -1
```

**Right:** about a second. The same lines took 0.7 s after `limit 1999`, and 0.9 s after `limit 2100`.
An update's quick part is meant to be quick.

**Seen:** 58 s for those 3,000 lines. With 500 meters, 500 updates each and a limit of 1,000, it was
6.6 s. This one is narrow: the waiting updates of one meter and the moves have to add up to the limit,
or just under it. After `limit 2010` it took 6.4 s.

### For the owner to decide
**A script file that's overwritten in use can commit a line that neither version had, with exit code
0.** A run reads the start of its file before it waits for its turn, and the rest afterwards. So a
collector that reuses one file name can meet this whenever the database is busy. Here `flock` stands
in for another command's turn:
```sh
later init db
seq -f 'install m%04g n 0' 1000 | later run db > /dev/null
seq -f 'correct m%04g 19999' 1000 > s
flock db sleep 0.6 & sleep 0.1
later run db s > /dev/null & sleep 0.2
seq -f 'correct m%04g 20000' 1000 > s; wait
later read db usage m0205
```
That meter's usage was 19000. The 204 before it had 19999, the 795 after it had 20000, and nothing
warned. A file that becomes shorter is noticed (exit code 3, "it's busy"), and replacing it by `mv` is
safe. Lines that are added to the file after the run starts are left out, with exit code 0. Many tools
behave so, but neither README.md nor NOTES.md says to leave a script alone while it's in use.

### What I tried
- Real builds of three earlier versions. 300 random histories were handed from older builds to newer,
  with and without kills, and every answer and report matched one run of today's. The build from
  before closed periods refused today's journal, and left it whole.
- A kill, EIO, ENOSPC and EINTR at each file, lock and output call in turn, through recovery, commits
  and the last snapshot, for a file and for a feed. In about 1,800 runs no answered commit was lost,
  and no stray file outlived the next command. Only a failing `getrandom` caused a panic.
- Journals of 2.3 GB and 4.5 GB, which saved and loaded.
- Scripts from a terminal, a socket, non-blocking pipes, `/dev/fd`, a partly read file and a folder.
  Answers appended to the script itself, and to the journal.
- Period names such as `none`, `-1` and the empty word on the command line, odd forms of
  `--depth-limit`, and a folder whose name isn't UTF-8.
- Reads beside a steady feed whose every sync took 10 ms. Each was answered within 2 s.
- One read a second beside a feed that's catching up, on 200,000 meters. The feed took 14 s in place
  of 5.
