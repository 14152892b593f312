# Reviews

## 2027-01-08, at 72beaa2
One bug, which costs time. I found no wrong figure, no panic, and no answered commit lost to a kill.

### Bug: two busy feeds take minutes, where one feed takes seconds
```sh
later init db
awk 'BEGIN { for (m = 0; m < 1000000; m++) print "install m" m " p" m % 10000 " 0" }' |
  later run db > /dev/null
for k in 0 1; do
  awk -v k=$k 'BEGIN {
    for (n = 1; n <= 2; n++) for (m = k; m < 1000000; m += 2) print "update m" m " " n
  }' > u$k
done
time (cat u0 | later run db | tail -1 & cat u1 | later run db | tail -1; wait)
```

**Right:** a few seconds. The same 2 million updates took 3.2 s through one feed (`cat u0 u1`), and
4.4 s as two files run at once. Feeds are meant to run side by side, a million meters is README.md's
own size, and two collectors that catch up after an outage would do just this.

**Seen:** 173 s, and 153 s on a second try. The commit count and the figures that I read were right.
With 200,000 meters and a million updates it was 20 s, against 1.4 s. README.md says that a feed
loads again if the journal has changed, but gives no hint of a cost like this.

### For the owner to decide
I saw each of these. The first two are gaps that NOTES.md names.
1. **A damaged journal can lose answered commits, with exit code 0.** I killed a feed after five
   answered commits. With one bit changed in the last batch, the next command warned, and kept four.
   With the file cut exactly between two batches, it kept from none to four, and said nothing.
2. **Piping a file's answers back into the same database can hang for good.** With 30,000 lines of
   `read usage a` in `big`, `later run db big | sed 's/.*/read total n/' | later run db` was stuck
   until I ended it at 20 s. It finishes with two lines, or with `cat big | later run db | …`.
   Turning bills into corrections would look like this.
3. **A command that waits 10 s for its turn tells the user to end the other run.** It prints "waiting
   for the lock on db: end the run that has it. If that's this run, it has to unlock first. On WASI,
   …", and then goes on to answer properly. Waiting is normal here, and someone who obeys would stop
   a healthy script halfway.
4. **A copy made with hard links isn't separate at first.** After `cp -al db copy`, running
   `close n jan` on `copy` closed the period in `db` too, with no warning. The next command's commits
   are separate. NOTES.md doesn't cover hard links, which some backup tools make.

### What I tried
- 215,000 random lines of every kind against a model of my own, dealt among two feeds and file
  scripts, with kills between turns and limits from 1 to 2^63 - 1. Every figure, count of work and
  report matched, and the same lines were refused.
- The edges of numbers, totals past 2^64, odd Unicode, names that look like options, a 20 MB name,
  CRs, byte-order marks and unfinished last lines.
- A killed run's journal cut at every byte, and with a bit changed in every byte. Kills during a
  snapshot, which left no stray file after the next command.
- A journal restored, moved and removed under a live feed. Links, a database inside another, a FIFO,
  closed and full outputs, and the journal's owner and permissions.
- Reads beside a feed that never rests, on 20,000 meters. Each was answered within 2 s.
