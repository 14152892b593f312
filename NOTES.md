# Notes

## Open questions about the spec
- **Which transactions are there?** The spec names only meter updates. A script can also install,
  correct and move a meter, and reset a neighborhood, so that there are overwrites, and chains that
  cross between records.
- **Is a transaction evaluated whole?** No. An update writes a usage and a total, and the total
  depends on the neighbors' updates while the usage doesn't. So each placeholder is evaluated by
  itself, and work and depth are counted in placeholders.
- **What if a meter's reading goes down?** The update is refused. The spec doesn't say that a
  register rolls over, or where.

## Rules that must always hold
1. A read gives what it would have given if every transaction had run at once, in commit order.
2. A read evaluates only the work that its value depends on.
3. No chain of unevaluated work is longer than the depth limit, even after a kill.
4. A transaction that I was told is committed is never lost, and none is ever half applied.
5. A refused transaction changes nothing, and deciding to commit never needs a postponed value.
6. A neighborhood's total is the sum of its meters' usage, and no usage is negative.
7. The report counts each placeholder once: as done, postponed or unnecessary.
