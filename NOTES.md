# Notes

## Rules that must always hold
1. I never get an answer that the guarantees I chose forbid.
2. Every answer is something that was written to that key, or what the key began as.
3. Once I settle a key, by `settle` or `settle_under`, every client's gets and listings of it agree
   with `contents()`, which has the newest values, until that key's next write.
4. Replaying the recorded choices gives me the same answers.
5. The store is no kinder than I asked: it can give every answer that my guarantees allow.
6. A reported failure really happens, and goes away if any one of its stale reads is made fresh.
   None of them only made a wait ask again. They're counted as in the run that its choices replay.
7. I'm never told that a guarantee helps if my code was seen to fail under it, or under a stronger
   one.
8. With all of a diagnosis's `strong_reads` made strong, and only the guarantees that I chose, a
   search finds no failure, and my code was never seen to fail with all of them fresh. With any one
   left out, some run really fails.
9. Code that waits for a write that was made comes to an end, whichever clients it asks as.
10. If my code has no more legal runs than half of `runs`, a check tries them all, unless one takes
    more stale reads of a key than both 500 and my patience.
11. Take any get or listing of the all-fresh run. A check finds a failure if my logic fails in
    either of these runs, where every other read is fresh:
    - That one call is as old as it may be.
    - Its client lags from there: its gets of that key, or its listings of that prefix, are as old
      as they may be for `patience` such calls. So a client's earlier reads hide no retry limit
      within my patience, unless they have to be stale too.

    That holds with any seed and any number of keys, and within `runs` runs, so long as the
    all-fresh run has no more gets and listings than a tenth of `runs`. Strong reads don't count.
12. No store takes more than `max_steps` steps, and the limit changes no answer in a run that stays
    within it.
13. A conditional write goes through exactly when its condition is true of the key's newest version,
    so two with the same key and tag never both do.
14. A strong read always agrees with `contents()`.

## Other rules
### The store
- Given several limits on staleness, the tightest counts. A limit of 0s is the same as `:strong`.
- `settle_under` settles an overwritten write too, with whatever the guarantees bring along.
- A choice names its read by client, key, kind of call and count, and reads that aren't named are
  fresh. A key's listings are counted from when it first exists. A tagged get counts as a get, and
  neither a strong read nor `settle_under` counts at all.
- A replay never breaks a guarantee. If the code or the guarantees have changed, a choice that's no
  longer legal gets the nearest legal version, and one whose read never happens is ignored.

### Patience
- Patience doesn't apply to a replay.
- A client is new to a key until its first plain get or listing of it. A crowd of other clients
  never uses up the patience of one that isn't new.
- In a check, no crowd keeps a read that the all-fresh run makes from being stale. The clients that
  begin with such a read count as one toward a crowd, apart from those that use up their own
  patience.
- A crowd that only a stale read brings, or whose clients each wait, may look like a wait. A later
  client's read of that key is then fresh in most runs, unless the all-fresh run makes it too.

### The search
- The first half of a check's runs go in order, fewest stale reads first. They may give a key up to
  500 stale reads even if the patience is less. Next come rule 11's runs of one old call that are
  still needed, one run that's `:oldest`, and rule 11's runs of lag. The rest are random.
- A run of lag stops at `patience` calls, even under `:monotonic_reads`.
- If more gets and listings could be stale than a tenth of `runs`, no runs are set aside for
  rule 11. If only those that can't be stale take a test past that tenth, the others still get their
  runs.

### The diagnosis
- While a failure is being reduced, any failure of the logic counts, so the error that's reported
  may not be the first that was met.
- `needs` has only the weakest additions, and has `:strong` only if nothing else will do. A limit on
  staleness in it is the longest that passed.
- `strong_reads` is in order of key or prefix, with gets first in a tie. Where several lists would
  do, the same one is always given.
- `strong_reads` also stops each failure that the diagnosis only met under stronger guarantees, if
  it replays under the chosen ones. So a search that isn't exhaustive may pass without some entry.
