# Notes

## Open questions
- Under `:monotonic_reads`, a client's earlier reads can still hide a retry limit that's within its
  patience. If bo gets a key 60 times and then tries 50 times, the tries only run out when all 110
  gets are stale, and no run of rule 17 lags for that long. The ordered runs find it if the test has
  little else that can be stale. Should a check lag past `patience` there? For now it doesn't, and
  README.md says to count those reads too.

## Rules that must always hold
1. I never get an answer that the guarantees I chose forbid.
2. Every answer is something that was written to that key, or what the key began as.
3. Once I let the store settle, every client sees the same contents, and they're the newest.
4. Replaying the recorded choices gives me the same answers.
5. The store is no kinder than I asked: it can give every answer that my guarantees allow.
6. A reported failure really happens, and goes away if any one of its stale reads is made fresh.
7. I'm never told that a guarantee helps if my code was seen to fail under it, or under a stronger
   one. Nor am I told that strong reads help if it was seen to fail with all of those fresh.
8. Code that waits for a write that was made comes to an end, whichever clients it asks as.
9. If my code has no more legal runs than half of `runs`, a check tries them all, unless one takes
   more stale reads of a key than both 500 and my patience.
10. No store takes more than `max_steps` steps, and the limit changes no answer in a run that stays
    within it.
11. If my logic fails when one get or listing is as old as it may be, and every other read is fresh,
    a check finds a failure, so long as the all-fresh run has no more gets and listings than a tenth
    of `runs`. That holds with any seed and any number of keys, and within `runs` runs. Strong reads
    don't count toward that tenth.
12. A conditional write goes through exactly when its condition is true of the key's newest version,
    so two with the same key and tag never both do.
13. A strong read always agrees with `contents()`.
14. With all of a diagnosis's `strong_reads` made strong, and only the guarantees that I chose, a
    search finds no failure. With any one left out, some run really fails.
15. After `settle_under`, every client's gets and listings of a key under that prefix agree with
    `contents()`, until that key's next write.
16. A diagnosis lists no stale read that only made a wait ask again. It counts the reads that it
    lists as in the run that its choices replay.
17. Take any get or listing of the all-fresh run. From that call on, let that client's gets of that
    key, or its listings of that prefix, be as old as they may be, for `patience` such calls, with
    every other read fresh. If my logic fails in that run, a check finds a failure, on the same
    terms as in rule 11. So a client's earlier reads hide no retry limit within my patience, unless
    they have to be stale too.

## Other rules
- Each of the eight guarantees has its weakest usual meaning, since a fake that's kinder than the
  real store hides bugs.
- Staleness is measured in time, and not in versions.
- Real stores with skewed clocks, or that keep both of two writes, aren't imitated. The later write
  wins.
- Stale listings under `:monotonic_writes` or `:writes_follow_reads` alone may be as slow as
  README.md says. The cure would take memory for clients times writes.
- A replay never breaks a guarantee. If the code or the guarantees have changed, a choice that's no
  longer legal gets the nearest legal version, and one whose read never happens is ignored.
- A choice names its read by client, key, kind of call and count, and reads that aren't named are
  fresh. A key's listings are counted from when it first exists. Patience doesn't apply to a replay.
- The first half of a check's runs go in order, fewest stale reads first. They may give a key up to
  500 stale reads even if the patience is less. Next come the runs that rule 11 still needs, one
  that's `:oldest`, and those for rule 17. The rest are random.
- If more gets and listings could be stale than a tenth of `runs`, no runs are set aside for rules
  11 and 17. If only those that can't be stale take a test past that tenth, the others still get
  their runs.
- A client is new to a key until it first gets or lists it. A crowd of other clients never uses up
  the patience of one that isn't new.
- In a check, no crowd keeps a read that the all-fresh run makes from being stale. The clients that
  begin with such a read count as one toward a crowd, apart from those that use up their own
  patience.
- A crowd that only a stale read brings, or whose clients each wait, may look like a wait. A later
  client's read of that key is then fresh in most runs, unless the all-fresh run makes it too.
- In a check, a stale listing that the all-fresh run doesn't make uses up patience for each of its
  keys that could have been stale, so a wait for a listing doesn't take more tries for more keys.
- A listing reads each key under its prefix that has ever existed, so seeing that a key was deleted
  counts as reading that deletion.
- A version's tag is the count of writes to its key up to it, deletes included. A key begins at tag
  0, there or missing. `get_tagged` is a get in every other way.
- A conditional write that goes through is an ordinary write, and one that's refused writes nothing.
  Each is one step, and neither is a read. A loop that gets and tries again is a wait.
- A client has read what a strong read showed it, deletions too. Such a read settles nothing, is
  never a choice, moves no choice's count and plays no part in patience, so its client stays new to
  the key. It takes the steps of its plain call.
- `settle_under` settles each write so far under its prefix, even an overwritten one. By rule 1, it
  also settles whatever the guarantees say a replica has with those writes, under any prefix. By
  rule 5, it settles nothing else.
- `settle_under` is no client's read or write, is never a choice, moves no choice's count and plays
  no part in patience. It takes the steps of a listing of its prefix, even the empty one.
- While a failure is being reduced, any failure of the logic counts, so the error that's reported
  may not be the first that was met.
- By rule 6, a wait's try is only left out of a diagnosis if the logic is seen to fail without it.
  If the count of tries reshuffles the later calls so that no such run is found, the try is taken to
  have mattered.
- `needs` has only the weakest additions, and has `:strong` only if nothing else will do. A limit on
  staleness in it is the longest that passed.
- Each entry of `strong_reads` is all gets of one key, or all listings with one exact prefix, by any
  client. They're in order of key or prefix, with gets first in a tie. Where several lists would do,
  the same one is always given. Once more than ten entries are gathered, the list is left empty.
- `strong_reads` also stops each failure that the diagnosis only met under stronger guarantees, if
  it replays under the chosen ones. So a search that isn't exhaustive may pass without some entry.
- A diagnosis always looks for `strong_reads`, and no setting turns that off. That runs the logic
  past the reported failure, so `check` panics if an endless loop or a panic lies there.
- Logic that fails with no stale read gets a diagnosis with no stale reads, no needs and no strong
  reads.
- Given several limits on staleness, the tightest counts. A limit of 0s is the same as `:strong`.
- Advancing the clock by a negative span, or past about 36,000 years, panics.
- Patience only ends a wait for writes that were made. Any other endless loop runs into `max_steps`,
  and so does a test that really is that long. That's a panic, so `check` gives no diagnosis.
