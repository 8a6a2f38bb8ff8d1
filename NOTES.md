# Notes

## Open questions
- **Which guarantees?** SPEC.md names two as examples. The package has the four session guarantees,
  causal consistency, consistent prefix, a limit on staleness and strong consistency. Each has its
  weakest usual meaning, since a fake that's kinder than the real store hides bugs.
- **Is staleness measured in time or in versions?** In time, which only the test moves.
- **Which of two writes wins?** The one that was made later. Real stores with skewed clocks, or that
  keep both, aren't imitated.
- **Should patience end every loop?** It ends a wait for writes that were already made. A loop that
  writes a new key or value on each try, and waits to see that, can still run until memory is gone.
  To the store it looks like a long test, so ending it would take a cap on a run's stale reads,
  which would break rule 5.

## Rules that must always hold
1. I never get an answer that the guarantees I chose forbid.
2. Every answer is something that was written to that key, or what the key began as.
3. Once I let the store settle, every client sees the same contents, and they're the newest.
4. Replaying the recorded choices gives me the same answers.
5. The store is no kinder than I asked: it can give every answer that my guarantees allow.
6. A reported failure really happens, and goes away if any one of its stale reads is made fresh.
7. I'm never told that a guarantee helps if my code was seen to fail under it, or under a stronger
   one.
8. Code that waits for a write comes to an end, whichever clients it asks as.

## Other rules
- A replay never breaks a guarantee. If the code or the guarantees have changed, a choice that's no
  longer legal gets the nearest legal version, and one whose read never happens is ignored.
- A choice names its read by client, key, kind of call and count, and reads that aren't named are
  fresh. Patience doesn't apply to a replay.
- A client is new to a key until it first gets or lists it. A crowd of other clients never uses up
  the patience of one that isn't new.
- A listing reads each key under its prefix that has ever existed, so seeing that a key was deleted
  counts as reading that deletion.
- While a failure is being reduced, any failure of the logic counts, so the error that's reported
  may not be the first that was met.
- `needs` has only the weakest additions, and has `:strong` only if nothing else will do. A limit on
  staleness in it is the longest that passed.
- Logic that fails with no stale read gets a diagnosis with no stale reads and no needs.
- Given several limits on staleness, the tightest counts. A limit of 0s is the same as `:strong`.
- Advancing the clock by a negative span, or past about 36,000 years, panics.
