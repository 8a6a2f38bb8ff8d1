# Notes

## Open questions
- **Which guarantees?** SPEC.md names two as examples. The package has the four session guarantees,
  causal consistency, consistent prefix, a limit on staleness and strong consistency. Each has its
  weakest usual meaning, since a fake that's kinder than the real store hides bugs.
- **Is staleness measured in time or in versions?** In time, which only the test moves.
- **Which of two writes wins?** The one that was made later. Real stores with skewed clocks, or that
  keep both, aren't imitated.

## Rules that must always hold
1. I never get an answer that the guarantees I chose forbid.
2. Every answer is something that was written to that key, or what the key began as.
3. Once I let the store settle, every client sees the same contents, and they're the newest.
4. Replaying the recorded choices gives me the same answers.
5. The store is no kinder than I asked: it can give every answer that my guarantees allow.
6. A reported failure really happens, and goes away if any one of its stale reads is made fresh.
7. I'm never told that a guarantee helps if my code was seen to fail under it, or under a stronger
   one.
